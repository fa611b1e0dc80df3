import test_tabs
import server/scenarios { anonymous, checkpoint }
import ./account
import ./main { play }
import ./people
import ./reset
import ./roles { Role }
import ./scenes/mailbox { mailed_code }
import ./scenes/users { id_of, invited, set_left, signed_in }

test "an admin invites a transcriber, demotes them, and disables them" with scenarios, test_tabs {
  play(() => {
    (office, since) = (signed_in("admin").open_tab("/"), checkpoint())
    office.click("People")
    office.type("Their name", "ann")
    office.type("Their email", "ann@example.com")
    office.type("Their role", "transcriber")
    office.click("Invite")
    anonymous().send(Server.reset.set_password(mailed_code("ann", since), "a-password"))

    ann = signed_in("ann")
    expect ann.send(Server.people.list()).size == 2
    office.click("Make ann@example.com teacher")
    expect ann.send(Server.people.list()) fails e and e.kind is :forbidden
    office.click("Disable ann@example.com")
    expect ann.send(Server.people.list()) fails e and e.kind is :signed_out
  })
}

test "a transcriber can't give a role, or change her equals or an admin" with scenarios {
  play(() => {
    ((ann, _), _) = (invited("ann", :transcriber), invited("bo", :transcriber))
    inviting = Server.people.invite("cy", "cy@example.com", :transcriber)
    expect ann.send(inviting) fails e and e.kind is :forbidden
    for person in ann.send(Server.people.list()) {
      expect ann.send(Server.people.set_disabled(person.id, true)) fails e and e.kind is :forbidden
    }
  })
}

test "an admin can disable another, even the first, but not themselves" with scenarios {
  play(() => {
    ((ann, ann_id), first) = (invited("ann", :admin), signed_in("admin"))
    ann.send(Server.people.set_disabled(id_of(ann, "admin"), true))
    expect first.send(Server.people.list()) fails e and e.kind is :signed_out
    expect ann.send(Server.people.set_disabled(ann_id, true)) fails e and e.kind is :forbidden
  })
}

test "deleting an invitation ends its link, and frees the address" with scenarios, test_tabs {
  play(() => {
    ((tess, _), since) = (invited("Tess", :transcriber), checkpoint())
    tess.send(Server.people.invite("Ann", "ann@example.com", :teacher))
    accepting = Server.reset.set_password(mailed_code("ann", since), "a-password")
    tab = tess.open_tab("/people")
    expect tab.is_visible("ann@example.com · teacher, invited")
    tab.click("Delete ann@example.com")
    expect not tab.screen().contains("ann@example.com")
    expect tess.send(Server.people.list()).map(it => it.name).sorted() == ["Admin", "Tess"]
    expect scenarios.stored_rows("names").size == 2

    expect anonymous().send(accepting) fails e and e.kind is :invalid
    expect invited("Ann").0.send(Server.account.me()).name == "Ann"
  })
}

test "an invitation that was disabled and then deleted leaves nothing behind" with scenarios {
  play(() => {
    admin = signed_in("admin")
    admin.send(Server.people.invite("Ann", "ann@example.com", :teacher))
    set_left(admin, "Ann", true)
    expect scenarios.stored_rows("leavers").size == 1
    admin.send(Server.people.withdraw(id_of(admin, "Ann")))
    expect scenarios.stored_rows("leavers") == [] and scenarios.stored_rows("emails").size == 1
  })
}

// That would leave their requests in the line under no name, with nobody who could withdraw them.
test "an old screen can't delete someone who has accepted" with scenarios {
  play(() => {
    (admin, (ann, ann_id)) = (signed_in("admin"), invited("Ann"))
    expect admin.send(Server.people.withdraw(ann_id)) fails e and e.code == "in_use"
    expect ann.send(Server.account.me()).name == "Ann"
  })
}

test "an invitation can't be deleted or replaced by someone of its rank or below" with scenarios {
  play(() => {
    (admin, (tess, _), (ann, _)) =
      (signed_in("admin"), invited("Tess", :transcriber), invited("Ann"))
    admin.send(Server.people.invite("Cy", "cy@example.com", :transcriber))
    for other in [tess, ann] {
      for call in [
        Server.people.withdraw(id_of(admin, "cy")),
        Server.people.invite("Si", "cy@example.com", :teacher),
      ] {
        expect other.send(call) fails e and e.kind is :forbidden
      }
    }

    cy = admin.send(Server.people.list()).filter(it => it.is_invited)
    expect cy.map(it => (it.name, it.role)) == [("Cy", Role.transcriber)]
  })
}
