import test_tabs { css, open_tab }
import server/scenarios { anonymous, checkpoint, wait }
import ./main { play }
import ./scenes/mailbox { mail_counts }
import ./scenes/starts { Cast }
import ./scenes/teachers { reservation }
import ./scenes/users { joined, set_left, sign_in_by_form, signed_in }

test "signing in takes the right password, which its owner can change" with scenarios, test_tabs {
  play(() => {
    (_, tab) = (joined("ann"), open_tab("/"))
    sign_in_by_form(tab, "ann", "a-wrong-one")
    expect tab.is_visible("Those details don't match an account.")
    sign_in_by_form(tab, "ann", "a-password")
    tab.visit("/account")
    tab.type("Current password", "a-password")
    tab.type("New password", "another-password")
    tab.click("Change password")
    expect tab.is_visible("Your password has been changed.")
  })
}

test "a call to join is refused, mails nothing and makes no account" with scenarios {
  play(() => {
    since = checkpoint()
    for code in [none, some(Text("")), some(Text("123456"))] {
      joining = Server.account.join("Bo", "bo@example.com", "a-password", code)
      expect anonymous().send(joining) fails e
        and e.kind is :forbidden
        and e.message == "You need an invitation to join."
    }

    expect mail_counts(since) == [0, 0, 0]
    expect anonymous().send(Server.account.sign_in("bo@example.com", "a-password")) fails _
  })
}

test "a teacher whose session ends signs in again, and her form is still open"
    with scenarios, test_tabs {
  play(() => {
    Cast { tess, ann, .. } = Cast()
    tab = ann.open_tab("/mine")
    tab.click("Edit Biology (3rd), chapter 1")
    tab.type("Note for the transcriber", "For Leo")
    for has_left in [true, false] { set_left(tess, "Ann", has_left) }
    wait(1m)
    expect tab.is_visible("Your session has ended.")
    expect tab.texts(css(".sign-in button")) == ["Sign in"]
    expect tab.is_visible("New here? Ask your transcriber for an invitation.")
    expect not tab.screen().contains("Biology")

    sign_in_by_form(tab, "ann", "a-password")
    expect tab.value("Note for the transcriber") == "For Leo"
    tab.click("Save")
    expect reservation(signed_in("Ann"), 1).need.note == "For Leo"
  })
}
