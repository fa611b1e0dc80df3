// What becomes of a teacher's requests while their account is disabled.
import calls { Seen }
import tasks
import test_tabs { css }
import server/scenarios { checkpoint, wait }
import ./books { ChapterRow }
import ./chapters
import ./copies
import ./line { Turn }
import ./main { play }
import ./people
import ./requests
import ./reservations
import ./work
import ./scenes/dates { day }
import ./scenes/desk { begin, complete }
import ./scenes/starts { Cast, anns_need, casts_line }
import ./scenes/teachers { ask_for, give_up, reservation }
import ./scenes/the_line { line_of }
import ./scenes/users { id_of, set_left, signed_in }

with scenarios

const without_ann: List<Text> = ["03-01: Algebra 1, Biology (3rd) 2"]

test "a leaver's requests hold no place, take no time and aren't counted" with test_tabs {
  play(() => {
    Cast { tess, bo, cy, biology, .. } = Cast()
    expect line_of(bo) == casts_line
    tess.open_tab("/people").click("Disable ann@example.com")
    expect line_of(bo) == without_ann

    tab = cy.open_tab("/mine")
    expect tab.texts(css("td.wanted")) == ["You"]
    tab.click("Withdraw Biology (3rd), chapter 2")
    expect tab.has_text(css("dialog"), "Nobody else wants it, so it leaves the line.")
    forecast = bo.send(Server.requests.forecast(biology.id, [biology.chapter(4)]))
    expect forecast == :ready_in(day("2027-03-08"))
  })
}

test "a chapter that only a leaver asked for can't be started or removed" {
  play(() => {
    Cast { tess, biology, .. } = Cast()
    set_left(tess, "Ann", true)
    starting = Server.work.start(Seen.of(Turn { chapter_id: biology.chapter(3), waiting_ahead: 2 }))
    expect tess.send(starting) fails e
      and e.message == "Nobody is waiting for that chapter any more."

    page = tess.send(Server.books.one(biology.id))
    expect page.chapters.all(row => not row.may_remove)
    expect tess.send(Server.chapters.remove(Seen.of(page.chapters[2].chapter))) fails e
      and e.message == "Chapter 3 has been reserved, so it can't be removed."
    expect tess.send(Server.books.remove(Seen.of(page.book))) fails e
      and e.message.contains("has been reserved")
  })
}

test "a teacher can't tell a chapter that a leaver asked for from one that nobody did" {
  play(() => {
    Cast { tess, ann, bo, biology, .. } = Cast()
    give_up(ann, 3)
    set_left(tess, "Ann", true)
    rows = bo.send(Server.books.one(biology.id)).chapters
    expect ChapterRow { ..rows[2], chapter: rows[3].chapter } == rows[3]
  })
}

test "a book's screen tells staff, but not teachers, where only leavers reserved a chapter"
    with test_tabs {
  play(() => {
    Cast { tess, ann, bo, biology, .. } = Cast()
    give_up(ann, 3)
    complete(tess, biology.chapter(1))
    set_left(tess, "Ann", true)
    address = "/books/{biology.id}"
    for staff in [copy tess, signed_in("admin")] {
      expect staff.open_tab(address).texts(css("td.wanted"))
        == ["Has left", "1 teacher", "Nobody", "Has left"]
    }

    expect bo.open_tab(address).texts(css("td.wanted"))
      == ["Nobody", "1 teacher", "Nobody", "Nobody"]
    set_left(tess, "Ann", false)
    expect tess.open_tab(address).texts(css("td.wanted"))
      == ["1 teacher", "2 teachers", "Nobody", "1 teacher"]
  })
}

test "enabling a teacher brings each request back as it was" {
  play(() => {
    Cast { tess, bo, biology, .. } = Cast()
    saved = scenarios.stored_rows("requests")
    set_left(tess, "Ann", true)
    ask_for(bo, biology, [4])
    expect line_of(bo) == ["03-01: Algebra 1, Biology (3rd) 2", "03-08: Biology (3rd) 4"]

    set_left(tess, "Ann", false)
    expect line_of(bo) == casts_line
    expect reservation(bo, 4).teacher_count == 2
    expect signed_in("Ann").send(Server.reservations.mine()).map(it => it.need)
      == List.filled(4, anns_need())
    expect scenarios.stored_rows("requests")[..saved.size] == saved[..]
  })
}

test "the transcriber still sees a leaver's request, which is never late" with test_tabs {
  play(() => {
    tess = Cast().tess
    tab = tess.open_tab("/")
    expect tab.texts(css(".requesters .badge")) == List.filled(4, "May be late")
    set_left(tess, "Ann", true)
    wait(10s)
    expect tab.texts(css(".requester")) == ["Bo", "Ann", "Cy"]
    expect tab.texts(css(".requesters .badge")) == ["Has left"]
    expect tab.has_text(css(".requesters li:has(.badge)"), "Ann") and tab.is_visible("“For Mia”")
  })
}

test "a leaver's chapter in progress keeps its place, and no copy of it is owed" with test_tabs {
  play(() => {
    Cast { tess, bo, biology, .. } = Cast()
    begin(tess, biology.chapter(1))
    set_left(tess, "Ann", true)
    expect line_of(bo) == ["03-01: Biology (3rd) 1, Algebra 1", "03-08: Biology (3rd) 2"]

    (tab, since) = (tess.open_tab("/"), checkpoint())
    expect tab.is_visible("Everyone who wanted this has withdrawn or left.")
    tab.click("Put back Biology (3rd), chapter 1")
    expect tab.has_text(css("dialog"), "so it leaves the line")
    tab.click("Cancel")
    tab.click("Finish Biology (3rd), chapter 1")
    tab.click("Mark finished")
    tab.visit("/copies")
    expect tab.texts(css("td.teacher .badge")) == ["Has left"]
      and tab.has_text(css("td.teacher"), "Ann")
    expect tab.texts(css("td.sent")) == ["Not sent"] and tab.texts(css("nav .badge")) == []

    set_left(tess, "Ann", false)
    wait(1m)
    expect tab.texts(css("td.sent")) == ["To send"] and tab.texts(css("nav .badge")) == ["1"]
    expect since.outgoing_calls("MAIL") == []
  })
}

test "a leaver's copy comes after those that are owed, and can still be sent" {
  play(() => {
    Cast { tess, biology, algebra, .. } = Cast()
    for id in [biology.chapter(2), algebra.chapter(1)] { complete(tess, id) }
    tess.send(Server.copies.mark_sent(tess.send(Server.copies.list())[1].ticket))
    set_left(tess, "Ann", true)
    owed = tess.send(Server.copies.list())
    expect owed.map(it => it.teacher) == ["Cy", "Ann", "Bo"]
    expect tess.send(Server.copies.unsent_count()) == 1
    tess.send(Server.copies.mark_sent(owed[1].ticket))
    expect tess.send(Server.copies.list()).map(it => it.sent_at is none) == [true, false, false]
  })
}

test "if a disabling races the start of the teacher's chapter, it's started or else out of the line" {
  play(() => {
    Cast { tess, bo, biology, .. } = Cast()
    (admin, ann_id) = (signed_in("admin"), id_of(tess, "Ann"))
    turn = Seen.of(Turn { chapter_id: biology.chapter(1), waiting_ahead: 0 })
    simulate(only: [], () => {
      (disabling, starting) = tasks.all(
        () => admin.post_call(Server.people.set_disabled(ann_id, true)).status(),
        () => tess.post_call(Server.work.start(turn)).status(),
      )

      expect (disabling, starting) is (200, 200) | (200, 400)
      started: List<Text> = ["03-01: Biology (3rd) 1, Algebra 1", "03-08: Biology (3rd) 2"]
      expect line_of(bo) == if starting == 200 { started } else { without_ann }
    })
  })
}

test "a disabling that's refused sets nothing aside" {
  play(() => {
    Cast { tess, bo, .. } = Cast()
    ann_id = id_of(tess, "Ann")
    signed_in("admin").send(Server.people.set_role(ann_id, :transcriber))
    for other in [bo, tess] {
      expect other.send(Server.people.set_disabled(ann_id, true)) fails e and e.kind is :forbidden
    }

    expect line_of(bo) == casts_line
  })
}
