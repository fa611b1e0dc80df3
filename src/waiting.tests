// Requests that can wait until a Monday, and what that does to the line.
import calls { Edit }
import test_tabs { css }
import server/scenarios { checkpoint, kill, start, wait }
import ./chapters { ChapterDetails }
import ./main { play, play_in_zone }
import ./needs { NeedDetails }
import ./pace
import ./work
import ./scenes/dates { day }
import ./scenes/desk { begin, complete }
import ./scenes/listing { list_book, open_book }
import ./scenes/starts { TwoBooks }
import ./scenes/teachers { ask_for, let_wait, needed_sooner, reservation, set_need }
import ./scenes/the_line { line_of }
import ./scenes/users { joined, set_left, signed_in, transcriber }

with scenarios

// ## Giving a Monday

test "a Monday shows to its teacher and the transcriber until it comes" with test_tabs {
  play(() => {
    tess = transcriber()
    _ = list_book(tess, "Biology", [24])
    tab = open_book(joined("Ann"), "Biology")
    tab.click("1. Biology 1")
    tab.click("Reserve")
    tab.type("Can wait until", "2027-03-16")
    tab.click("Reserve 1 chapter")
    expect tab.texts(css(".field-error")) == ["Choose a Monday."]
    tab.type("Can wait until", "2027-03-15")
    tab.click("Reserve 1 chapter")
    tab.click("My chapters")
    expect tab.texts(css(".wait")) == ["Can wait until Mar 15, 2027"]
    tab.click("Edit Biology, chapter 1")
    tab.type("Can wait until", "2027-03-08")
    tab.click("Save")
    tab.close()
    _ = joined("Bo")
    kill()
    start([])

    wait(24h * 6, jumps: 2)
    expect waits_shown("Ann", "/mine") == ["Can wait until Mar 8, 2027"]
    expect waits_shown("Tess", "/") == ["Can wait until Mar 8, 2027"]
    expect waits_shown("Bo", "/") == []
    wait(24h, jumps: 2)
    expect waits_shown("Ann", "/mine") == [] and waits_shown("Tess", "/") == []
  })
}

test "a Monday shows on a started chapter, but on a finished one it's only in the Edit form"
    with test_tabs {
  play(() => {
    TwoBooks { tess, ann, biology, .. } = TwoBooks()
    let_wait(ann, 3, "2027-03-15")
    begin(tess, biology.chapter(3))
    expect waits_shown("Ann", "/mine") == ["Can wait until Mar 15, 2027"]

    tess.send(Server.work.finish(biology.chapter(3)))
    tab = ann.open_tab("/mine")
    expect tab.count(css(".wait")) == 0
    tab.click("Edit Biology, chapter 3")
    expect tab.value("Can wait until") == "2027-03-15"

    tess.send(Server.work.reopen(biology.chapter(3)))
    expect waits_shown("Ann", "/mine") == ["Can wait until Mar 15, 2027"]
  })
}

// A tab that's left open makes days slow to pass.
fn waits_shown(name: Str, address: Str) -> List<Text> {
  tab = signed_in(name).open_tab(address)
  shown = tab.texts(css(".wait"))
  tab.close()
  shown
}

const too_early = "Choose this week's Monday, or a later one."

test "a day that isn't a Monday, is before this week or is after the needed-by date is refused" {
  play(() => {
    TwoBooks { ann, cy, algebra, .. } = TwoBooks.with_two_waits()
    set_need(ann, 2, "2027-03-14")
    saved = scenarios.stored_rows("requests")
    expect let_wait(ann, 1, "2027-02-22") fails e and e.message == too_early
    expect let_wait(ann, 1, "2027-03-16") fails e and e.message == "Choose a Monday."
    expect let_wait(ann, 2, "2027-03-15") fails e and e.message == needed_sooner(2)
    expect set_need(ann, 3, "2027-03-12") fails e and e.message == needed_sooner(3)
    for monday in ["2027-02-22", "2027-03-02", "2027-03-15"] {
      need = NeedDetails { needed_by: day("2027-03-14"), note: "", can_wait_until: day(monday) }
      expect ask_for(cy, algebra, need: need) fails e and e.kind is :invalid
    }

    expect scenarios.stored_rows("requests") == saved
    set_need(ann, 3, "2027-03-15")
  })
}

test "nobody else can change a teacher's Monday" {
  play(() => {
    TwoBooks { tess, ann, bo, .. } = TwoBooks.with_two_waits()
    (own, saved) = (reservation(ann, 3), scenarios.stored_rows("requests"))
    change = Edit.of(own.need, NeedDetails { ..own.need, can_wait_until: day("2027-05-03") })
    for other in [bo, tess, signed_in("admin")] {
      expect other.send(Server.needs.update(own.withdrawal.ticket, change)) fails e
        and e.kind is :not_found
    }

    expect scenarios.stored_rows("requests") == saved
  })
}

test "this week's Monday can be given all week, and one that's gone by stops no other change" {
  play(() => {
    _ = TwoBooks()
    wait(24h * 6, jumps: 2)
    let_wait(signed_in("Ann"), 1, "2027-03-01")
    wait(24h, jumps: 2)
    ann = signed_in("Ann")
    set_need(ann, 1, "2027-04-02", "For Mia")
    expect let_wait(ann, 2, "2027-03-01") fails e and e.message == too_early
  })
}

test "a Monday comes in the service's time zone" {
  // It's still Sunday evening there.
  play_in_zone("HST10", () => {
    ann = TwoBooks().ann
    let_wait(ann, 1, "2027-02-22")
    let_wait(ann, 2, "2027-03-01")
    expect [1, 2].map(number => reservation(ann, number).waits_until) == [none, day("2027-03-01")]
  })
}

// ## The line

const at_the_start: List<Text> = [
  "03-01: Biology 1, 2",
  "03-08: Biology 3, 4",
  "03-15: Algebra 1, 2",
  "03-22: Algebra 3, 4",
]

const with_two_waits: List<Text> = [
  "03-01: Biology 1, 2",
  "03-08: Algebra 1, 2",
  "03-15: Biology 3, 4",
  "03-22: Algebra 3, 4",
]

test "chapters that can wait let others go first until their week, or until that's cleared"
    with test_tabs {
  play(() => {
    TwoBooks { tess, ann, bo, .. } = TwoBooks.with_two_waits()
    expect line_of(bo) == with_two_waits
    desk = tess.open_tab("/")
    expect desk.texts(css(".requesters li:has(.wait) .requester")) == ["Ann", "Ann"]
    expect desk.texts(css(".wait")) == List.filled(2, "Can wait until Mar 15, 2027")

    tab = ann.open_tab("/mine")
    for number in [3, 4] {
      tab.click("Edit Biology, chapter {number}")
      tab.type("Can wait until", "")
      tab.click("Save")
    }

    expect line_of(bo) == at_the_start
  })
}

test "with no pace, chapters that can wait come last" {
  play(() => {
    expect line_of(TwoBooks.with_two_waits(has_pace: false).bo)
      == ["Biology 1, 2, Algebra 1, 2, 3, 4, Biology 3, 4"]
  })
}

test "a later request gives a shared chapter its place while the first one waits" with test_tabs {
  play(() => {
    TwoBooks { tess, ann, bo, cy, .. } = TwoBooks()
    let_wait(ann, 2, "2027-03-29")
    ask_for(joined("Di"), list_book(tess, "Chemistry", [25]))
    expect line_of(bo) == [
      "03-01: Biology 1, 3",
      "03-08: Biology 4, Algebra 1",
      "03-15: Algebra 2, 3",
      "03-22: Algebra 4, Biology 2",
      "03-29: Chemistry 1",
    ]
    expect reservation(cy, 2).teacher_count == 2

    (anns, cys) = (ann.open_tab("/mine"), cy.open_tab("/mine"))
    for tab in [copy anns, copy cys] { tab.click("Withdraw Biology, chapter 2") }
    expect anns.has_text(css("dialog"), "Another teacher wants it too, and it keeps its place.")
    expect cys.has_text(css("dialog"), "Your request gave it its place, so it may fall back.")
    cys.click("Withdraw")
    expect line_of(bo) == [
      "03-01: Biology 1, 3",
      "03-08: Biology 4, Algebra 1",
      "03-15: Algebra 2, 3",
      "03-22: Algebra 4, Chemistry 1",
      "03-29: Biology 2",
    ]
  })
}

test "a place goes by the week of its first page" {
  play(() => {
    TwoBooks { tess, bo, algebra, .. } = TwoBooks.with_two_waits()
    was = ChapterDetails { number: 2, title: "Algebra 2", pages: 25 }
    _ = tess.send(
      Server.chapters.update(algebra.chapter(2), Edit.of(was, ChapterDetails { ..was, pages: 24 }))
    )

    expect line_of(bo) == [
      "03-01: Biology 1, 2",
      "03-08: Algebra 1, 2",
      "03-15: Algebra 3, Biology 3",
      "03-22: Biology 4, Algebra 4",
    ]
  })
}

test "no place begins in a week off" {
  play(() => {
    TwoBooks { tess, bo, .. } = TwoBooks.with_two_waits()
    _ = tess.send(Server.pace.set_week(day("2027-03-08"), Edit.of(none, some(0))))
    expect line_of(bo) == [
      "03-01: Biology 1, 2",
      "03-15: Biology 3, 4",
      "03-22: Algebra 1, 2",
      "03-29: Algebra 3, 4",
    ]
  })
}

test "a start passes what's ahead in this order, which changes as the days go by" with test_tabs {
  play(() => {
    TwoBooks { tess, bo, .. } = TwoBooks.with_two_waits()
    desk = tess.open_tab("/")
    desk.click("Start Algebra, chapter 1")
    expect desk.has_text(css("dialog"), "It would pass 2 chapters waiting ahead of it.")
    desk.click("Start it anyway")
    expect line_of(bo) == [
      "03-01: Algebra 1, Biology 1",
      "03-08: Biology 2, Algebra 2",
      "03-15: Biology 3, 4",
      "03-22: Algebra 3, 4",
    ]
    desk.close()
    wait(24h * 14, jumps: 2)
    expect line_of(signed_in("Bo")) == [
      "03-15: Algebra 1, Biology 1",
      "03-22: Biology 2, 3",
      "03-29: Biology 4, Algebra 2",
      "04-05: Algebra 3, 4",
    ]
  })
}

test "a request that can wait gets its mail, and keeps its Monday while it's set aside" {
  play(() => {
    TwoBooks { tess, bo, biology, .. } = TwoBooks.with_two_waits()
    set_left(tess, "Ann", true)
    expect line_of(bo) == ["03-01: Algebra 1, 2", "03-08: Algebra 3, 4", "03-15: Biology 2"]
    set_left(tess, "Ann", false)
    expect line_of(bo) == with_two_waits

    since = checkpoint()
    complete(tess, biology.chapter(4))
    wait(1m)
    expect since.outgoing_calls("MAIL ann@example.com").size == 1
  })
}
