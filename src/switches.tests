import calls { Edit, Seen }
import tasks
import test_tabs { BrowserTab, becomes_true, css, role }
import server/scenarios { TestClient, checkpoint, wait }
import ./books
import ./copies
import ./line
import ./main { play }
import ./needs { NeedDetails }
import ./people
import ./reservations
import ./work
import ./scenes/dates { day }
import ./scenes/desk { begin, complete, set_pace }
import ./scenes/forms { check_buttons_stay_in_view, shown }
import ./scenes/listing { SceneBook, list_book }
import ./scenes/mailbox { mail_counts }
import ./scenes/starts { Cast }
import ./scenes/teachers { ask_for, give_up, let_wait, own_list, reservation, tickets_of }
import ./scenes/the_line { line_of }
import ./scenes/users { id_of, joined, signed_in, transcriber }

with scenarios

const old_titles: [Str] = ["Old 1", "Old 2", "Old 3", "Old 4"]
const new_titles: [Str] = ["New 1", "New 2", "New 3", "New 4"]

// It's Monday, March 1, and the pace is 50. Bo reserves Algebra 1 and 2. Then Ann reserves Old 1 to
// 4, which are the third edition's, with weekly dates and a note. New 1 to 4 are the fourth's.
data Editions {
  tess: TestClient,
  ann: TestClient,
  bo: TestClient,
  cy: TestClient,
  algebra: SceneBook,
  third: SceneBook,
  fourth: SceneBook,
}

// `with_cy` has Cy reserve Old 2 and then New 1, after Bo and before Ann.
fn Editions.new(with_cy: Bool = false) -> Editions {
  (tess, ann, bo, cy) = (transcriber(), joined("Ann"), joined("Bo"), joined("Cy"))
  set_pace(tess, 50)
  algebra = list_book(tess, "Algebra", [25, 25])
  third = list_book(tess, "Biology", [25, 25, 25, 25], edition: "3rd", titles: old_titles)
  fourth = list_book(tess, "Biology", [50, 50, 50, 60], edition: "4th", titles: new_titles)
  ask_for(bo, algebra)
  if with_cy {
    ask_for(cy, third, [2])
    ask_for(cy, fourth, [1])
  }

  need = NeedDetails { needed_by: day("2027-03-12"), note: "For Mia" }
  ask_for(ann, third, need: need, weeks_between: 1)
  Editions { tess, ann, bo, cy, algebra, third, fourth }
}

// Switches these to the fourth edition, which has to give what Ann was shown first.
fn Editions.switch(self, tickets: List<Int>) {
  rows = @ann.send(Server.switches.preview(tickets, @fourth.id))
  @ann.send(Server.switches.save(tickets, @fourth.id))
  saved = own_list(@ann, @fourth)
  expect rows.map(it => (it.title, it.needed_by, it.can_wait_until, it.standing, it.may_be_late))
    == saved.map(
      it => (it.name.title, it.need.needed_by, it.waits_until, it.standing, it.may_be_late)
    )
  expect rows.all(it => it.old_title == "Old {it.number}")
}

fn Editions.switch_all(self) { @switch(tickets_of(@ann, @third)) }

// ## What a switch does

test "only the ticked chapters are switched, in the book's order" {
  play(() => {
    cast = Editions()
    tickets = tickets_of(cast.ann, cast.third)
    cast.switch([tickets[3], tickets[2], tickets[3]])
    expect line_of(cast.tess) == [
      "03-01: Algebra 1, 2",
      "03-08: Biology (3rd) 1, 2",
      "03-15: Biology (4th) 3",
      "03-29: Biology (4th) 4",
    ]
    expect tickets_of(cast.ann, cast.third) == tickets[..2]
    expect not cast.ann.send(Server.reservations.mine()).any(it => it.may_be_late)
  })
}

test "another teacher keeps an old chapter, and shares a new one" {
  play(() => {
    cast = Editions(with_cy: true)
    cast.switch_all()
    expect line_of(cast.tess) == [
      "03-01: Algebra 1, 2",
      "03-08: Biology (3rd) 2",
      "03-15: Biology (4th) 1",
      "03-22: Biology (4th) 2",
      "03-29: Biology (4th) 3",
      "04-05: Biology (4th) 4",
    ]
    expect cast.bo.send(Server.line.whole()).places[2..4].map(it => it.teacher_count) == [1, 2]
  })
}

test "she's owed a copy of a new chapter that's finished, and gets no mail" {
  play(() => {
    cast = Editions(with_cy: true)
    complete(cast.tess, cast.fourth.chapter(1))
    wait(1m)
    since = checkpoint()
    cast.switch_all()
    expect line_of(cast.tess) == [
      "03-01: Algebra 1, 2",
      "03-08: Biology (3rd) 2",
      "03-15: Biology (4th) 2",
      "03-22: Biology (4th) 3",
      "03-29: Biology (4th) 4",
    ]
    owed = cast.tess.send(Server.copies.list()).map(it => "{it.name.title} for {it.teacher}")
    expect owed == ["New 1 for Cy", "New 1 for Ann"] and mail_counts(since) == [0, 0, 0]
  })
}

test "an old chapter that's in progress carries on without her" {
  play(() => {
    cast = Editions()
    begin(cast.tess, cast.third.chapter(1))
    since = checkpoint()
    cast.switch_all()
    expect line_of(cast.tess) == [
      "03-01: Biology (3rd) 1, Algebra 1",
      "03-08: Algebra 2",
      "03-15: Biology (4th) 1",
      "03-22: Biology (4th) 2",
      "03-29: Biology (4th) 3",
      "04-05: Biology (4th) 4",
    ]
    first = copy cast.tess.send(Server.line.whole()).places[0]
    expect first.standing.status is :started and first.teacher_count == 0
    cast.tess.send(Server.work.finish(cast.third.chapter(1)))
    expect mail_counts(since) == [0, 0, 0] and cast.tess.send(Server.copies.list()).is_empty()
  })
}

test "her dates and notes are kept, even those that have gone by" {
  play(() => {
    var cast = Editions()
    let_wait(cast.ann, 4, "2027-03-29")
    let_wait(cast.ann, 2, "2027-03-08")
    needs = cast.ann.send(Server.reservations.mine()).map(it => it.need)
    wait(24h * 14, jumps: 2)
    (cast.tess, cast.ann) = (signed_in("Tess"), signed_in("Ann"))
    cast.switch_all()
    expect line_of(cast.tess) == [
      "03-15: Algebra 1, 2",
      "03-22: Biology (4th) 1",
      "03-29: Biology (4th) 2",
      "04-05: Biology (4th) 3",
      "04-19: Biology (4th) 4",
    ]
    mine = cast.ann.send(Server.reservations.mine())
    expect mine.map(it => it.need) == needs and mine.all(it => it.may_be_late)
    expect mine[0].need.needed_by == day("2027-03-12") and mine[3].waits_until == day("2027-03-29")
  })
}

test "a switch passes nobody who asked before it" {
  play(() => {
    cast = Editions()
    ask_for(cast.cy, list_book(cast.tess, "Chemistry", [50]))
    cast.switch_all()
    expect line_of(cast.tess) == [
      "03-01: Algebra 1, 2",
      "03-08: Chemistry 1",
      "03-15: Biology (4th) 1",
      "03-22: Biology (4th) 2",
      "03-29: Biology (4th) 3",
      "04-12: Biology (4th) 4",
    ]
  })
}

// ## Refusals

// Why a switch is refused. It has to change nothing, and its preview has to say the same.
fn refusal(client: TestClient, tickets: List<Int>, book_id: Text) -> Text {
  saved = scenarios.stored_rows("requests")
  client.send(Server.switches.save(tickets, book_id)) catch e {
    expect scenarios.stored_rows("requests") == saved
    expect client.send(Server.switches.preview(tickets, book_id)) fails early
      and early.message == e.message
    return "{e.message}"
  }

  panic("it wasn't refused")
}

const not_hers =
  "One of those isn't among your requests. It may have been withdrawn, so tick them again."

test "a switch is refused if the book lacks a chapter, or she has it, or one has changed" {
  play(() => {
    Editions { tess, ann, algebra, third, fourth, .. } = Editions()
    tickets = tickets_of(ann, third)
    expect refusal(ann, tickets, algebra.id) == "Algebra has no chapter 3."
    expect refusal(ann, tickets, third.id) == "You've already reserved chapter 1 of Biology (3rd)."
    expect refusal(ann, tickets, "gone") == "That book is no longer listed."
    expect refusal(ann, [], fourth.id) == "Tick the chapters to switch."

    complete(tess, third.chapter(3))
    expect refusal(ann, tickets, fourth.id) == "Chapter 3 is finished, so it can't be switched."
    ask_for(ann, fourth, [2])
    expect refusal(ann, tickets, fourth.id) == "You've already reserved chapter 2 of Biology (4th)."
    expect refusal(ann, tickets[..2] + tickets_of(ann, fourth), algebra.id)
      == "Switch one book at a time."
    give_up(ann, 4)
    expect refusal(ann, [tickets[0], tickets[3]], fourth.id) == not_hers
  })
}

test "nobody can switch another teacher's chapters, even along with their own" {
  play(() => {
    Editions { tess, ann, bo, cy, third, fourth, .. } = Editions(with_cy: true)
    tickets = tickets_of(ann, third)
    expect refusal(bo, tickets, fourth.id) == not_hers
    expect refusal(cy, tickets_of(cy, third) + tickets[2..], fourth.id) == not_hers
    for staff in [tess, signed_in("admin")] {
      expect refusal(staff, tickets, fourth.id) == "Only teachers can reserve chapters."
    }
  })
}

test "a teacher who has become a transcriber can't switch" with test_tabs {
  play(() => {
    Editions { third, fourth, .. } = Editions()
    admin = signed_in("admin")
    admin.send(Server.people.set_role(id_of(admin, "Ann"), :transcriber))
    ann = signed_in("Ann")
    expect refusal(ann, tickets_of(ann, third), fourth.id) == "Only teachers can reserve chapters."
    tab = ann.open_tab("/mine")
    expect tab.is_visible("Plan dates") and not tab.is_visible("Switch book")
  })
}

// ## Races and failures

test "if a switch races itself and an edit, it happens once, and no note is lost" {
  play(() => {
    Editions { ann, third, fourth, .. } = Editions()
    (tickets, need) = (tickets_of(ann, third), reservation(ann, 3).need)
    switching = Server.switches.save(tickets, fourth.id)
    editing =
      Server.needs.update(tickets[2], Edit.of(need, NeedDetails { ..need, note: "For Leo" }))
    simulate(only: [], () => {
      statuses = tasks.all(
        () => ann.post_call(switching).status(),
        () => ann.post_call(editing).status(),
        () => ann.post_call(switching).status(),
      )

      expect statuses is (200, 200 | 404, 404) | (404, 200 | 404, 200)
      expect tickets_of(ann, third) == [] and tickets_of(ann, fourth).size == 4
      expect reservation(ann, 3).need.note == if statuses.1 == 200 { "For Leo" } else { "For Mia" }
    })
  })
}

test "if a switch races the work on an old chapter and the new book's removal, it's all or none" {
  play(() => {
    Editions { tess, ann, third, fourth, .. } = Editions()
    begin(tess, third.chapter(3))
    switching = Server.switches.save(tickets_of(ann, third), fourth.id)
    removing = Server.books.remove(Seen.of(tess.send(Server.books.one(fourth.id)).book))
    simulate(only: [], () => {
      statuses = tasks.all(
        () => ann.post_call(switching).status(),
        () => tess.post_call(Server.work.finish(third.chapter(3))).status(),
        () => tess.post_call(removing).status(),
      )

      expect statuses is (200, 200, 400) | (400 | 404, 200, 200)
      counts = [third, fourth].map(book => Int(tickets_of(ann, book).size))
      expect counts == if statuses.0 == 200 { [0, 4] } else { [4, 0] }
      expect tess.send(Server.copies.unsent_count()) == if statuses.0 == 200 { 0 } else { 1 }
    })
  })
}

test "a switch is saved whole or not at all, even if the server crashes or its disk fails" {
  play(() => {
    Editions { ann, third, fourth, .. } = Editions()
    needs = ann.send(Server.reservations.mine()).map(it => it.need)
    switching = Server.switches.save(tickets_of(ann, third), fourth.id)
    _ = simulate(() => ann.post_call(switching))
    expect tickets_of(ann, fourth).size is 0 | 4
    expect ann.send(Server.reservations.mine()).map(it => it.need) == needs
  })
}

// ## The form

fn open_switch(teacher: TestClient) -> BrowserTab {
  tab = teacher.open_tab("/mine")
  tab.click("Tick all")
  tab.click("Switch book")
  tab
}

fn choose(tab: BrowserTab, book: Str) {
  tab.type("Switch to", book.first_bytes(3))
  tab.click(role(:option, book))
}

test "a teacher switches to the new edition, and gets the weeks that she was shown" with test_tabs {
  play(() => {
    cast = Editions()
    since = checkpoint()
    tab = open_switch(cast.ann)
    tab.click("Switch to")
    expect tab.texts(css("[role=option]")) == ["Algebra", "Biology (4th)"]
    choose(tab, "Biology (4th)")
    expect tab.texts(css("td.planned"))
      == [1, 2, 3, 4].map(it => "{it}. New {it} In place of “Old {it}”")
    dates: List<Text> = ["Mar 12", "Mar 19", "Mar 26", "Apr 2"]
    expect shown(tab, "date") == dates
    expect shown(tab, "ready") == ["Mar 8", "Mar 15", "Mar 22", "Apr 5 May be late"]
    expect tab.texts(css(".plan-summary")) == ["1 chapter may be late."]
    expect line_of(cast.tess)
      == ["03-01: Algebra 1, 2", "03-08: Biology (3rd) 1, 2", "03-15: Biology (3rd) 3, 4"]

    tab.set_network(each(:ok, :lost_reply(1)))
    tab.click("Switch 4 chapters")
    expect becomes_true(10s, () => tab.is_visible("You've switched 4 chapters."))
    expect tab.count(css("dialog")) == 0 and tab.is_disabled("Switch book")
    expect tab.texts(css("td.chapter small")) == List.filled(4, "Biology (4th)")
    expect line_of(cast.tess) == [
      "03-01: Algebra 1, 2",
      "03-08: Biology (4th) 1",
      "03-15: Biology (4th) 2",
      "03-22: Biology (4th) 3",
      "04-05: Biology (4th) 4",
    ]

    desk = cast.tess.open_tab("/")
    expect desk.texts(css(".need")) == dates.flat_map(date => ["by {date}, 2027", "“For Mia”"])
    desk.visit("/books/{cast.third.id}")
    desk.click("Remove book")
    desk.click("Remove")
    expect cast.tess.send(Server.books.list()).map(it => it.details.edition) == ["", "4th"]
    expect mail_counts(since) == [0, 0, 0]
  })
}

test "the form says why a book won't do, and then takes another" with test_tabs {
  set_time_limit(2m)
  play(() => {
    Editions { ann, .. } = Editions()
    let_wait(ann, 4, "2027-03-29")
    (tab, saved) = (open_switch(ann), scenarios.stored_rows("requests"))
    tab.click("Switch 4 chapters")
    expect tab.texts(css(".field-error")) == ["Choose the book to switch to."]
    choose(tab, "Algebra")
    expect tab.texts(css(".plan-summary")) == ["Algebra has no chapter 3."]
    tab.click("Switch 4 chapters")
    expect tab.texts(css(".field-error")) == ["Algebra has no chapter 3."]

    choose(tab, "Biology (4th)")
    expect shown(tab, "monday") == ["", "", "", "Mar 29"]
      and not tab.screen().contains("no chapter 3")
    tab.type("Switch to", "Chemistry")
    tab.press("tab")
    tab.click("Switch 4 chapters")
    expect tab.texts(css(".field-error")) == ["Choose one of the listed books."]
    tab.click("Cancel")
    expect tab.is_visible("4 chapters of Biology (3rd)")
    expect scenarios.stored_rows("requests") == saved
  })
}

test "the book that she's switching from isn't offered" with test_tabs {
  play(() => {
    tab = open_switch(Cast().ann)
    tab.type("Switch to", "Biology")
    expect tab.is_visible("No other book matches that.")
  })
}

test "an open form is refused if a chapter was withdrawn, finished or reserved meanwhile"
    with test_tabs {
  play(() => {
    Editions { tess, ann, third, fourth, .. } = Editions()
    tab = open_switch(ann)
    choose(tab, "Biology (4th)")
    reason: Text = match each("one withdrawn", "all withdrawn", "finished", "reserved") {
      "one withdrawn" => {
        give_up(ann, 2)
        not_hers
      }
      "all withdrawn" => {
        for number in 1..=4 { give_up(ann, number) }
        not_hers
      }
      "finished" => {
        complete(tess, third.chapter(2))
        "Chapter 2 is finished, so it can't be switched."
      }
      else => {
        ask_for(ann, fourth, [2])
        "You've already reserved chapter 2 of Biology (4th)."
      }
    }

    saved = scenarios.stored_rows("requests")
    wait(each(0s, 10s))
    tab.click("Switch 4 chapters")
    expect tab.texts(css(".form-error, .field-error")) == [reason]
      and scenarios.stored_rows("requests") == saved
  })
}

test "with 18 chapters, the buttons that switch stay in view" with test_tabs {
  set_time_limit(5m)
  width = each(1280, 390)
  play(() => {
    (tess, ann) = (transcriber(), joined("Ann"))
    set_pace(tess, 50)
    third = list_book(tess, "Biology", List.filled(18, 25), edition: "3rd")
    _ = list_book(tess, "Biology", List.filled(18, 25), edition: "4th")
    need = NeedDetails { needed_by: day("2027-03-08"), note: "", can_wait_until: day("2027-03-08") }
    ask_for(ann, third, need: need, weeks_between: 1)
    tab = open_switch(ann)
    tab.resize(width, 800)
    choose(tab, "Biology (4th)")
    check_buttons_stay_in_view(tab, width, "Switch 18 chapters", ["Switch to"])
  })
}

// ## Only the Switch button saves

// The whole name of one of these books is also the start of the other's.
fn list_lookalikes(tess: TestClient) {
  for edition in ["4th", ""] {
    _ = list_book(tess, "Biology", [25, 25, 25, 25], edition: edition)
  }
}

test "searching for a book and pressing Enter switches nothing" with test_tabs {
  search = each("biology", "Biology (4th)", "4th")
  play(() => {
    cast = Cast()
    list_lookalikes(cast.tess)
    (tab, at_the_start) = (open_switch(cast.ann), line_of(cast.tess))
    tab.type("Switch to", search)
    tab.press("enter")
    tab.press("enter")
    wait(10s)
    expect line_of(cast.tess) == at_the_start and tab.is_visible("Switch 4 chapters")
  })
}

test "with the keyboard alone, Enter on a book chooses it, and Enter on the button switches"
    with test_tabs {
  play(() => {
    cast = Cast()
    list_lookalikes(cast.tess)
    (tab, at_the_start) = (open_switch(cast.ann), line_of(cast.tess))
    tab.type("Switch to", "biology")
    for key in ["down", "enter", "enter"] { tab.press(key) }
    wait(10s)
    expect line_of(cast.tess) == at_the_start and tab.value("Switch to") == "Biology (4th)"
    expect shown(tab, "ready")
      == ["Mar 8", "Mar 8", "Mar 15", "Mar 15"].map(it => "{it} May be late")

    for _ in 0..3 { tab.press("tab") }
    expect tab.is_focused("Switch 4 chapters")
    tab.press("enter")
    expect line_of(cast.tess) == [
      "03-01: Algebra 1, Biology (3rd) 2",
      "03-08: Biology (4th) 1, 2",
      "03-15: Biology (4th) 3, 4",
    ]
  })
}

// What she does with the first book that her search offers.
type Choosing = nothing | highlight | click | tap

fn search_and_choose(tab: BrowserTab, search: Str, choosing: Choosing) {
  tab.type("Switch to", search)
  offered = tab.texts(css("[role=option]"))
  book = role(:option, offered.first() else return)
  match choosing {
    :nothing => {}
    :highlight => tab.press("down")
    :click => tab.click(book)
    :tap => tab.tap(book)
  }
}

test "whatever she has typed or chosen, no key in the field saves, and the button does"
    with test_tabs {
  set_time_limit(5m)
  choosing = each(Choosing.all)
  play(() => {
    cast = Cast()
    list_lookalikes(cast.tess)
    (tab, saved) = (open_switch(cast.ann), scenarios.stored_rows("requests"))
    for search in ["", "bio", "biology", "Biology (4th)", "4th", "Algebra", "Latin"] {
      for key in ["enter", "shift+enter", "ctrl+enter", "alt+enter", "meta+enter", "tab"] {
        search_and_choose(tab, search, choosing)
        for _ in 0..2 {
          tab.press_in("Switch to", key)
          wait(1s)
          expect scenarios.stored_rows("requests") == saved and tab.is_visible("Switch 4 chapters")
        }
      }
    }

    choose(tab, "Biology (4th)")
    match choosing {
      :nothing => tab.press_in("Switch 4 chapters", "space")
      :highlight => tab.press_in("Switch 4 chapters", "enter")
      :click => tab.click("Switch 4 chapters")
      :tap => tab.tap("Switch 4 chapters")
    }

    expect tab.texts(css("td.chapter small")) == List.filled(4, "Biology (4th)")
  })
}

test "a double click on a book doesn't press the Switch button that the list was covering"
    with test_tabs {
  set_time_limit(5m)
  play(() => {
    cast = Cast()
    for number in 10..30 {
      _ = list_book(cast.tess, "Biology", [25, 25, 25, 25], edition: "{number}th")
    }

    (tab, at_the_start) = (open_switch(cast.ann), line_of(cast.tess))
    choose(tab, "Biology (10th)")
    tab.type("Switch to", "Bio")
    list = css("[role=listbox]")
    (button, box) = (tab.bounding_box("Switch 4 chapters"), tab.bounding_box(list))
    tab.point_at(list, button.x - box.x + 20, button.y - box.y + 16)
    tab.double_click(list)
    wait(10s)
    expect line_of(cast.tess) == at_the_start and tab.value("Switch to").starts_with("Biology (2")
    tab.double_click("Switch 4 chapters")
    expect tab.is_visible("You've switched 4 chapters.")
  })
}
