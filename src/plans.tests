import calls { Seen }
import tasks
import test_tabs { BrowserTab, css }
import server/scenarios { TestClient, wait }
import ./main { play }
import ./requests
import ./reservations
import ./scenes/dates { day }
import ./scenes/desk { begin, complete, set_pace }
import ./scenes/forms { check_buttons_stay_in_view, is_inside, shown }
import ./scenes/listing { list_book, open_book }
import ./scenes/starts { Cast, TwoBooks }
import ./scenes/teachers {
  ask_for, give_up, let_wait, needed_sooner, own_list, set_need, tickets_of,
}
import ./scenes/the_line { line_of }
import ./scenes/users { joined, set_left, signed_in, transcriber }

with scenarios

fn fill_plan(tab: BrowserTab, needed_by: Str, monday: Str, weeks: Int) {
  tab.type("Needed by", needed_by)
  tab.type("Can wait until", monday)
  tab.type("Weeks between chapters", "{weeks}")
}

// ## When reserving

test "she's never idle: if all can wait, the soonest Monday goes first, as the teacher was shown"
    with test_tabs {
  play(() => {
    (tess, ann, bo) = (transcriber(), joined("Ann"), joined("Bo"))
    set_pace(tess, 50)
    until_may = NeedDetails { needed_by: none, note: "", can_wait_until: day("2027-05-03") }
    ask_for(ann, list_book(tess, "Biology", [25]), need: until_may)
    _ = list_book(tess, "Algebra", [25, 25])
    tab = open_book(bo, "Algebra")
    tab.click("Tick all")
    tab.click("Reserve")
    expect tab.value("Weeks between chapters") == "0"
    tab.type("Can wait until", "2027-04-05")
    expect shown(tab, "monday") == ["Apr 5", "Apr 5"] and shown(tab, "ready") == ["Mar 1", "Mar 1"]
    tab.click("Reserve 2 chapters")
    expect line_of(bo) == ["03-01: Algebra 1, 2", "03-08: Biology 1"]
  })
}

test "each ticked chapter's dates follow the one before, in the book's order" with test_tabs {
  play(() => {
    TwoBooks { tess, cy, .. } = TwoBooks()
    chemistry = list_book(tess, "Chemistry", [25, 25, 25, 25])
    ask_for(cy, chemistry, [3])
    complete(tess, chemistry.chapter(3))
    di = joined("Di")
    tab = open_book(di, "Chemistry")
    for number in [4, 1, 3] { tab.click("{number}. Chemistry {number}") }
    tab.click("Reserve")
    fill_plan(tab, "2027-03-19", "2027-03-22", 2)
    expect tab.texts(css(".plan-summary")) == [needed_sooner(1)]
    tab.type("Can wait until", "2027-03-15")
    tab.type("Note for the transcriber", "For Mia")
    expect tab.texts(css("td.planned")) == ["1. Chemistry 1", "3. Chemistry 3", "4. Chemistry 4"]
    expect shown(tab, "date") == ["Mar 19", "Apr 2", "Apr 16"]
    expect shown(tab, "monday") == ["Mar 15", "", "Apr 12"]  // Chapter 3 is finished.
    expect shown(tab, "ready") == ["Mar 29 May be late", "Now", "Mar 29"]
    expect tab.texts(css(".plan-summary")) == ["1 chapter may be late."]

    tab.click("Reserve 3 chapters")
    expect own_list(di).map(it => it.need)
      == [("03-19", "03-15"), ("04-02", "03-29"), ("04-16", "04-12")].map(
        ((date, monday)) => NeedDetails {
          needed_by: day("2027-{date}"),
          note: "For Mia",
          can_wait_until: day("2027-{monday}"),
        }
      )
  })
}

test "a chapter that's reserved again keeps its own dates, and is shown with them" {
  play(() => {
    TwoBooks { cy, biology, .. } = TwoBooks()
    let_wait(cy, 2, "2027-05-03")
    first = day("2027-03-08")
    plan = Plan { can_wait_until: first, weeks_between: 1 }
    rows = cy.send(Server.requests.preview(biology.id, biology.chapter_ids[..3], plan))
    expected = [first, day("2027-05-03"), day("2027-03-22")]
    expect rows.map(it => it.can_wait_until else panic("it has one")) == expected[..]
    need = NeedDetails { needed_by: none, note: "", can_wait_until: first }
    ask_for(cy, biology, [1, 2, 3], need, weeks_between: 1)
    expect cy.send(Server.reservations.mine()).map(it => it.waits_until)
      == rows.map(it => it.can_wait_until)
  })
}

test "nothing is reserved if a later chapter's date would be past the calendar's end" {
  play(() => {
    TwoBooks { cy, algebra, .. } = TwoBooks()
    need = NeedDetails { needed_by: day("9999-12-01"), note: "" }
    expect ask_for(cy, algebra, need: need, weeks_between: 2) fails e
      and e.message == "Those dates run past the end of the calendar."
    expect cy.send(Server.reservations.mine()).size == 1
  })
}

// ## Under My chapters

fn open_plan(teacher: TestClient) -> BrowserTab {
  tab = teacher.open_tab("/mine")
  tab.click("Tick all")
  tab.click("Plan dates")
  tab
}

test "a teacher plans a chapter a week, and gets the weeks that she was shown" with test_tabs {
  play(() => {
    TwoBooks { tess, ann, bo, .. } = TwoBooks()
    tab = ann.open_tab("/mine")
    for number in [3, 1, 4, 2] { tab.click("Plan Biology, chapter {number}") }
    tab.click("Plan dates")
    fill_plan(tab, "2027-03-10", "2027-03-01", 1)
    expect shown(tab, "date") == ["Mar 10", "Mar 17", "Mar 24", "Mar 31"]
    for column in ["monday", "ready"] {
      expect shown(tab, column) == ["Mar 1", "Mar 8", "Mar 15", "Mar 22"]
    }

    expect tab.texts(css(".plan-summary")) == ["This is what saving would give."]
    expect line_of(bo) == [
      "03-01: Biology 1, 2",
      "03-08: Biology 3, 4",
      "03-15: Algebra 1, 2",
      "03-22: Algebra 3, 4",
    ]

    tab.click("Save plan")
    alternating: List<Text> = [
      "03-01: Biology 1, Algebra 1",
      "03-08: Biology 2, Algebra 2",
      "03-15: Biology 3, Algebra 3",
      "03-22: Biology 4, Algebra 4",
    ]
    expect line_of(bo) == alternating and not tab.is_checked("Plan Biology, chapter 1")
    expect tab.texts(css("td.needed time")) == [10, 17, 24, 31].map(it => "Mar {it}, 2027")
    expect tab.texts(css(".wait")) == [8, 15, 22].map(it => "Can wait until Mar {it}, 2027")
    set_left(tess, "Ann", true)
    expect line_of(bo) == ["03-01: Algebra 1, 2", "03-08: Algebra 3, 4", "03-15: Biology 2"]
    set_left(tess, "Ann", false)
    expect line_of(bo) == alternating
  })
}

test "a blank date leaves each request's own, and notes and unticked chapters are kept" {
  play(() => {
    ann = TwoBooks.with_two_waits().ann
    set_need(ann, 3, "2027-06-01", "For Mia")
    var expected = own_list(ann).map(it => it.need)
    tickets = tickets_of(ann)
    ann.send(Server.plans.save([tickets[2], tickets[0], tickets[2]], Plan {
      needed_by: day("2027-03-05"),
      weeks_between: 8,
    }))

    expected[0].needed_by = day("2027-03-05")
    expected[2].needed_by = day("2027-04-30")
    expect own_list(ann).map(it => it.need) == expected

    ann.send(Server.plans.save(tickets[1..3], Plan { can_wait_until: day("2027-04-05") }))
    for at in [1, 2] { expected[at].can_wait_until = day("2027-04-05") }
    expect own_list(ann).map(it => it.need) == expected and tickets_of(ann) == tickets
  })
}

test "if one chapter's dates are refused, she's told why, and none is saved" with test_tabs {
  play(() => {
    tab = open_plan(TwoBooks.with_two_waits().ann)
    saved = scenarios.stored_rows("requests")
    tab.click("Save plan")
    expect tab.texts(css(".form-error")) == ["Give a needed-by date, a Monday or both."]
    tab.type("Needed by", "2027-03-05")
    expect tab.texts(css(".plan-summary")) == [needed_sooner(3)]
    tab.click("Save plan")
    expect tab.texts(css(".form-error")) == [needed_sooner(3)]
    expect scenarios.stored_rows("requests") == saved
  })
}

test "a plan is refused if one of its chapters was withdrawn or finished meanwhile" with test_tabs {
  play(() => {
    TwoBooks { tess, ann, biology, .. } = TwoBooks.with_two_waits()
    tab = open_plan(ann)
    fill_plan(tab, "", "2027-04-05", 1)
    change = each("withdrawn", "reserved again", "finished")
    if change == "finished" { complete(tess, biology.chapter(2)) } else { give_up(ann, 2) }
    if change == "reserved again" { ask_for(ann, biology, [2]) }
    saved = scenarios.stored_rows("requests")
    wait(each(0s, 10s))
    tab.click("Save plan")
    reason = if change == "finished" { "Chapter 2 is finished" } else { "may have been withdrawn" }
    expect tab.has_text(css(".form-error"), reason) and scenarios.stored_rows("requests") == saved
  })
}

test "she's told of the first chapter that's at fault, whether for its dates or its stage"
    with test_tabs {
  play(() => {
    Cast { tess, ann, biology, .. } = Cast()
    (tab, saved) = (open_plan(ann), scenarios.stored_rows("requests"))
    tab.type("Can wait until", "2027-03-08")
    complete(tess, biology.chapter(3))
    tab.click("Save plan")
    expect tab.texts(css(".form-error")) == [needed_sooner(1)]
    tab.type("Needed by", "2027-04-02")
    tab.click("Save plan")
    expect tab.texts(css(".form-error")) == ["Chapter 3 is finished, so it can't be planned."]
    expect ann.send(Server.plans.save([], Plan { needed_by: day("2027-04-02") })) fails e
      and e.message == "Tick the chapters to plan."
    expect scenarios.stored_rows("requests") == saved
  })
}

test "chapters are from 0 to 8 weeks apart" {
  play(() => {
    ann = TwoBooks().ann
    statuses = [-1, 0, 8, 9].map(weeks => {
      plan = `{"needed_by":"2027-05-03","weeks_between":` + "{weeks}}"
      body = `{"tickets":[1,2],"plan":` + plan + "}"
      ann.with_header("idempotency-key", "weeks-apart-{weeks}")
        .post("/_calls/plans/save", body)
        .status()
    })

    expect statuses == [400, 200, 200, 400]
  })
}

test "nobody can plan another teacher's chapters, even along with their own" {
  play(() => {
    TwoBooks { tess, ann, cy, .. } = TwoBooks.with_two_waits()
    (plan, saved) = (Plan { can_wait_until: day("2027-05-03") }, scenarios.stored_rows("requests"))
    for other in [copy cy, tess, signed_in("admin")] {
      tickets = tickets_of(other) + tickets_of(ann)[..1]
      expect other.send(Server.plans.preview(tickets, plan)) fails e and e.kind is :not_found
      expect other.send(Server.plans.save(tickets, plan)) fails e and e.kind is :not_found
    }

    expect scenarios.stored_rows("requests") == saved
  })
}

test "only the unfinished chapters of one book can be ticked" with test_tabs {
  play(() => {
    TwoBooks { tess, ann, biology, algebra, .. } = TwoBooks()
    ask_for(ann, algebra, [4])
    complete(tess, biology.chapter(1))
    begin(tess, biology.chapter(2))
    tab = ann.open_tab("/mine")
    expect tab.count(css("input[type=checkbox]")) == 4 and tab.is_disabled("Plan dates")
    expect not tab.is_visible("Tick all")
    tab.click("Plan Biology, chapter 3")
    tab.click("Tick all")
    expect tab.is_visible("3 chapters of Biology") and tab.is_disabled("Plan Algebra, chapter 4")
    tab.click("Untick all")
    tab.click("Plan Algebra, chapter 4")
    expect tab.is_visible("1 chapter of Algebra")
    tab.click("Plan Algebra, chapter 4")
    expect tab.is_disabled("Plan dates") and not tab.is_disabled("Plan Biology, chapter 3")

    saving = Server.plans.save(tickets_of(ann)[1..], Plan { needed_by: day("2027-05-03") })
    expect ann.send(saving) fails e and e.message == "Plan one book at a time."
  })
}

test "four books that were 26 chapters late are all in time, once three teachers can wait" {
  play(() => {
    tess = transcriber()
    set_pace(tess, 55)
    teachers = ["Ann", "Bo", "Cy", "Di"].map(name => joined(name))
    for i, teacher in teachers {
      book = list_book(tess, "Book {i}", List.filled(18, 25))
      need = NeedDetails { needed_by: day("2027-03-26"), note: "" }
      ask_for(teacher, book, need: need, weeks_between: 2)
    }

    before = teachers.flat_map(teacher => own_list(teacher))
    expect before.size == 72 and before.count(it => it.may_be_late) == 26
    for teacher in teachers[..3] {
      teacher.send(Server.plans.save(tickets_of(teacher), Plan {
        can_wait_until: day("2027-03-01"),
        weeks_between: 2,
      }))
    }

    after = teachers.flat_map(teacher => own_list(teacher))
    expect after.count(it => it.may_be_late) == 0
    expect after.map(it => it.need.needed_by) == before.map(it => it.need.needed_by)
  })
}

// ## A long preview

test "with 18 chapters, the buttons that reserve and plan stay in view, and so does a refusal"
    with test_tabs {
  set_time_limit(5m)
  width = each(1280, 390)
  play(() => {
    tess = transcriber()
    set_pace(tess, 50)
    _ = list_book(tess, "Biology", List.filled(18, 25))
    tab = open_book(joined("Ann"), "Biology")
    tab.resize(width, 800)
    tab.click("Tick all")
    tab.click("Reserve")
    fields: List<Str> = ["Needed by", "Can wait until", "Weeks between chapters"]
    check_buttons_stay_in_view(
      tab,
      width,
      "Reserve 18 chapters",
      fields + ["Note for the transcriber"],
    )
    tab.click("Reserve 18 chapters")

    tab.visit("/mine")
    tab.click("Tick all")
    tab.click("Plan dates")
    check_buttons_stay_in_view(tab, width, "Save plan", fields)
    tab.click("Save plan")
    for target in [css(".form-error"), "Save plan", "Cancel"] {
      expect is_inside(tab, target, tab.bounding_box(css("dialog")))
    }
  })
}

// ## Races and failures

test "if a plan races a withdrawal and another teacher's plan, it's saved whole or not at all" {
  play(() => {
    TwoBooks { ann, bo, .. } = TwoBooks()
    plan = Plan { can_wait_until: day("2027-03-08"), weeks_between: 1 }
    (anns, bos) =
      (Server.plans.save(tickets_of(ann), plan), Server.plans.save(tickets_of(bo), plan))
    withdrawing = Server.reservations.withdraw(Seen.of(own_list(ann)[2].withdrawal))
    simulate(only: [], () => {
      statuses = tasks.all(
        () => ann.post_call(anns).status(),
        () => ann.post_call(withdrawing).status(),
        () => bo.post_call(bos).status(),
      )

      expect statuses is (200, 200, 200) | (404, 200, 200)
      mondays = ["03-08", "03-15", "03-29"].map(it => if statuses.0 == 200 {
        some(day("2027-{it}"))
      } else {
        none
      })

      expect own_list(ann).map(it => it.waits_until) == mondays
      expect own_list(bo).all(it => it.waits_until is not none)
    })
  })
}

test "a plan is saved whole or not at all, even if the server crashes or its disk fails" {
  play(() => {
    ann = TwoBooks().ann
    saving = Server.plans.save(tickets_of(ann), Plan { can_wait_until: day("2027-04-05") })
    _ = simulate(() => ann.post_call(saving))
    expect own_list(ann).count(it => it.waits_until is not none) is 0 | 4
  })
}
