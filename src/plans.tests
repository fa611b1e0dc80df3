import test_tabs { BrowserTab, css }
import server/scenarios
import ./account { joined }
import ./books { transcriber }
import ./chapters { list_book, open_book }
import ./estimates { day }
import ./main { play }
import ./pace { set_pace }
import ./requests
import ./reservations
import ./waiting { TwoBooks, book_named, let_wait, line_of, reserve_in }
import ./work { complete }

with scenarios

fn fill_plan(tab: BrowserTab, needed_by: Str, monday: Str, weeks: Int) {
  tab.type("Needed by", needed_by)
  tab.type("Can wait until", monday)
  tab.type("Weeks between chapters", "{weeks}")
}

// One column of what's shown before saving.
fn shown(tab: BrowserTab, column: Str) -> List<Text> {
  tab.texts(css("td.planned-{column}"))
    .map(text => text.replace(", 2027", "").replace("Week of ", ""))
}

// ## When reserving

test "she's never idle: if all can wait, the soonest Monday goes first, as the teacher was shown"
    with test_tabs {
  play(() => {
    (tess, ann, bo) = (transcriber(), joined("Ann"), joined("Bo"))
    set_pace(tess, 50)
    until_may = NeedDetails { needed_by: none, note: "", can_wait_until: day("2027-05-03") }
    reserve_in(ann, "Biology", list_book(tess, "Biology", [25]), until_may)
    _ = list_book(tess, "Algebra", [25, 25])
    tab = open_book(bo, "Algebra")
    tab.click("Tick all")
    tab.click("Reserve")
    expect tab.value("Weeks between chapters") == "0"
    tab.type("Can wait until", "2027-04-05")
    expect shown(tab, "monday") == ["Apr 5", "Apr 5"] and shown(tab, "ready") == ["Mar 1", "Mar 1"]
    tab.click("Reserve 2 chapters")
    expect line_of(bo) == "A1 A2 (1) B1 (8)"
  })
}

test "each ticked chapter's dates follow the one before, in the book's order" with test_tabs {
  play(() => {
    TwoBooks { tess, cy, .. } = TwoBooks()
    ids = list_book(tess, "Chemistry", [25, 25, 25, 25])
    reserve_in(cy, "Chemistry", [ids[2]])
    complete(tess, ids[2])
    di = joined("Di")
    tab = open_book(di, "Chemistry")
    for number in [4, 1, 3] { tab.click("{number}. Chemistry {number}") }
    tab.click("Reserve")
    fill_plan(tab, "2027-03-19", "2027-03-22", 2)
    expect tab.texts(css(".plan-summary")) == [waiting.needed_sooner(1)]
    tab.type("Can wait until", "2027-03-15")
    tab.type("Note for the transcriber", "For Mia")
    expect tab.texts(css("td.planned")) == ["1. Chemistry 1", "3. Chemistry 3", "4. Chemistry 4"]
    expect shown(tab, "date") == ["Mar 19", "Apr 2", "Apr 16"]
    expect shown(tab, "monday") == ["Mar 15", "Mar 29", "Apr 12"]
    expect shown(tab, "ready") == ["Mar 29 May be late", "Now", "Mar 29"]
    expect tab.texts(css(".plan-summary")) == ["1 chapter may be late."]

    tab.click("Reserve 3 chapters")
    saved = di.send(Server.reservations.mine()).sorted_by(it => it.name.number)
    expect saved.map(it => it.need)
      == [("03-19", "03-15"), ("04-02", "03-29"), ("04-16", "04-12")].map(
        ((date, monday)) => NeedDetails {
          needed_by: day("2027-{date}"),
          note: "For Mia",
          can_wait_until: day("2027-{monday}"),
        }
      )
  })
}

test "a chapter that's reserved again keeps its own dates, and is shown with them" {
  play(() => {
    TwoBooks { cy, biology, .. } = TwoBooks()
    let_wait(cy, 2, "2027-05-03")
    (book_id, first) = (book_named(cy, "Biology"), day("2027-03-08"))
    plan = Plan { can_wait_until: first, weeks_between: 1 }
    rows = cy.send(Server.requests.preview(book_id, biology[..3], plan))
    expected = [first, day("2027-05-03"), day("2027-03-22")]
    expect rows.map(it => it.can_wait_until else panic("it has one")) == expected[..]
    need = NeedDetails { needed_by: none, note: "", can_wait_until: first }
    cy.send(Server.requests.reserve(book_id, biology[..3], need, weeks_between: 1))
    expect cy.send(Server.reservations.mine()).map(it => it.waits_until)
      == rows.map(it => it.can_wait_until)
  })
}

test "nothing is reserved if a later chapter's date would be past the calendar's end" {
  play(() => {
    TwoBooks { cy, algebra, .. } = TwoBooks()
    need = NeedDetails { needed_by: day("9999-12-01"), note: "" }
    reserving = Server.requests.reserve(book_named(cy, "Algebra"), algebra, need, weeks_between: 2)
    expect cy.send(reserving) fails e
      and e.message == "Those dates run past the end of the calendar."
    expect cy.send(Server.reservations.mine()).size == 1
  })
}
