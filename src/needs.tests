import test_tabs { css }
import server/scenarios { wait }
import ./main { play }
import ./scenes/desk { complete, set_pace }
import ./scenes/listing { list_book, open_book }
import ./scenes/starts { three_teachers }
import ./scenes/teachers { ask_for, no_need, reservation, set_need }
import ./scenes/the_line { line_of }
import ./scenes/users { joined, transcriber }

with scenarios

test "a teacher's date and note reach the transcriber, but not another teacher" with test_tabs {
  play(() => {
    tess = transcriber()
    _ = list_book(tess, "Biology", [24])
    tab = open_book(joined("Ann"), "Biology")
    tab.click("1. Biology 1")
    tab.click("Reserve")
    tab.type("Needed by", "2027-02-28")
    tab.type("Note for the transcriber", "For Mia")
    tab.click("Reserve 1 chapter")
    expect tab.is_visible("That date has already passed.")
    tab.type("Needed by", "2027-03-01")
    tab.click("Reserve 1 chapter")

    tab.click("My chapters")
    tab.click("Edit Biology, chapter 1")
    tab.type("Needed by", "2027-04-05")
    tab.click("Save")
    expect tab.texts(css("td.needed time")) == ["Apr 5, 2027"] and tab.is_visible("For Mia")
    expect tess.open_tab("/").texts(css(".need")) == ["by Apr 5, 2027", "“For Mia”"]
    expect not joined("Bo").open_tab("/").screen().contains("Mia")
  })
}

test "a date is flagged if it's before the Friday of its chapter's week" with test_tabs {
  play(() => {
    tess = transcriber()
    (ann, bo, cy, biology) = three_teachers(tess)
    set_pace(tess, 21)  // Chapters 1 and 2 are then ready in the week that ends on March 12.
    set_need(ann, 1, "2027-03-11")
    set_need(cy, 1, "2027-03-12")
    set_need(bo, 3, "2027-03-02")
    expect line_of(ann) == ["03-08: Biology 1, 2", "03-22: Biology 3"]
    expect ann.open_tab("/mine").is_visible("May be late")
    expect not cy.open_tab("/mine").is_visible("May be late")
    figures = bo.open_tab("/mine").texts(css(".stats dd"))
    expect figures == ["2 chapters", "Week of Mar 8, 2027", "1 chapter"]
    desk = tess.open_tab("/")
    expect desk.texts(css(".requesters li:has(.danger) .requester")) == ["Ann", "Bo"]

    complete(tess, biology.chapter(1))
    expect not reservation(ann, 1).may_be_late
  })
}

test "a date that has gone by is flagged even with no pace, and its note can still be edited" {
  play(() => {
    (ann, _, _, _) = three_teachers(transcriber())
    set_need(ann, 1, "2027-03-02")
    expect not reservation(ann, 1).may_be_late
    wait(48h)
    expect reservation(ann, 1).may_be_late
    set_need(ann, 1, "2027-03-02", "Still needed")
    expect set_need(ann, 1, "2027-03-01") fails e and e.message == "That date has already passed."
  })
}

test "a note that's being typed stays when its chapter moves down a long list" with test_tabs {
  play(() => {
    (tess, ann) = (transcriber(), joined("Ann"))
    biology = list_book(tess, "Biology", List.filled(26, 3))
    ask_for(ann, biology)
    tab = ann.open_tab("/mine")
    tab.click("Edit Biology, chapter 1")
    tab.type("Note for the transcriber", "For Mia")
    complete(tess, biology.chapter(1))
    wait(5s)
    expect tab.count(css("dialog")) == 1
    tab.click("Save")
    expect reservation(ann, 1).need.note == "For Mia"
  })
}

test "nobody can edit another teacher's date or note" {
  play(() => {
    tess = transcriber()
    (ann, _, cy, _) = three_teachers(tess)
    change = Edit.of(no_need, NeedDetails { needed_by: none, note: "No hurry" })
    editing = Server.needs.update(reservation(ann, 1).withdrawal.ticket, change)
    for other in [cy, tess] { expect other.send(editing) fails e and e.kind is :not_found }
  })
}
