import test_tabs { css }
import server/scenarios { wait }
import ./main { play }
import ./work
import ./scenes/dates { day }
import ./scenes/desk { begin, complete, set_pace }
import ./scenes/starts { Cast, three_teachers }
import ./scenes/teachers { give_up }
import ./scenes/the_line { line_of }
import ./scenes/users { signed_in, transcriber }

with scenarios

// In these scenes the line has 24, 18 and 31 pages, and it's Monday, March 1.

test "there are no dates until the transcriber sets her pace" with test_tabs {
  play(() => {
    tess = transcriber()
    (ann, bo, _, _) = three_teachers(tess)
    expect ann.open_tab("/mine").texts(css("td.ready")) == ["No date yet"]
    desk = tess.open_tab("/")
    desk.click("Set your pace")
    desk.type("Pages in a usual week", "0")
    desk.click("Save")
    expect desk.is_visible("Enter from 1 to 9,999 pages.")
    desk.type("Pages in a usual week", "21")
    desk.click("Save")

    tab = bo.open_tab("/")
    expect tab.texts(css(".week h2, .week p, .place h3")) == [
      "Week of Mar 8, 2027", "Next week", "Chapter 1: Biology 1", "Chapter 2: Biology 2",
      "Week of Mar 22, 2027", "In 3 weeks", "Chapter 3: Biology 3",
    ]
    expect tab.texts(css("#pace dd"))[0] == "21 pages a week"
    expect tab.texts(css("#clear dd"))[0] == "Week of Mar 22, 2027"
    tab.click("My chapters")
    expect tab.texts(css("td.ready")) == ["Week of Mar 8, 2027", "Week of Mar 22, 2027"]
  })
}

test "the dates follow a withdrawal, the pages that are done, and a finished chapter" {
  play(() => {
    tess = transcriber()
    (ann, _, _, biology) = three_teachers(tess)
    set_pace(tess, 20)
    expect line_of(ann) == ["03-08: Biology 1", "03-15: Biology 2", "03-22: Biology 3"]
    give_up(ann, 1)
    expect line_of(ann) == ["03-01: Biology 2", "03-15: Biology 1", "03-22: Biology 3"]
    begin(tess, biology.chapter(2))
    _ = tess.send(Server.work.set_progress(biology.chapter(2), Edit.of(0, 2)))
    expect line_of(ann) == ["03-01: Biology 2", "03-08: Biology 1", "03-22: Biology 3"]
    complete(tess, biology.chapter(1))
    expect line_of(ann) == ["03-01: Biology 2", "03-15: Biology 3"]
  })
}

test "a week that has passed is never promised" {
  play(() => {
    tess = transcriber()
    _ = three_teachers(tess)
    set_pace(tess, 60)
    expect line_of(tess) == ["03-01: Biology 1, 2", "03-08: Biology 3"]
    wait(72h)  // By Thursday, there's time for 24 more pages.
    expect line_of(tess) == ["03-01: Biology 1", "03-08: Biology 2, 3"]
    wait(9 * 24h)  // This is the next week's Saturday.
    expect line_of(signed_in("Tess")) == ["03-15: Biology 1, 2", "03-22: Biology 3"]
  })
}

test "a teacher can't set the pace" {
  play(() => {
    (ann, _, _, _) = three_teachers(transcriber())
    week_off = Server.pace.set_week(day("2027-03-08"), Edit.of(none, some(0)))
    expect ann.send(week_off) fails e and e.kind is :forbidden
    expect ann.send(Server.pace.set_usual(Edit.of(none, some(500)))) fails e
      and e.kind is :forbidden
  })
}

test "a week off delays what comes after it, until it's a usual week again" with test_tabs {
  play(() => {
    tess = transcriber()
    _ = three_teachers(tess)
    set_pace(tess, 25)
    tab = tess.open_tab("/pace")
    tab.click("Week of Mar 8, 2027: 25 pages")
    tab.type("Pages that week", "0")
    tab.click("Save this week")
    expect tab.texts(css(".planned-week strong"))[..3] == ["25 pages", "Week off", "25 pages"]
    expect line_of(tess) == ["03-01: Biology 1", "03-15: Biology 2", "03-22: Biology 3"]

    expect tess.open_tab("/").texts(css("#pace dd"))
      == ["25 pages a week", "Off in the week of Mar 8"]

    tab.click("Week of Mar 8, 2027: Week off")
    tab.type("Pages that week", "")
    tab.click("Save this week")
    expect line_of(tess) == ["03-01: Biology 1", "03-08: Biology 2", "03-15: Biology 3"]
  })
}

test "a teacher sees two weeks off, and how far away each week then is" with test_tabs {
  play(() => {
    Cast { tess, bo, .. } = Cast()
    for monday in ["2027-03-08", "2027-03-15"] {
      _ = tess.send(Server.pace.set_week(day(monday), Edit.of(none, some(0))))
    }

    expect line_of(bo)
      == ["03-01: Biology (3rd) 1, 2", "03-22: Biology (3rd) 3, 4", "03-29: Algebra 1"]
    tab = bo.open_tab("/")
    expect tab.texts(css(".week p")) == ["This week", "In 3 weeks", "In 4 weeks"]
    expect tab.texts(css("#pace dd")) == ["50 pages a week", "Off in the weeks of Mar 8 and Mar 15"]
    expect tab.texts(css("#clear dd")) == ["Week of Mar 29, 2027"]
  })
}

test "a week can't be planned if it's over, is too far off or isn't named by its Monday" {
  play(() => {
    tess = transcriber()
    for text in ["2027-02-22", "2027-03-02", "2027-09-13", "9999-12-27"] {
      expect tess.send(Server.pace.set_week(day(text), Edit.of(none, some(0)))) fails e
        and e.kind is :invalid
    }

    _ = tess.send(Server.pace.set_week(day("2027-09-06"), Edit.of(none, some(0))))
  })
}
