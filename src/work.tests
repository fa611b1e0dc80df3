import tasks
import test_tabs { css }
import server/scenarios { move_clock, wait }
import ./books
import ./chapters { ChapterDetails }
import ./line
import ./main { play }
import ./reservations
import ./scenes/desk { begin, complete, seen_setback, seen_turn, set_pace }
import ./scenes/listing { open_book }
import ./scenes/starts { three_teachers }
import ./scenes/teachers { ask_for, give_up, reservation }
import ./scenes/the_line { line_of }
import ./scenes/users { signed_in, transcriber }

with scenarios

test "the transcriber starts a chapter, notes her progress and finishes it" with test_tabs {
  play(() => {
    tess = transcriber()
    (ann, _, _, _) = three_teachers(tess)
    tab = tess.open_tab("/")
    tab.click("Start Biology, chapter 1")
    tab.type("Pages done of Biology, chapter 1", "24")
    tab.click("Save progress on Biology, chapter 1")
    expect tab.is_visible("Enter fewer than 24 pages, or mark the chapter finished.")
    tab.type("Pages done of Biology, chapter 1", "10")
    tab.click("Save progress on Biology, chapter 1")
    expect tab.texts(css("#in-line dd")) == ["3 chapters", "63 pages to go"]
    watching = ann.open_tab("/")
    expect watching.is_visible("10 of 24 pages done")
    expect watching.count(css(`progress[value="10"][max="24"]`)) == 1
    expect ann.open_tab("/mine").texts(css("td.standing")) == ["In progress"]

    tab.click("Finish Biology, chapter 1")
    tab.click("Mark finished")
    expect tab.is_visible("You've finished Biology, chapter 1.")
    expect tab.texts(css(".place h3")) == ["Chapter 2: Biology 2", "Chapter 3: Biology 3"]
    watching.visit("/mine")
    expect watching.texts(css("td.standing")) == ["Finished"]
    expect watching.texts(css(".stats dd")) == ["0 chapters"]
  })
}

test "once she has finished a chapter, one press starts the next" with test_tabs {
  play(() => {
    tess = transcriber()
    _ = three_teachers(tess)
    tab = tess.open_tab("/")
    tab.click("Start Biology, chapter 1")
    tab.click("Finish Biology, chapter 1")
    tab.click("Mark finished")
    wait(1s)
    tab.click("Start Biology, chapter 2")
    expect tab.is_visible("Finish Biology, chapter 2")
  })
}

test "pages that she has typed stay when their chapter moves to another week" with test_tabs {
  play(() => {
    tess = transcriber()
    (_, _, _, biology) = three_teachers(tess)
    set_pace(tess, 20)
    for id in biology.chapter_ids[..2] { begin(tess, id) }
    tab = tess.open_tab("/")
    field = "Pages done of Biology, chapter 2"
    tab.type(field, "3")
    tab.type("Pages done of Biology, chapter 1", "10")
    tab.press("enter")
    expect tab.is_visible("10 of 24 pages done") and tab.value(field) == "3"
  })
}

test "a started chapter keeps its place, even if every teacher withdraws" {
  play(() => {
    tess = transcriber()
    (ann, _, cy, biology) = three_teachers(tess)
    begin(tess, biology.chapter(1))
    expect reservation(ann, 1).withdrawal.effect is :work_goes_on
    give_up(ann, 1)
    expect line_of(ann) == ["Biology 1, 2, 3"]
    give_up(cy, 1)
    expect line_of(ann) == ["Biology 1, 2, 3"]
  })
}

test "chapters in progress stay in the order that they were started, even if the clock is set back" {
  step_back = each(0s, 30s, 1h)  // The store's clock stands still through a short one.
  play(() => {
    tess = transcriber()
    (_, _, _, biology) = three_teachers(tess)
    complete(tess, biology.chapter(1))
    begin(tess, biology.chapter(3))
    move_clock(-step_back)
    begin(tess, biology.chapter(2))
    expect line_of(tess) == ["Biology 3, 2"]
    move_clock(-step_back)
    tess.send(Server.work.reopen(biology.chapter(1)))
    expect line_of(tess) == ["Biology 3, 2, 1"]
    _ = tess.send(Server.work.set_progress(biology.chapter(2), Edit.of(0, 5)))
    expect line_of(tess) == ["Biology 3, 2, 1"]
  })
}

test "she's asked before she passes other chapters, and can put one back" with test_tabs {
  play(() => {
    tess = transcriber()
    _ = three_teachers(tess)
    tab = tess.open_tab("/")
    tab.click("Start Biology, chapter 3")
    expect tab.has_text(css("dialog"), "It would pass 2 chapters")
    tab.click("Start it anyway")
    expect line_of(tess) == ["Biology 3, 1, 2"]
    tab.click("Put back Biology, chapter 3")
    tab.click("Put it back")
    expect line_of(tess) == ["Biology 1, 2, 3"]
  })
}

test "putting a chapter back doesn't clear pages that were saved after she pressed" with test_tabs {
  play(() => {
    tess = transcriber()
    (_, _, _, biology) = three_teachers(tess)
    begin(tess, biology.chapter(1))
    tab = tess.open_tab("/")
    tab.click("Put back Biology, chapter 1")
    _ = signed_in("admin").send(Server.work.set_progress(biology.chapter(1), Edit.of(0, 20)))
    wait(5s)
    tab.click("Put it back")
    expect tess.send(Server.line.whole()).places[0].pages_done == 20
    expect tab.has_text(css("body"), "changed since")
    tab.click("Put back Biology, chapter 1")
    expect tab.has_text(
      css("dialog"),
      "its requests give it. This clears the 20 pages marked done.",
    )
  })
}

test "she's told that a chapter nobody wants leaves the line if it's put back" with test_tabs {
  play(() => {
    tess = transcriber()
    (ann, bo, _, biology) = three_teachers(tess)
    begin(tess, biology.chapter(2))
    give_up(bo, 2)
    tab = tess.open_tab("/")
    tab.click("Put back Biology, chapter 2")
    expect tab.has_text(css("dialog"), "it leaves the line")
    tab.click("Put it back")
    expect line_of(ann) == ["Biology 1, 3"]
  })
}

test "she's asked again if a chapter falls back while the question is open" with test_tabs {
  play(() => {
    tess = transcriber()
    (ann, bo, cy, biology) = three_teachers(tess)
    ask_for(cy, biology, [2])
    tab = tess.open_tab("/")
    tab.click("Start Biology, chapter 2")
    expect tab.has_text(css("dialog"), "It would pass 1 chapter ")
    give_up(bo, 2)
    wait(5s)
    tab.click("Start it anyway")
    expect tab.has_text(css("body"), "has moved in the line")
      and line_of(ann) == ["Biology 1, 3, 2"]
    tab.click("Start Biology, chapter 2")
    expect tab.has_text(css("dialog"), "It would pass 2 chapters")
  })
}

test "a chapter isn't started from a screen that hasn't seen it fall back or leave" {
  play(() => {
    tess = transcriber()
    (ann, bo, _, biology) = three_teachers(tess)
    (first, last) = (seen_turn(tess, biology.chapter(1)), seen_turn(tess, biology.chapter(3)))
    give_up(ann, 1)
    give_up(bo, 3)
    expect tess.send(Server.work.start(first)) fails e and e.message.contains("has moved")
    expect tess.send(Server.work.start(last)) fails e and e.message.contains("Nobody is waiting")
  })
}

test "if a start races a withdrawal, the one that's second is told" {
  play(() => {
    simulate(only: [], () => {
      tess = transcriber()
      (ann, _, _, biology) = three_teachers(tess)
      starting = Server.work.start(seen_turn(tess, biology.chapter(1)))
      withdrawing = Server.reservations.withdraw(Seen.of(reservation(ann, 1).withdrawal))
      replies = tasks.map_index(2, i => {
        if i == 0 { tess.post_call(starting) } else { ann.post_call(withdrawing) }
      })

      expect replies.count(reply => reply.status() == 200) == 1
      is_started = replies[0].status() == 200
      expect line_of(ann) == [if is_started { "Biology 1, 2, 3" } else { "Biology 2, 1, 3" }]
    })
  })
}

test "a finished chapter takes no more time, whoever asks for it later" with test_tabs {
  play(() => {
    tess = transcriber()
    (_, bo, _, biology) = three_teachers(tess)
    complete(tess, biology.chapter(1))
    ask_for(bo, biology, [1])
    expect line_of(bo) == ["Biology 2, 3"]
    expect open_book(bo, "Biology").texts(css("td.standing")) == ["Finished", "Place 1", "Place 2"]
  })
}

test "correcting a chapter leaves it finished, or in progress with its pages done" {
  play(() => {
    tess = transcriber()
    (_, _, _, biology) = three_teachers(tess)
    complete(tess, biology.chapter(1))
    begin(tess, biology.chapter(3))
    _ = tess.send(Server.work.set_progress(biology.chapter(3), Edit.of(0, 10)))
    for row in tess.send(Server.books.one(biology.id)).chapters {
      was = row.chapter.details
      change = Edit.of(was, ChapterDetails { ..was, title: "Corrected", pages: 40 })
      _ = tess.send(Server.chapters.update(row.chapter.id, change))
    }

    places = tess.send(Server.line.whole()).places
    expect places.map(it => (it.name.number, Int(it.pages_done), it.pages))
      == [(3, 10, 40), (2, 0, 40)]
  })
}

test "steps out of order are refused, and so is a page count below what's done" {
  play(() => {
    tess = transcriber()
    (_, _, _, biology) = three_teachers(tess)
    starting = Server.work.start(seen_turn(tess, biology.chapter(1)))
    expect tess.send(Server.work.finish(biology.chapter(1))) fails e
      and e.message.contains("hasn't been started")
    tess.send(starting)
    expect tess.send(starting) fails e and e.message.contains("already been started")

    _ = tess.send(Server.work.set_progress(biology.chapter(1), Edit.of(0, 10)))
    was = ChapterDetails { number: 1, title: "Biology 1", pages: 24 }
    shortening =
      Server.chapters.update(biology.chapter(1), Edit.of(was, ChapterDetails { ..was, pages: 10 }))
    expect tess.send(shortening) fails e and e.message.contains("already done 10")

    tess.send(Server.work.finish(biology.chapter(1)))
    expect tess.send(Server.work.put_back(seen_setback(biology.chapter(1)))) fails e
      and e.message.contains("been finished")
  })
}

test "a chapter in progress can't be removed, even if nobody wants it" {
  play(() => {
    tess = transcriber()
    (_, bo, _, biology) = three_teachers(tess)
    begin(tess, biology.chapter(2))
    give_up(bo, 2)
    row = copy tess.send(Server.books.one(biology.id)).chapters[1]
    expect not row.may_remove
    expect tess.send(Server.chapters.remove(Seen.of(row.chapter))) fails e
      and e.message == "Chapter 2 is in progress, so it can't be removed."
  })
}

test "a teacher can't mark any work" with test_tabs {
  play(() => {
    tess = transcriber()
    (ann, _, _, biology) = three_teachers(tess)
    begin(tess, biology.chapter(1))
    expect ann.open_tab("/").count(css("main button")) == 0
    for call in [
      Server.work.start(seen_turn(ann, biology.chapter(2))),
      Server.work.finish(biology.chapter(1)),
      Server.work.put_back(seen_setback(biology.chapter(1))),
    ] {
      expect ann.send(call) fails e and e.kind is :forbidden
    }

    expect ann.send(Server.work.set_progress(biology.chapter(1), Edit.of(0, 5))) fails e
      and e.kind is :forbidden
  })
}
