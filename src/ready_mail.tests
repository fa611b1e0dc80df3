import server/scenarios { Checkpoint, checkpoint, last_as_reply, wait }
import ./account { joined }
import ./books { transcriber }
import ./line { reserved_edition }
import ./main { play }
import ./reservations { give_up, three_teachers }
import ./state { Book, Chapter, Need, Request }
import ./work { begin, complete }
import ./people

fn mail_counts(since: Checkpoint) -> List<Int> {
  wait(1m)
  ["ann", "bo", "cy"].map(name => Int(since.outgoing_calls("MAIL {name}@example.com").size))
}

test "each teacher who wants a chapter is told when it's finished, and no one else" with scenarios {
  play(() => {
    tess = transcriber()
    (_, _, _, ids) = three_teachers(tess)
    since = checkpoint()
    complete(tess, ids[0])
    expect mail_counts(since) == [1, 0, 1]
    expect last_as_reply(since.outgoing_calls("MAIL cy@example.com")).body.lines() == [
      "Biology, chapter 1 (Biology 1) is finished.",
      "",
      "Your chapters: https://app.example/mine",
    ]
  })
}

test "the mail says which edition is finished" with scenarios {
  play(() => {
    (tess, ann) = (transcriber(), joined("Ann"))
    (_, id) = (reserved_edition(tess, ann, "3rd"), reserved_edition(tess, ann, "4th"))
    since = checkpoint()
    complete(tess, id)
    expect mail_counts(since) == [1, 0, 0]
    expect last_as_reply(since.outgoing_calls("MAIL ann@example.com")).body.lines()[0]
      == "Biology (4th), chapter 1 (Cells) is finished."
  })
}

test "a teacher who has withdrawn or been disabled isn't told" with scenarios {
  play(() => {
    tess = transcriber()
    (ann, _, _, ids) = three_teachers(tess)
    begin(tess, ids[0])
    give_up(ann, 1)
    cy = tess.send(Server.people.list()).first_where(it => it.name == "Cy") else panic("not listed")
    tess.send(Server.people.set_disabled(cy.id, true))
    since = checkpoint()
    tess.send(Server.work.finish(ids[0]))
    expect mail_counts(since) == [0, 0, 0]
  })
}

test "a mail that was held up is dropped if it's no longer true" {
  var db = State {}
  cells = Chapter { book_id: "biology", number: 1, title: "Cells", pages: 20 }
  db.books.put("biology", Book { title: "Biology", edition: "" })
  db.chapters.put("cells", Chapter { ..cells, stage: :finished(Moment.epoch()) })
  db.requests.put(1, state.request_by("ann"))
  expect name_if_still_true(db, Notice { chapter_id: "cells", teacher_id: "ann" })?.title == "Cells"
  expect name_if_still_true(db, Notice { chapter_id: "cells", teacher_id: "bo" }) is none
  db.chapters.put("cells", cells)
  expect name_if_still_true(db, Notice { chapter_id: "cells", teacher_id: "ann" }) is none
}
