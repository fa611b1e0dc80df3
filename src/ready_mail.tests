import calls { Edit }
import server/scenarios { checkpoint, last_as_reply, set_peer, wait }
import ./books { BookDetails }
import ./copies
import ./main { play }
import ./people
import ./state { Book, Chapter }
import ./work
import ./scenes/desk { begin, complete }
import ./scenes/listing { list_book }
import ./scenes/mailbox { mail_counts, news_for }
import ./scenes/starts { Cast, three_teachers }
import ./scenes/teachers { ask_for, give_up, reservation }
import ./scenes/users { joined, set_left, transcriber }

test "each teacher who wants a chapter is told when it's finished, and no one else" with scenarios {
  play(() => {
    tess = transcriber()
    (_, _, _, biology) = three_teachers(tess)
    since = checkpoint()
    complete(tess, biology.chapter(1))
    expect mail_counts(since) == [1, 0, 1]
    expect last_as_reply(since.outgoing_calls("MAIL cy@example.com")).body.lines() == [
      "Biology, chapter 1 (Biology 1) is finished.",
      "",
      "Your chapters: https://app.example/mine",
    ]
  })
}

test "the mail says which edition is finished" with scenarios {
  play(() => {
    (tess, ann) = (transcriber(), joined("Ann"))
    editions =
      ["3rd", "4th"].map(it => list_book(tess, "Biology", [24], edition: it, titles: ["Cells"]))
    for book in editions { ask_for(ann, book) }
    since = checkpoint()
    complete(tess, editions[1].chapter(1))
    expect mail_counts(since) == [1, 0, 0]
    expect last_as_reply(since.outgoing_calls("MAIL ann@example.com")).body.lines()[0]
      == "Biology (4th), chapter 1 (Cells) is finished."
  })
}

test "a teacher who has withdrawn or been disabled isn't told" with scenarios {
  play(() => {
    tess = transcriber()
    (ann, _, _, biology) = three_teachers(tess)
    begin(tess, biology.chapter(1))
    give_up(ann, 1)
    cy = tess.send(Server.people.list()).first_where(it => it.name == "Cy") else panic("not listed")
    tess.send(Server.people.set_disabled(cy.id, true))
    since = checkpoint()
    tess.send(Server.work.finish(biology.chapter(1)))
    expect mail_counts(since) == [0, 0, 0]
  })
}

const cells_ready: Text = "Biology (3rd), chapter 2 (Cells) is finished."
const cells_not_ready: Text = "Biology (3rd), chapter 2 (Cells) isn't ready after all. You'll get another email when it's finished."

test "each teacher is told of a reopening, and again when it's finished" with scenarios {
  play(() => {
    (Cast { tess, biology, .. }, since) = (Cast(), checkpoint())
    complete(tess, biology.chapter(2))
    expect mail_counts(since) == [1, 0, 1]
    tess.send(Server.work.reopen(biology.chapter(2)))
    expect mail_counts(since) == [2, 0, 2]
    tess.send(Server.work.finish(biology.chapter(2)))
    expect mail_counts(since) == [3, 0, 3]
    for (name, other) in [("ann", "Cy"), ("cy", "Ann")] {
      expect news_for(name, since) == [cells_ready, cells_not_ready, cells_ready]
      for sent in since.outgoing_calls("MAIL {name}@example.com") {
        expect not sent.contains(other) and not sent.contains("{other.lower_ascii()}@")
      }
    }
  })
}

test "finishing, reopening and correcting each have a subject of their own" with scenarios {
  play(() => {
    (Cast { tess, algebra, .. }, since) = (Cast(), checkpoint())
    complete(tess, algebra.chapter(1))
    wait(1m)
    tess.send(Server.work.reopen(algebra.chapter(1)))
    wait(1m)
    was = BookDetails { title: "Algebra", edition: "" }
    _ = tess.send(Server.books.update(algebra.id, Edit.of(was, BookDetails {
      ..was,
      edition: "2nd",
    })))

    wait(1m)
    expect since.outgoing_calls("MAIL bo@example.com").map(it => it.header("subject")) == [
      "A chapter that you reserved is ready",
      "A chapter that you reserved isn't ready after all",
      "Something that you reserved has been corrected",
    ]
    expect news_for("bo", since)[2] == "Algebra is now listed as Algebra (2nd)."
  })
}

test "nobody is told of a reopening that's refused, and a leaver isn't told of any" with scenarios {
  play(() => {
    Cast { tess, cy, biology, .. } = Cast()
    complete(tess, biology.chapter(2))
    wait(1m)
    (since, ticket) = (checkpoint(), reservation(cy, 2).withdrawal.ticket)
    tess.send(Server.copies.mark_sent(ticket))
    for id in biology.chapter_ids[..2] {
      expect tess.send(Server.work.reopen(id)) fails e and e.kind is :invalid
    }

    expect mail_counts(since) == [0, 0, 0]

    tess.send(Server.copies.mark_unsent(ticket))
    set_left(tess, "Ann", true)
    tess.send(Server.work.reopen(biology.chapter(2)))
    set_left(tess, "Ann", false)
    expect mail_counts(since) == [0, 0, 1]
  })
}

test "after an outage, a teacher is only told what's still true" with scenarios {
  is_finished = each(true, false)
  play(() => {
    (Cast { tess, biology, .. }, since) = (Cast(), checkpoint())
    set_peer("smtp", :down)
    complete(tess, biology.chapter(2))
    tess.send(Server.work.reopen(biology.chapter(2)))
    if is_finished { tess.send(Server.work.finish(biology.chapter(2))) }
    wait(1s)
    set_peer("smtp", :ok)
    wait(1h)
    expected: List<Text> = if is_finished { [cells_ready, cells_ready] } else { [cells_not_ready] }
    expect news_for("cy", since) == expected
  })
}

test "news of a reopening waits until the relay has taken the mail that it corrects"
    with scenarios {
  play(() => {
    (Cast { tess, biology, .. }, since) = (Cast(), checkpoint())
    set_peer("smtp", :slow(20s))
    complete(tess, biology.chapter(2))
    wait(1s)
    set_peer("smtp", :ok)
    tess.send(Server.work.reopen(biology.chapter(2)))
    wait(10s)
    expect not news_for("cy", since).has(cells_not_ready)
    wait(1m)
    expect news_for("cy", since) == [cells_ready, cells_not_ready]
  })
}

test "a mail that was held up is dropped if it's no longer true" {
  var db = State {}
  cells = Chapter { book_id: "biology", number: 1, title: "Cells", pages: 20 }
  db.books.put("biology", Book { title: "Biology", edition: "" })
  db.chapters.put("cells", Chapter { ..cells, stage: :finished(Moment.epoch()) })
  db.requests.put(1, state.request_by("ann"))
  expect name_if_still_true(db, Notice { chapter_id: "cells", teacher_id: "ann" })?.title == "Cells"
  expect name_if_still_true(db, Notice { chapter_id: "cells", teacher_id: "bo" }) is none
  reopened = Notice { chapter_id: "cells", teacher_id: "ann", is_ready: false }
  expect name_if_still_true(db, reopened) is none
  db.chapters.put("cells", cells)
  expect name_if_still_true(db, reopened)?.title == "Cells"
  expect name_if_still_true(db, Notice { chapter_id: "cells", teacher_id: "ann" }) is none
}

// An earlier release only queued mail for a chapter that was ready.
expect json.decode<Notice>(`{"chapter_id": "cells", "teacher_id": "ann"}`).is_ready
