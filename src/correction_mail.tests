import calls { Edit }
import server/scenarios { checkpoint, kill, last_as_reply, set_peer, start, wait }
import ./books { BookDetails }
import ./cast { Cast, third_edition }
import ./chapters { ChapterDetails }
import ./line { order }
import ./main { play }
import ./people { set_left }
import ./ready_mail { mail_counts, news_for }
import ./reservations { reservation }
import ./work { complete }
import ./copies

with scenarios

const cells = ChapterDetails { number: 2, title: "Cells", pages: 25 }
const fourth_edition = BookDetails { ..third_edition, edition: "4th" }

fn Cast.correct_book(self, details: BookDetails) {
  saved = @tess.send(Server.books.one(@biology_id)).book.details
  _ = @tess.send(Server.books.update(@biology_id, Edit.of(saved, details)))
}

fn Cast.correct_cells(self, details: ChapterDetails) {
  rows =
    @tess.send(Server.books.one(@biology_id)).chapters.filter(it => it.chapter.id == @biology[1])
  _ = @tess.send(Server.chapters.update(@biology[1], Edit.of(rows[0].chapter.details, details)))
}

test "each teacher gets one mail for a new edition, and one for a new title, but none for pages" {
  play(() => {
    (cast, since) = (Cast(), checkpoint())
    cast.correct_book(fourth_edition)
    expect mail_counts(since) == [1, 0, 1] and order(cast.bo) == [1, 2, 3, 4, 1]
    cast.correct_cells(ChapterDetails { ..cells, title: "The Cell" })
    expect mail_counts(since) == [2, 0, 2] and order(cast.bo) == [1, 2, 3, 4, 1]
    cast.correct_cells(ChapterDetails { ..cells, title: "The Cell", pages: 30 })
    expect mail_counts(since) == [2, 0, 2] and order(cast.bo) == [1, 2, 3, 4, 1]

    expect news_for("ann", since) == [
      "Biology (3rd) is now listed as Biology (4th).",
      "Biology (4th), chapter 2 (Cells) is now listed as Biology (4th), chapter 2 (The Cell).",
    ]

    // So neither mail can say anything about the other teacher.
    bodies =
      ["ann", "cy"].map(name => since.outgoing_calls("MAIL {name}@example.com").map(it => it.body))
    expect bodies[0] == bodies[1]
    expect last_as_reply(since.outgoing_calls("MAIL cy@example.com")).body.lines()[1..] == [
      "",
      "Nothing has moved in the line. Please check that it's still what your student needs.",
      "",
      "Your chapters: https://app.example/mine",
    ]
  })
}

test "a chapter's new number and a book's new title are mailed too" {
  play(() => {
    (cast, since) = (Cast(), checkpoint())
    cast.correct_cells(ChapterDetails { ..cells, number: 7 })
    wait(1m)
    cast.correct_book(BookDetails { title: "Botany", edition: "3rd" })
    expect mail_counts(since) == [2, 0, 2]
    expect news_for("cy", since) == [
      "Biology (3rd), chapter 2 (Cells) is now listed as Biology (3rd), chapter 7 (Cells).",
      "Biology (3rd) is now listed as Botany (3rd).",
    ]
  })
}

test "a save that changes nothing, or is refused, mails nobody" {
  play(() => {
    (cast, since) = (Cast(), checkpoint())
    cast.correct_book(third_edition)
    cast.correct_cells(cells)
    expect cast.correct_book(BookDetails { title: "Algebra", edition: "" }) fails e
      and e.kind is :invalid
    expect cast.correct_cells(ChapterDetails { ..cells, number: 1 }) fails e and e.kind is :invalid
    stale =
      Edit.of(ChapterDetails { ..cells, title: "Sells" }, ChapterDetails { ..cells, title: "Cell" })
    expect cast.tess.send(Server.chapters.update(cast.biology[1], stale)) fails e
      and e.code == "changed_elsewhere"
    expect mail_counts(since) == [0, 0, 0]
  })
}

test "a teacher is told of a correction until their copy is sent" {
  play(() => {
    cast = Cast()
    complete(cast.tess, cast.biology[1])
    wait(1m)
    since = checkpoint()
    cast.tess.send(Server.copies.mark_sent(reservation(cast.ann, 2).withdrawal.ticket))
    cast.correct_cells(ChapterDetails { ..cells, title: "The Cell" })
    expect mail_counts(since) == [0, 0, 1]

    // Ann is still waiting for the book's other chapters.
    cast.tess.send(Server.copies.mark_sent(reservation(cast.cy, 2).withdrawal.ticket))
    cast.correct_book(fourth_edition)
    expect mail_counts(since) == [1, 0, 1]
  })
}

test "mail outlasts an outage and a crash, but not for a teacher who was or is now disabled" {
  was_disabled = each(true, false)
  play(() => {
    (cast, since) = (Cast(), checkpoint())
    set_peer("smtp", :down)
    set_left(cast.tess, "Ann", was_disabled)
    cast.correct_book(fourth_edition)
    cast.correct_cells(ChapterDetails { ..cells, title: "The Cell" })
    set_left(cast.tess, "Ann", not was_disabled)
    wait(1s)
    kill()
    start([])
    set_peer("smtp", :ok)
    wait(1h)
    expect mail_counts(since) == [0, 0, 2]
  })
}

// ## The order

const fifth_edition = BookDetails { ..third_edition, edition: "5th" }

const there_and_back: List<Text> = [
  "Biology (3rd) is now listed as Biology (5th).",
  "Biology (5th), chapter 2 (Cells) is now listed as Biology (5th), chapter 2 (The Cell).",
  "Biology (5th) is now listed as Biology (3rd).",
]

test "corrections that were held up arrive in the order that they were made" {
  meanwhile = each("nothing", "mail returns", "a restart")
  play(() => {
    (cast, since) = (Cast(), checkpoint())
    set_peer("smtp", :down)
    cast.correct_book(fifth_edition)
    wait(5m)
    if meanwhile == "mail returns" { set_peer("smtp", :ok) }
    cast.correct_cells(ChapterDetails { ..cells, title: "The Cell" })
    cast.correct_book(third_edition)
    if meanwhile == "a restart" {
      kill()
      start([])
    }

    wait(1m)
    set_peer("smtp", :ok)
    wait(10m)
    expect news_for("ann", since) == there_and_back and news_for("cy", since) == there_and_back
    expect news_for("bo", since) == []
  })
}

test "a correction that's refused for good doesn't hold up the next" {
  play(() => {
    cast = Cast()
    set_peer("smtp", :status(550))
    cast.correct_book(fifth_edition)
    wait(1m)
    set_peer("smtp", :ok)
    since = checkpoint()
    cast.correct_book(BookDetails { ..third_edition, edition: "6th" })
    expect mail_counts(since) == [1, 0, 1]
    wait(1h)
    for name in ["ann", "cy"] {
      expect news_for(name, since) == ["Biology (5th) is now listed as Biology (6th)."]
    }
  })
}
