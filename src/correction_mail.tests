import calls { Edit }
import tasks
import server/scenarios { checkpoint, kill, last_as_reply, move_clock, set_peer, start, wait }
import ./books { BookDetails }
import ./chapters { ChapterDetails }
import ./copies
import ./main { play }
import ./state { Title }
import ./scenes/desk { complete }
import ./scenes/mailbox { bodies_for, correction_closing, mail_counts, news_for }
import ./scenes/starts { Cast }
import ./scenes/teachers { reservation }
import ./scenes/the_line { line_of }
import ./scenes/users { set_left }

with scenarios

const third_edition = BookDetails { title: "Biology", edition: "3rd" }
const cells = ChapterDetails { number: 2, title: "Cells", pages: 25 }
const fourth_edition = BookDetails { ..third_edition, edition: "4th" }

fn Cast.correct_book(self, details: BookDetails) {
  saved = @tess.send(Server.books.one(@biology.id)).book.details
  _ = @tess.send(Server.books.update(@biology.id, Edit.of(saved, details)))
}

fn Cast.correct_chapter(self, id: Text, details: ChapterDetails) {
  rows = @tess.send(Server.books.one(@biology.id)).chapters.filter(it => it.chapter.id == id)
  _ = @tess.send(Server.chapters.update(id, Edit.of(rows[0].chapter.details, details)))
}

fn Cast.correct_cells(self, details: ChapterDetails) {
  @correct_chapter(@biology.chapter(2), details)
}

test "each teacher gets one mail for a new edition, and one for a new title, but none for pages" {
  play(() => {
    (cast, since) = (Cast(), checkpoint())
    unmoved: List<Text> = [
      "03-01: Biology (4th) 1, 2",
      "03-08: Biology (4th) 3, 4",
      "03-15: Algebra 1",
    ]
    cast.correct_book(fourth_edition)
    expect mail_counts(since) == [1, 0, 1] and line_of(cast.bo) == unmoved
    cast.correct_cells(ChapterDetails { ..cells, title: "The Cell" })
    expect mail_counts(since) == [2, 0, 2] and line_of(cast.bo) == unmoved
    cast.correct_cells(ChapterDetails { ..cells, title: "The Cell", pages: 30 })
    expect mail_counts(since) == [2, 0, 2]
    expect line_of(cast.bo) == [
      "03-01: Biology (4th) 1",
      "03-08: Biology (4th) 2, 3",
      "03-15: Biology (4th) 4, Algebra 1",
    ]

    expect news_for("ann", since) == [
      "Biology (3rd) is now listed as Biology (4th).",
      "Biology (4th), chapter 2 (Cells) is now listed as Biology (4th), chapter 2 (The Cell).",
    ]

    // So neither mail can say anything about the other teacher.
    bodies =
      ["ann", "cy"].map(name => since.outgoing_calls("MAIL {name}@example.com").map(it => it.body))
    expect bodies[0] == bodies[1]
    expect last_as_reply(since.outgoing_calls("MAIL cy@example.com")).body.lines()[1..] == [
      "",
      "Please check that it's still what your student needs.",
      "",
      "Your chapters: https://app.example/mine",
    ]
  })
}

test "a chapter's new number and a book's new title are mailed too" {
  play(() => {
    (cast, since) = (Cast(), checkpoint())
    cast.correct_cells(ChapterDetails { ..cells, number: 7 })
    wait(1m)
    cast.correct_book(BookDetails { title: "Botany", edition: "3rd" })
    expect mail_counts(since) == [2, 0, 2]
    expect news_for("cy", since) == [
      "Biology (3rd), chapter 2 (Cells) is now listed as Biology (3rd), chapter 7 (Cells).",
      "Biology (3rd) is now listed as Botany (3rd).",
    ]
  })
}

test "a save that changes nothing, or is refused, mails nobody" {
  play(() => {
    (cast, since) = (Cast(), checkpoint())
    cast.correct_book(third_edition)
    cast.correct_cells(cells)
    expect cast.correct_book(BookDetails { title: "Algebra", edition: "" }) fails e
      and e.kind is :invalid
    expect cast.correct_cells(ChapterDetails { ..cells, number: 1 }) fails e and e.kind is :invalid
    stale =
      Edit.of(ChapterDetails { ..cells, title: "Sells" }, ChapterDetails { ..cells, title: "Cell" })
    expect cast.tess.send(Server.chapters.update(cast.biology.chapter(2), stale)) fails e
      and e.code == "changed_elsewhere"
    expect mail_counts(since) == [0, 0, 0]
  })
}

test "a teacher is told of a correction until their copy is sent" {
  play(() => {
    cast = Cast()
    complete(cast.tess, cast.biology.chapter(2))
    wait(1m)
    since = checkpoint()
    cast.tess.send(Server.copies.mark_sent(reservation(cast.ann, 2).withdrawal.ticket))
    cast.correct_cells(ChapterDetails { ..cells, title: "The Cell" })
    expect mail_counts(since) == [0, 0, 1]

    // Ann is still waiting for the book's other chapters.
    cast.tess.send(Server.copies.mark_sent(reservation(cast.cy, 2).withdrawal.ticket))
    cast.correct_book(fourth_edition)
    expect mail_counts(since) == [1, 0, 1]
  })
}

test "mail outlasts an outage and a crash, but not for a teacher who was or is now disabled" {
  was_disabled = each(true, false)
  play(() => {
    (cast, since) = (Cast(), checkpoint())
    set_peer("smtp", :down)
    set_left(cast.tess, "Ann", was_disabled)
    cast.correct_book(fourth_edition)
    cast.correct_cells(ChapterDetails { ..cells, title: "The Cell" })
    set_left(cast.tess, "Ann", not was_disabled)
    wait(1s)
    kill()
    start([])
    set_peer("smtp", :ok)
    wait(1h)
    expect mail_counts(since) == [0, 0, 2]
  })
}

// ## What it says

test "a correction that also changes the page count says so, and not that nothing has moved" {
  play(() => {
    (cast, since) = (Cast(), checkpoint())
    cast.correct_cells(ChapterDetails { ..cells, title: "The Cell", pages: 125 })
    expect line_of(cast.tess) == [
      "03-01: Biology (3rd) 1",
      "03-15: Biology (3rd) 2",
      "03-22: Biology (3rd) 3, 4",
      "03-29: Algebra 1",
    ]
    expected = """
      Biology (3rd), chapter 2 (Cells) is now listed as Biology (3rd), chapter 2 (The Cell).

      Its page count has changed from 25 to 125, so please check your weeks.

      {correction_closing}
      """
    expect bodies_for("ann", since) == [expected] and bodies_for("cy", since) == [expected]
  })
}

// What one save changes about chapter 2.
data Save { is_renumbered: Bool, is_retitled: Bool, pages: state.Pages? }

// Mail is down meanwhile, so each has to tell of its own save, and not of how things stand now.
test "each mail says what its save changed, and nothing else" (saves: [Save; 5]) {
  play(() => {
    (cast, since) = (Cast(), checkpoint())
    set_peer("smtp", :down, optional: true)
    var was = cells, expected = List<Text>()
    for count, Save { is_renumbered, is_retitled, pages } in saves {
      now = ChapterDetails {
        number: if is_renumbered { 10 + count } else { was.number },
        title: if is_retitled { "Title {count}" } else { was.title },
        pages: pages else was.pages,
      }

      cast.correct_cells(now)
      names = [was, now].map(it => "Biology (3rd), chapter {it.number} ({it.title})")
      about_pages: Text = if now.pages == was.pages {
        ""
      } else {
        "Its page count has changed from {was.pages} to {now.pages}, so please check your weeks.\n\n"
      }

      if is_renumbered or is_retitled {
        expected.push(
          "{names[0]} is now listed as {names[1]}.\n\n{about_pages}{correction_closing}"
        )
      }

      was = now
    }

    cast.correct_book(fourth_edition)
    expected.push("Biology (3rd) is now listed as Biology (4th).\n\n{correction_closing}")
    set_peer("smtp", :ok)
    expect bodies_for("ann", since) == expected and bodies_for("cy", since) == expected
  })
}

// ## The order

const fifth_edition = BookDetails { ..third_edition, edition: "5th" }

const there_and_back: List<Text> = [
  "Biology (3rd) is now listed as Biology (5th).",
  "Biology (5th), chapter 2 (Cells) is now listed as Biology (5th), chapter 2 (The Cell).",
  "Biology (5th) is now listed as Biology (3rd).",
]

test "corrections that were held up arrive in the order that they were made" {
  meanwhile = each("nothing", "mail returns", "a restart")
  play(() => {
    (cast, since) = (Cast(), checkpoint())
    set_peer("smtp", :down)
    cast.correct_book(fifth_edition)
    wait(5m)
    if meanwhile == "mail returns" { set_peer("smtp", :ok) }
    cast.correct_cells(ChapterDetails { ..cells, title: "The Cell" })
    cast.correct_book(third_edition)
    if meanwhile == "a restart" {
      kill()
      start([])
    }

    wait(1m)
    set_peer("smtp", :ok)
    wait(10m)
    expect news_for("ann", since) == there_and_back and news_for("cy", since) == there_and_back
    expect news_for("bo", since) == []
  })
}

test "a correction that's refused for good doesn't hold up the next" {
  play(() => {
    cast = Cast()
    set_peer("smtp", :status(550))
    cast.correct_book(fifth_edition)
    wait(1m)
    set_peer("smtp", :ok)
    since = checkpoint()
    cast.correct_book(BookDetails { ..third_edition, edition: "6th" })
    expect mail_counts(since) == [1, 0, 1]
    wait(1h)
    for name in ["ann", "cy"] {
      expect news_for(name, since) == ["Biology (5th) is now listed as Biology (6th)."]
    }
  })
}

test "corrections that race each other, and the sending of an earlier one, all arrive in order" {
  play(() => {
    (cast, since) = (Cast(), checkpoint())
    simulate(only: [], () => {
      cast.correct_book(fourth_edition)
      _ = tasks.all(
        () => cast.correct_book(fifth_edition),
        () => cast.correct_cells(ChapterDetails { ..cells, title: "The Cell" }),
      )
      wait(1m)

      // The chapter's mail names the edition that it had then, which shows who won.
      first: Text = "Biology (3rd) is now listed as Biology (4th)."
      book: Text = "Biology (4th) is now listed as Biology (5th)."
      chapter = there_and_back[1]
      orders = [[first, book, chapter], [first, chapter.replace("5th", "4th"), book]]
      expect orders.any(it => news_for("ann", since) == it and news_for("cy", since) == it)
    })
  })
}

type Relay = working | down | deferring | refusing | slow | cut_off
type Minutes = Int where 0 <= it <= 9
type Step = book | chapter_1 | chapter_2 | relay(Relay) | pass(Minutes) | restart | clock_back

table response_of(relay: Relay) -> scenarios.PeerResponse {
  :working   => :ok
  :down      => :down
  :deferring => :status(451)
  :refusing  => :status(550)
  :slow      => :slow(20s)
  :cut_off   => :drop
}

// The number of each correction that a teacher has been sent, from a new name such as "#3#". A mail
// that was sent again at once counts once, since the server may not have heard that it went.
fn numbers_sent(name: Str, since: scenarios.Checkpoint) -> List<Int> {
  var numbers = List<Int>()
  for news in news_for(name, since) {
    new_name = news.cut_text("is now listed as").1 else panic("it's a correction")
    number = new_name.split('#').list().filter_map(it => it.to_int()).max() else panic("it has one")
    if numbers.last() != number { numbers.push(number) }
  }

  numbers
}

test "whatever the relay and the server do, each teacher gets her corrections in order" (
  steps: [Step; 12],
) {
  set_time_limit(5m)
  play(() => {
    (cast, since) = (Cast(), checkpoint())
    var for_ann = List<Int>(), for_cy = List<Int>(), is_refusing = false, first_owed = 0
    for number, step in steps[..] + [Step.relay(:working), Step.book] {
      match step {
        :book => cast.correct_book(BookDetails { ..third_edition, edition: "#{number}#" })
        :chapter_1 => cast.correct_chapter(cast.biology.chapter(1), ChapterDetails {
          number: 1,
          title: "#{number}#",
          pages: 25,
        })
        :chapter_2 => cast.correct_cells(ChapterDetails { ..cells, title: "#{number}#" })
        :relay(relay) => {
          set_peer("smtp", response_of(relay), optional: true)
          if is_refusing { first_owed = number }
          is_refusing = relay is :refusing
        }
        :pass(minutes) => wait(1m * minutes)
        :restart => {
          kill()
          start([])
        }
        :clock_back => move_clock(-20m)
      }

      if step is :book | :chapter_1 | :chapter_2 { for_ann.push(number) }
      if step is :book | :chapter_2 { for_cy.push(number) }
    }

    // Only those that were made before the relay stopped refusing may be missing.
    wait(1h)
    for (name, made) in [("ann", for_ann), ("cy", for_cy)] {
      sent = numbers_sent(name, since)
      expect sent == made.filter(number => number >= first_owed or sent.has(number))
    }

    expect news_for("bo", since) == []
  })
}

test "a correction that has failed for three days is given up, and the next is still sent" {
  fault = each(scenarios.PeerResponse.down, :stall)
  play(() => {
    (cast, since) = (Cast(), checkpoint())
    set_peer("smtp", fault)
    cast.correct_book(fourth_edition)
    wait(5m)
    cast.correct_book(fifth_edition)
    wait(78h)
    later = checkpoint()
    set_peer("smtp", :ok)
    wait(1h)
    expect news_for("ann", later) == ["Biology (4th) is now listed as Biology (5th)."]
    expect since.was_logged("gave up on")
  })
}
