// The requests that a teacher has ticked under My chapters, to plan or to switch them.
import calls
import ./access
import ./state { Chapter, Request, State, Ticket }

pub data Ticked { ticket: Ticket, request: Request, chapter: Chapter }

// What they're ticked for, and how a refusal says so.
pub table Purpose | verb: Str | command: Str | participle: Str {
  plan            | "plan"    | "Plan"       | "planned"
  switch          | "switch"  | "Switch"     | "switched"
}

// The ticked ones among a teacher's `own` requests, in the book's order.
pub fn among(
  db: State,
  own: [(Ticket, Request)],
  tickets: [Ticket],
  purpose: Purpose,
) -> List<Ticked> {
  claim if succeeds {
    every ticket in tickets { result.any(it => it.ticket == ticket) }
  }

  claim if succeeds {
    every it in result {
      tickets.has(it.ticket)
        and (any entry in own { entry.0 == it.ticket and identical(entry.1, it.request) })
        and identical(db.chapters.row(it.request.chapter_id), some(it.chapter))
    }
  }

  if tickets.is_empty() { fail calls.invalid("Tick the chapters to {purpose.verb}.") }
  ticked = Set.of(tickets)
  chosen = own
    .filter(((ticket, _)) => ticked.has(ticket))
    .map(((ticket, request)) => Ticked {
      ticket,
      request,
      chapter: access.known_chapter(db, request.chapter_id),
    })
    .sorted_by(it => it.chapter.number)
  found = Set.of(chosen.map(it => it.ticket))
  if not tickets.all(ticket => found.has(ticket)) {
    fail calls.not_found(
      "One of those isn't among your requests. It may have been withdrawn, so tick them again."
    )
  }

  chosen
}

// Refuses a chapter that's finished, or isn't in the first one's book. `among` doesn't do this for
// them all, since the teacher is told of the lowest number that's at fault, whatever the fault is.
pub fn Ticked.check(self, first: Ticked, purpose: Purpose) {
  if @chapter.book_id != first.chapter.book_id {
    fail calls.invalid("{purpose.command} one book at a time.")
  }

  if @chapter.stage is :finished(_) {
    fail calls.invalid(
      "Chapter {@chapter.number} is finished, so it can't be {purpose.participle}."
    )
  }
}
