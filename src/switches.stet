// Switching a teacher's chapters to another book, such as a new edition. Each request is withdrawn
// and a new one is made, since seniority is only earned for the chapter that was asked for.
import calls
import server/backend { Now, ServerZone, Tx, User }
import ../share/titles
import ./access
import ./needs { NeedDetails }
import ./plans { PlannedChapter, Proposal }
import ./schedule
import ./state { Request, State, Ticket }

// A ticked request, and the chapter that's to be asked for instead.
data Swap { ticket: Ticket, request: Request, old_title: Text, chapter_id: Text }

// What saving would give. It's refused if saving would be.
export query preview(
  user: User,
  db: State,
  now: Now,
  zone: ServerZone,
  tickets: List<Ticket>,
  book_id: Text,
) -> List<PlannedChapter> {
  swaps = match_up(db, user, access.own_requests(db, user), tickets, book_id)
  proposals = as_switched(db.last_ticket, user, swaps)
  rows = plans.outlook(db, proposals, schedule.today(now, zone), withdrawn: tickets)
  List.filled_by(rows.size, at => PlannedChapter { ..rows[at], old_title: swaps[at].old_title })
}

fn as_switched(last_ticket: Ticket, user: User, swaps: [Swap]) -> List<Proposal> {
  var proposals = List<Proposal>()
  for turn, Swap { request, chapter_id, .. } in swaps {
    need = NeedDetails(request, access.known_need(user, request))
    proposals.push(Proposal { ticket: last_ticket + 1 + turn, chapter_id, need })
  }

  proposals
}

export mutation save(
  user: User,
  edit db: State,
  edit tx: Tx,
  tickets: List<Ticket>,
  book_id: Text,
) {
  swaps = match_up(db, user, access.own_requests(db, user), tickets, book_id)
  for Swap { ticket, request, chapter_id, .. } in swaps {
    db.requests.remove(ticket)
    db.last_ticket += 1
    db.requests.insert(db.last_ticket, Request { ..request, chapter_id, made_at: tx.now })
  }
}

// Finds the other book's chapter for each ticked one of a teacher's `own` requests, in the book's
// order, or else refuses them all.
fn match_up(
  db: State,
  user: User,
  own: [(Ticket, Request)],
  tickets: [Ticket],
  book_id: Text,
) -> List<Swap> {
  access.check_may_reserve(user)
  if tickets.is_empty() { fail calls.invalid("Tick the chapters to switch.") }
  chosen = plans.ticked_among(db, own, tickets)
  book = access.book(db, book_id)
  title = titles.with_edition(book.title, book.edition)
  reserved = Set.of(own.map(((_, request)) => request.chapter_id))
  var swaps = List<Swap>()
  for (ticket, request, chapter) in chosen {
    number = chapter.number
    if chapter.book_id != chosen[0].2.book_id { fail calls.invalid("Switch one book at a time.") }
    if chapter.stage is :finished(_) {
      fail calls.invalid("Chapter {number} is finished, so it can't be switched.")
    }

    (chapter_id, _) = db.chapters.find(it => it.number, (book_id, number))
      else fail calls.invalid("{title} has no chapter {number}.", field: "book_id")
    if reserved.has(chapter_id) {
      fail calls.invalid("You've already reserved chapter {number} of {title}.", field: "book_id")
    }

    swaps.push(Swap { ticket, request, old_title: chapter.title, chapter_id })
  }

  swaps
}
