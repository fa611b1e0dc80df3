// Switching a teacher's chapters to another book, such as a new edition. Each request is withdrawn
// and a new one is made, since seniority is only earned for the chapter that was asked for.
import calls
import server/backend { Now, ServerZone, Tx, User }
import ../share/titles
import ./access
import ./needs { NeedDetails }
import ./previews { PreviewRow, Proposal }
import ./schedule
import ./state { Request, State, Ticket }
import ./ticks { Ticked }

// A ticked request, and the chapter that's to be asked for instead.
data Swap { ticket: Ticket, request: Request, old_title: Text, chapter_id: Text }

// What saving would give. It's refused if saving would be.
export query preview(
  user: User,
  db: State,
  now: Now,
  zone: ServerZone,
  tickets: List<Ticket>,
  book_id: Text,
) -> List<PreviewRow> {
  swaps = match_up(db, user, access.own_requests(db, user), tickets, book_id)
  proposals = as_switched(db.last_ticket, user, swaps)
  previews.rows(db, proposals, schedule.today(now, zone), withdrawn: tickets)
}

fn as_switched(last_ticket: Ticket, user: User, swaps: [Swap]) -> List<Proposal> {
  var proposals = List<Proposal>()
  for turn, Swap { request, old_title, chapter_id, .. } in swaps {
    need = NeedDetails(request, access.known_need(user, request))
    proposals.push(Proposal { ticket: last_ticket + 1 + turn, chapter_id, need, old_title })
  }

  proposals
}

export mutation save(
  user: User,
  edit db: State,
  edit tx: Tx,
  tickets: List<Ticket>,
  book_id: Text,
) {
  // Every ticked request was this teacher's, and has given way to a new one with the same dates and
  // note.
  claim if succeeds {
    every ticket in tickets {
      (old db).requests.row(ticket)?.teacher_id == user.id
        and db.requests.row(ticket) is none
        and any added: Ticket { replaces(old db, db, ticket, added, book_id) }
    }
  }

  // No other request changes, and no other is made.
  claim every other: Ticket {
    tickets.has(other)
      or identical(db.requests.row(other), (old db).requests.row(other))
      or any ticket in tickets { replaces(old db, db, ticket, other, book_id) }
  }

  claim identical(db, State { ..old db, requests: db.requests, last_ticket: db.last_ticket })
  claim if fails { identical(db, old db) }

  swaps = match_up(db, user, access.own_requests(db, user), tickets, book_id)
  replace_requests(edit db, swaps, tx.now)
}

fn Swap.new_request(self, now: Moment) -> Request {
  Request { ..@request, chapter_id: @chapter_id, made_at: now }
}

fn replace_requests(edit db: State, swaps: [Swap], now: Moment) {
  claim succeeds and db.last_ticket == old db.last_ticket + swaps.size
  claim are_made(swaps, old db, db, now)
  claim every swap in swaps { db.sent.row(swap.ticket) is none }
  claim identical(db, State { ..old db, requests: db.requests, last_ticket: db.last_ticket })

  // The proofs start from any rows at all, so they rest on these tests.
  if swaps.any(it => it.ticket > db.last_ticket) { panic("every ticket has been given out") }
  if swaps.any(it => db.sent.has(it.ticket)) { panic("only a finished chapter has a sent copy") }

  for done, swap in swaps {
    invariant db.last_ticket == old db.last_ticket + done
    invariant are_made(swaps[..done], old db, db, now)

    db.requests.remove(swap.ticket)
    db.last_ticket += 1
    db.requests.insert(db.last_ticket, swap.new_request(now))
  }
}

// Whether the old requests have gone, the new ones have the next tickets, and the rest are as they
// were.
spec fn are_made(swaps: [Swap], before: State, after: State, now: Moment) -> Bool {
  first = before.last_ticket + 1
  (every swap in swaps {
    swap.ticket < first and after.requests.row(swap.ticket) is none
  })
    and every ticket: Ticket {
      if first <= ticket < first + swaps.size {
        before.requests.row(ticket) is none
          and identical(after.requests.row(ticket), some(swaps[ticket - first].new_request(now)))
      } else {
        swaps.any(it => it.ticket == ticket)
          or identical(after.requests.row(ticket), before.requests.row(ticket))
      }
    }
}

// Whether `added` is a new request for the same number in that book, with all that the old one had.
spec fn replaces(
  before: State,
  after: State,
  ticket: Ticket,
  added: Ticket,
  book_id: Text,
) -> Bool {
  before.requests.row(added) is none
    and before.requests.row(ticket) is some(was)
    and after.requests.row(added) is some(request)
    and request.teacher_id == was.teacher_id
    and identical(request.need, was.need)
    and request.can_wait_until == was.can_wait_until
    and is_counterpart(before, was.chapter_id, request.chapter_id, book_id)
}

// Whether the old chapter is unfinished, and the new one has its number in that book.
spec fn is_counterpart(db: State, old_id: Text, new_id: Text, book_id: Text) -> Bool {
  db.chapters.row(old_id) is some(was)
    and was.stage is not :finished(_)
    and db.chapters.row(new_id) is some(chapter)
    and chapter.book_id == book_id
    and chapter.number == was.number
}

// Finds the other book's chapter for each ticked one of a teacher's `own` requests, in the book's
// order, or else refuses them all.
fn match_up(
  db: State,
  user: User,
  own: [(Ticket, Request)],
  tickets: [Ticket],
  book_id: Text,
) -> List<Swap> {
  claim if succeeds { not access.is_transcriber(user) }
  claim if succeeds {
    every ticket in tickets { result.any(it => it.ticket == ticket) }
  }

  claim if succeeds {
    every swap in result {
      tickets.has(swap.ticket)
        and (any entry in own { entry.0 == swap.ticket and identical(entry.1, swap.request) })
        and is_counterpart(db, swap.request.chapter_id, swap.chapter_id, book_id)
    }
  }

  access.check_may_reserve(user)
  chosen = ticks.among(db, own, tickets, :switch)
  book = access.book(db, book_id)
  title = titles.with_edition(book.title, book.edition)
  reserved = Set.of(own.map(((_, request)) => request.chapter_id))
  var swaps = List<Swap>()
  for ticked in chosen {
    ticked.check(chosen[0], :switch)
    Ticked { ticket, request, chapter } = ticked
    number = chapter.number
    (chapter_id, _) = db.chapters.find(it => it.number, (book_id, number))
      else fail calls.invalid("{title} has no chapter {number}.", field: "book_id")
    if reserved.has(chapter_id) {
      fail calls.invalid("You've already reserved chapter {number} of {title}.", field: "book_id")
    }

    swaps.push(Swap { ticket, request, old_title: chapter.title, chapter_id })
  }

  swaps
}
