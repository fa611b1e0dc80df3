// A teacher's requests for chapters.
import calls
import time { Date }
import server/backend { Now, ServerZone, Tx, User }
import ./access
import ./contenders { Ask }
import ./merging
import ./needs { NeedDetails, no_need }
import ./schedule { Schedule }
import ./state { Request, State, Ticket }

// Reserves chapters in the book's order. One that the teacher already has keeps its seniority.
export mutation reserve(
  user: User,
  edit db: State,
  edit tx: Tx,
  zone: ServerZone,
  book_id: Text,
  chapter_ids: List<Text>,
  need: NeedDetails,
) {
  // Every request that there was is untouched, and any other is for a chapter that was ticked.
  claim every ticket: Int {
    identical(db.requests.row(ticket), (old db).requests.row(ticket))
      or ((old db).requests.row(ticket) is none
        and db.requests.row(ticket) is some(added)
        and chapter_ids.has(added.chapter_id))
  }

  // Each ticked chapter that the teacher hadn't asked for gets a new request.
  claim if succeeds {
    every id in chapter_ids {
      access.has_asked(old db, user, id) or has_request_after(db, old db.last_ticket, id)
    }
  }

  access.check_may_reserve(user)
  wanted = in_book_order(db, book_id, chapter_ids)
  need.check(no_need, access.chapter(db, wanted[0]).number, schedule.today(tx.now, zone))
  add_requests(edit db, tx, wanted.filter(id => not access.has_asked(db, user, id)), need)
}

spec fn has_request_after(db: State, last_ticket: Ticket, chapter_id: Text) -> Bool {
  any ticket: Ticket {
    ticket > last_ticket and db.requests.row(ticket)?.chapter_id == chapter_id
  }
}

fn in_book_order(db: State, book_id: Text, chapter_ids: [Text]) -> List<Text> {
  claim if succeeds {
    every id: Text { result.has(id) == chapter_ids.has(id) }
  }

  if chapter_ids.is_empty() { fail calls.invalid("Tick the chapters that you need.") }
  wanted = Set.of(chapter_ids)
  found = access.chapters_of(db, book_id).map(((id, _)) => id).filter(id => wanted.has(id))
  listed = Set.of(found)
  if not chapter_ids.all(id => listed.has(id)) {
    fail calls.not_found("One of those chapters is no longer listed, so nothing was reserved.")
  }

  found
}

fn add_requests(edit db: State, tx: Tx, chapter_ids: [Text], need: NeedDetails) {
  // The chapters get the next tickets, in order.
  claim if succeeds {
    every i, id in chapter_ids {
      db.requests.row(old db.last_ticket + 1 + i)?.chapter_id == id
    }
  }

  for chapter_id in chapter_ids {
    // Each row is as it was, or else is a new request of this teacher's, with a new ticket.
    invariant db.last_ticket >= old db.last_ticket
    invariant every ticket: Int {
      identical(db.requests.row(ticket), (old db).requests.row(ticket))
        or ((old db).requests.row(ticket) is none
          and old db.last_ticket < ticket <= db.last_ticket
          and db.requests.row(ticket) is some(added)
          and added.teacher_id == tx.user_id
          and added.made_at == tx.now
          and db.chapters.row(added.chapter_id) is not none)
    }

    _ = access.chapter(db, chapter_id)  // This refuses a chapter that isn't listed.
    db.last_ticket += 1
    db.requests.insert(db.last_ticket, Request {
      chapter_id,
      teacher_id: tx.user_id,
      made_at: tx.now,
      need: need.private_to(tx.user_id),
      can_wait_until: need.can_wait_until,
    })
  }
}

// When some chapters would all be ready. The week is none if there's no estimate.
pub type Forecast = already_finished | ready_in(week: Date?)

// What a teacher could expect if they reserved these chapters now.
export query forecast(
  user: User,
  db: State,
  now: Now,
  zone: ServerZone,
  book_id: Text,
  chapter_ids: List<Text>,
) -> Forecast {
  unfinished = in_book_order(db, book_id, chapter_ids)
    .filter(id => db.chapters.get(id)?.stage is not some(:finished(_)))

  day = schedule.today(now, zone)
  added = unfinished.filter(id => not access.has_asked(db, user, id))
  asks = List.filled_by(added.size, i => Ask(db.last_ticket + 1 + i, added[i], none, day))
  line = merging.line_up(db, merging.standing(db, day) + asks, day).chapter_ids
  last = line.last_where(id => unfinished.has(id)) else return :already_finished
  :ready_in(Schedule(db, line, day).standings.get(last)?.ready_week)
}
