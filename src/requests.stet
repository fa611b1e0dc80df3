// A teacher's requests for chapters.
import calls
import time { Date }
import server/backend { Now, ServerZone, Tx, User }
import ./access
import ./needs { NeedDetails }
import ./plans { Plan, WeeksBetween }
import ./previews { PreviewRow, Proposal }
import ./schedule
import ./state { Note, Request, State, Ticket }

// Reserves chapters in the book's order. One that the teacher already has keeps its request as it
// is. The dates in `need` are the first chapter's.
export mutation reserve(
  user: User,
  edit db: State,
  edit tx: Tx,
  zone: ServerZone,
  book_id: Text,
  chapter_ids: List<Text>,
  need: NeedDetails,
  weeks_between: WeeksBetween = 0,
) {
  // Every request that there was is untouched, and any other is for a chapter that was ticked.
  claim every ticket: Int {
    identical(db.requests.row(ticket), (old db).requests.row(ticket))
      or ((old db).requests.row(ticket) is none
        and db.requests.row(ticket) is some(added)
        and chapter_ids.has(added.chapter_id))
  }

  // Each ticked chapter that the teacher hadn't asked for gets a new request.
  claim if succeeds {
    every id in chapter_ids {
      access.has_asked(old db, user, id) or has_request_after(db, old db.last_ticket, id)
    }
  }

  access.check_may_reserve(user)
  plan = Plan { needed_by: need.needed_by, can_wait_until: need.can_wait_until, weeks_between }
  ticked = in_book_order(db, book_id, chapter_ids)
  wanted = with_dates(db, ticked, plan, need.note, schedule.today(tx.now, zone))
  add_requests(edit db, tx, wanted.filter(it => not access.has_asked(db, user, it.chapter_id)))
}

spec fn has_request_after(db: State, last_ticket: Ticket, chapter_id: Text) -> Bool {
  any ticket: Ticket {
    ticket > last_ticket and db.requests.row(ticket)?.chapter_id == chapter_id
  }
}

fn in_book_order(db: State, book_id: Text, chapter_ids: [Text]) -> List<Text> {
  claim if succeeds {
    every id: Text { result.has(id) == chapter_ids.has(id) }
  }

  if chapter_ids.is_empty() { fail calls.invalid("Tick the chapters that you need.") }
  wanted = Set.of(chapter_ids)
  found = access.chapters_of(db, book_id).map(((id, _)) => id).filter(id => wanted.has(id))
  listed = Set.of(found)
  if not chapter_ids.all(id => listed.has(id)) {
    fail calls.not_found("One of those chapters is no longer listed, so nothing was reserved.")
  }

  found
}

data Wanted { chapter_id: Text, need: NeedDetails }

fn with_dates(db: State, chapter_ids: [Text], plan: Plan, note: Note, today: Date) -> List<Wanted> {
  claim if succeeds {
    result.size == chapter_ids.size and every i, it in result { it.chapter_id == chapter_ids[i] }
  }

  undated = NeedDetails { needed_by: none, note }
  var wanted = List<Wanted>()
  for turn, chapter_id in chapter_ids {
    number = access.chapter(db, chapter_id).number
    wanted.push(Wanted { chapter_id, need: plan.over(undated, turn, number, today) })
  }

  wanted
}

fn add_requests(edit db: State, tx: Tx, wanted: [Wanted]) {
  // The chapters get the next tickets, in order.
  claim if succeeds {
    every i, it in wanted {
      db.requests.row(old db.last_ticket + 1 + i)?.chapter_id == it.chapter_id
    }
  }

  for Wanted { chapter_id, need } in wanted {
    // Each row is as it was, or else is a new request of this teacher's, with a new ticket.
    invariant db.last_ticket >= old db.last_ticket
    invariant every ticket: Int {
      identical(db.requests.row(ticket), (old db).requests.row(ticket))
        or ((old db).requests.row(ticket) is none
          and old db.last_ticket < ticket <= db.last_ticket
          and db.requests.row(ticket) is some(added)
          and added.teacher_id == tx.user_id
          and added.made_at == tx.now
          and db.chapters.row(added.chapter_id) is not none)
    }

    _ = access.chapter(db, chapter_id)  // This refuses a chapter that isn't listed.
    db.last_ticket += 1
    db.requests.insert(db.last_ticket, Request {
      chapter_id,
      teacher_id: tx.user_id,
      made_at: tx.now,
      need: need.private_to(tx.user_id),
      can_wait_until: need.can_wait_until,
    })
  }
}

// When some chapters would all be ready. The week is none if there's no estimate.
pub type Forecast = already_finished | ready_in(week: Date?)

// What a teacher could expect if they reserved these chapters now.
export query forecast(
  user: User,
  db: State,
  now: Now,
  zone: ServerZone,
  book_id: Text,
  chapter_ids: List<Text>,
) -> Forecast {
  rows = preview(user, db, now, zone, book_id, chapter_ids, Plan {})
  last = rows.max_by(it => it.standing.position else 0) else panic("a chapter is ticked")
  if last.standing.status is :finished {
    :already_finished
  } else {
    :ready_in(last.standing.ready_week)
  }
}

// The same for each of the chapters, with a plan's dates. It's refused if reserving would be.
export query preview(
  user: User,
  db: State,
  now: Now,
  zone: ServerZone,
  book_id: Text,
  chapter_ids: List<Text>,
  plan: Plan,
) -> List<PreviewRow> {
  day = schedule.today(now, zone)
  wanted = with_dates(db, in_book_order(db, book_id, chapter_ids), plan, "", day)
  previews.rows(db, as_reserved(db.last_ticket, user, access.own_requests(db, user), wanted), day)
}

// A chapter that the teacher already has keeps its request, and the rest get the next tickets.
fn as_reserved(
  last_ticket: Ticket,
  user: User,
  own: [(Ticket, Request)],
  wanted: [Wanted],
) -> List<Proposal> {
  by_chapter = Map.of(own, entry => (entry.1.chapter_id, entry))
  var proposals = List<Proposal>(), next_ticket = last_ticket
  for Wanted { chapter_id, need } in wanted {
    if by_chapter.get(chapter_id) is some((ticket, request)) {
      proposals.push(Proposal {
        ticket,
        chapter_id,
        need: NeedDetails(request, access.known_need(user, request)),
      })
    } else {
      next_ticket += 1
      proposals.push(Proposal { ticket: next_ticket, chapter_id, need })
    }
  }

  proposals
}
