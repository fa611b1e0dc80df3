// Dates for several chapters at once.
import calls
import time { Date }
import server/backend { Now, ServerZone, User }
import ./access
import ./needs { NeedDetails }
import ./previews { PreviewRow, Proposal }
import ./schedule
import ./state { Request, State, Ticket }
import ./ticks { Ticked }

pub type WeeksBetween = Int where 0 <= it <= 8, "Enter from 0 to 8 weeks."

// The dates are the first chapter's.
pub data Plan {
  needed_by: Date? = none,
  can_wait_until: Date? = none,
  weeks_between: WeeksBetween = 0,
}

// What a request has once it's planned. `turn` is the count of ticked chapters before its own.
pub fn Plan.over(self, saved: NeedDetails, turn: Size, number: Int, today: Date) -> NeedDetails {
  spec days = 7 * @weeks_between * turn
  claim if succeeds {
    result.may_replace(saved, today) and result.note == saved.note
  }

  claim if succeeds {
    is_planned(result.needed_by, @needed_by, days, saved.needed_by)
  }

  claim if succeeds {
    is_planned(result.can_wait_until, @can_wait_until, days, saved.can_wait_until)
  }

  var details = copy saved
  if @needed_by is some(first) {
    details.needed_by = weeks_after(first, @weeks_between * turn)
  }

  if @can_wait_until is some(first) {
    details.can_wait_until = weeks_after(first, @weeks_between * turn)
  }

  details.check(saved, number, today)
  details
}

// A blank date leaves the request's own.
spec fn is_planned(date: Date?, first: Date?, days: Int, saved: Date?) -> Bool {
  given = first else return date == saved
  date?.day_number() == given.day_number() + days
}

fn weeks_after(first: Date, weeks: Int) -> Date {
  first.plus_days(7 * weeks)
    else fail calls.invalid("Those dates run past the end of the calendar.")
}

// ## Planning a teacher's own requests

// What saving would give. It's refused if saving would be, unless that's for want of a date.
export query preview(
  user: User,
  db: State,
  now: Now,
  zone: ServerZone,
  tickets: List<Ticket>,
  plan: Plan,
) -> List<PreviewRow> {
  day = schedule.today(now, zone)
  previews.rows(db, propose(db, user, access.own_requests(db, user), tickets, plan, day), day)
}

// Each request keeps its ticket, and so its seniority.
export mutation save(
  user: User,
  edit db: State,
  now: Now,
  zone: ServerZone,
  tickets: List<Ticket>,
  plan: Plan,
) {
  // It changes no request but the ticked ones.
  claim every ticket: Ticket {
    tickets.has(ticket) or identical(db.requests.row(ticket), (old db).requests.row(ticket))
  }

  if plan.needed_by is none and plan.can_wait_until is none {
    fail calls.invalid("Give a needed-by date, a Monday or both.")
  }

  proposals =
    propose(db, user, access.own_requests(db, user), tickets, plan, schedule.today(now, zone))
  for proposal in proposals {
    // Each row is as it was, or else is a ticked one of this teacher's, with only new dates.
    invariant every ticket: Ticket {
      identical(db.requests.row(ticket), (old db).requests.row(ticket))
        or (tickets.has(ticket)
          and (old db).requests.row(ticket) is some(was)
          and db.requests.row(ticket) is some(changed)
          and was.teacher_id == user.id
          and changed.teacher_id == user.id
          and changed.chapter_id == was.chapter_id
          and changed.made_at == was.made_at)
    }

    proposal.need.save(edit db, user, proposal.ticket)
  }
}

fn propose(
  db: State,
  user: User,
  own: [(Ticket, Request)],
  tickets: [Ticket],
  plan: Plan,
  today: Date,
) -> List<Proposal> {
  claim if succeeds {
    every proposal in result { tickets.has(proposal.ticket) }
  }

  chosen = ticks.among(db, own, tickets, :plan)
  var proposals = List<Proposal>()
  for turn, ticked in chosen {
    ticked.check(chosen[0], :plan)
    Ticked { ticket, request, chapter } = ticked
    saved = NeedDetails(request, access.known_need(user, request))
    need = plan.over(saved, turn, chapter.number, today)
    proposals.push(Proposal { ticket, chapter_id: request.chapter_id, need })
  }

  proposals
}
