// A teacher's own requests, and where each one stands.
import calls { Seen }
import fields
import time { Date }
import server/backend { Now, ServerZone, User }
import ./access
import ./chapter_names { ChapterName }
import ./merging { Demand }
import ./needs { NeedDetails }
import ./schedule { Schedule, Standing }
import ./state { Request, Stage, State, Ticket }

// What withdrawing a request would do to its chapter.
pub type Effect = leaves_line | falls_back | held_by_another | work_goes_on | already_finished

// A teacher is told the effect before they withdraw, so they're asked again if it has changed.
pub data Withdrawal { key ticket: Ticket, effect: Effect }

pub data Reservation {
  withdrawal: Withdrawal,
  name: ChapterName,
  standing: Standing,
  teacher_count: Int,
  made_at: Moment,
  need: NeedDetails,
  waits_until: Date?,
  may_be_late: Bool,
  sent_at: Moment?,
}

pub Reservation is fields.Fields

// They come in the line's order, and then those that are finished.
export query mine(user: User, db: State, now: Now, zone: ServerZone) -> List<Reservation> {
  (current, demand) = schedule.current(db, now, zone)
  own = access.own_requests(db, user).sorted_by(
    ((_, request)) => current.standings.get(request.chapter_id)?.position else Int.max_value()
  )
  own.map(((ticket, request)) => Reservation(db, user, current, demand, ticket, request))
}

fn Reservation.new(
  db: State,
  user: User,
  current: Schedule,
  demand: Demand,
  ticket: Ticket,
  request: Request,
) -> Reservation {
  chapter = access.known_chapter(db, request.chapter_id)
  standing = current.standing_of(request.chapter_id, chapter)
  need = NeedDetails(request, access.known_need(user, request))
  Reservation {
    withdrawal: Withdrawal(db, demand.givers, ticket, request),
    name: ChapterName(db, chapter),
    standing,
    teacher_count: demand.teacher_count(request.chapter_id),
    made_at: request.made_at,
    need,
    waits_until: need.shown_monday(standing, current.day),
    may_be_late: standing.may_miss(need.needed_by, current.day),
    sent_at: db.sent.get(ticket),
  }
}

fn Withdrawal.new(
  db: State,
  givers: Map<Text, Ticket>,
  ticket: Ticket,
  request: Request,
) -> Withdrawal {
  effect = effect_of(
    access.known_chapter(db, request.chapter_id).stage,
    is_shared: access.is_shared(db, request.chapter_id, ticket),
    gave_place: givers.get(request.chapter_id) == ticket,
  )

  Withdrawal { ticket, effect }
}

table effect_of(stage: Stage, is_shared: Bool, gave_place: Bool) -> Effect {
  :finished(_) | _     | _     => :already_finished
  :started(_)  | _     | _     => :work_goes_on
  :waiting     | false | _     => :leaves_line
  :waiting     | true  | true  => :falls_back
  :waiting     | true  | false => :held_by_another
}

// The request is all that's removed. The chapter's new place follows from those that remain.
export mutation withdraw(
  user: User,
  edit db: State,
  now: Now,
  zone: ServerZone,
  seen: Seen<Withdrawal>,
) {
  spec was_asked = (old db).requests.row(seen.value.ticket)?.teacher_id == user.id
  claim if succeeds { was_asked and (old db).sent.row(seen.value.ticket) is none }
  claim if succeeds { db.requests.row(seen.value.ticket) is none }
  claim db.requests.differs_only_at(old db.requests, seen.value.ticket)
  claim identical(db, State { ..old db, requests: db.requests })

  ticket = seen.value.ticket
  request = access.own_request(db, user, ticket)
  if db.sent.has(ticket) { fail calls.invalid("Your copy has already been sent.") }
  givers = merging.current(db, schedule.today(now, zone)).givers
  seen.check_unchanged(Withdrawal(db, givers, ticket, request))
  db.requests.remove(ticket)
}
