// A teacher's own requests, and where each one stands.
import calls { Seen }
import fields
import server/backend { User }
import ./access
import ./line { ChapterName, Place }
import ./state { Request, State, Ticket }

// What withdrawing a request would do to its chapter.
pub type Effect = leaves_line | falls_back | held_by_another

// A teacher is told the effect before they withdraw, so they're asked again if it has changed.
pub data Withdrawal { key ticket: Ticket, effect: Effect }

pub data Reservation {
  withdrawal: Withdrawal,
  name: ChapterName,
  position: Int?,
  teacher_count: Int,
  made_at: Moment,
}

pub Reservation is fields.Fields

// They come in the line's order.
export query mine(user: User, db: State) -> List<Reservation> {
  places = Map.of(line.places(db, user), place => (place.chapter_id, place))
  reservations = access.own_requests(db, user).map(((ticket, request)) => {
    Reservation(db, ticket, request, places.get(request.chapter_id))
  })

  reservations.sorted_by(it => it.position else Int.max_value())
}

fn Reservation.new(db: State, ticket: Ticket, request: Request, place: read Place?) -> Reservation {
  Reservation {
    withdrawal: Withdrawal(db, ticket, request),
    name: ChapterName(db, access.chapter(db, request.chapter_id)),
    position: place?.position,
    teacher_count: access.teacher_count(db, request.chapter_id),
    made_at: request.made_at,
  }
}

fn Withdrawal.new(db: State, ticket: Ticket, request: Request) -> Withdrawal {
  effect = effect_of(
    is_shared: access.teacher_count(db, request.chapter_id) > 1,
    is_earliest: access.earliest_ticket(db, request.chapter_id) == ticket,
  )

  Withdrawal { ticket, effect }
}

table effect_of(is_shared: Bool, is_earliest: Bool) -> Effect {
  false | _     => :leaves_line
  true  | true  => :falls_back
  true  | false => :held_by_another
}

// The request is all that's removed. The chapter's new place follows from those that remain.
export mutation withdraw(user: User, edit db: State, seen: Seen<Withdrawal>) {
  ticket = seen.value.ticket
  seen.check_unchanged(Withdrawal(db, ticket, access.own_request(db, user, ticket)))
  db.requests.remove(ticket)
}
