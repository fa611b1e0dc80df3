// The copies of finished chapters that the transcriber owes. A teacher can reserve a chapter that's
// already finished, which never enters the line, so this is how she hears of it.
import calls
import fields
import server/backend { Staff, Tx, User }
import ./access
import ./account
import ./chapter_names { ChapterName }
import ./needs { NeedDetails }
import ./state { Request, State, Ticket }

pub data OwedCopy {
  key ticket: Ticket,
  name: ChapterName,
  teacher: Text,
  email: Text,
  has_left: Bool,
  need: NeedDetails,
  sent_at: Moment?,
}

pub OwedCopy is fields.Fields

// Those that are still to send come first, the most senior at the top, and then leavers' unsent
// ones.
export query list(user: User, db: State) -> List<OwedCopy> {
  access.check_is_transcriber(user)
  owed = access.finished_requests(db, user)
    .map(((ticket, request)) => { OwedCopy(db, user, ticket, request) })

  unsent = owed.filter(it => it.sent_at is none).sorted_by(it => it.has_left)
  unsent + owed.filter(it => it.sent_at is not none).reversed()
}

fn OwedCopy.new(db: State, user: User, ticket: Ticket, request: Request) -> OwedCopy {
  OwedCopy {
    ticket,
    name: ChapterName(db, access.chapter(db, request.chapter_id)),
    teacher: account.name_of(db, request.teacher_id),
    email: account.email_of(db, request.teacher_id),
    has_left: db.is_set_aside(request),
    need: NeedDetails(request, access.need(user, request)),
    sent_at: db.sent.get(ticket),
  }
}

export query unsent_count(user: User, db: State) -> Int {
  access.check_is_transcriber(user)
  access.finished_requests(db, user)
    .count(((ticket, request)) => not db.sent.has(ticket) and not db.is_set_aside(request))
}

export mutation mark_sent(staff: Staff, edit db: State, edit tx: Tx, ticket: Ticket) {
  request = access.any_request(db, staff, ticket)
  if access.chapter(db, request.chapter_id).stage is not :finished(_) {
    fail calls.invalid("That chapter isn't finished, so there's no copy to send.")
  }

  if not db.sent.has(ticket) { db.sent.put(ticket, tx.now) }
}

export mutation mark_unsent(_: Staff, edit db: State, ticket: Ticket) { db.sent.remove(ticket) }
