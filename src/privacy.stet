// Proves that nothing a teacher can read depends on who else asked for a chapter, or on another
// teacher's name, address, date or note, or on which chapters a leaver asked for. Nothing calls
// this code. It has a function for each query that takes a `User`, so add one for a new query.
//
// The prover can't compare two runs of a closure that may fail and that reads the requests. So the
// queries' closures use `access.known_chapter` and `access.known_need`.
import time { Date }
import server/backend { Now, ServerZone, User }
import ./access
import ./account
import ./books
import ./copies
import ./line
import ./merging
import ./plans { Plan }
import ./requests
import ./reservations
import ./roles { Role }
import ./state { CorrectionNews, Request, State, Ticket, UserName }
import ./switches

// A name, an address and a waiting mail to give someone, and a request to put in place of one that
// counts alike.
pub data Secret {
  user_id: Text,
  name: UserName,
  email: Text,
  mail_number: Int,
  mail: CorrectionNews,
  ticket: Ticket,
  request: Request,
}

type Outcome<T, E> = replied(T) | refused(E)

fn outcome<T, E>(query: fn() -> T fails E) -> Outcome<T, E> {
  :replied(query() catch failure { return :refused(failure) })
}

// Whether the query's reply or refusal is the same once the secret has changed.
fn is_hidden<T: Owned, E: Owned>(
  edit db: State,
  user: User,
  secret: Secret,
  query: fn(State) -> T fails E,
) -> ProofOnly<Bool> {
  // This doesn't ask access.stet, or a mistake there would change the rule along with the code.
  if user.role >= Role.transcriber.rank() { return proof_only(true) }
  before = outcome(() => query(db))
  change_secret(edit db, user, secret)
  after = outcome(() => query(db))
  proof_only(identical(before, after))
}

// Whether both requests are set aside, or else both stand, for one chapter and with one Monday.
fn count_alike(db: State, a: Request, b: Request) -> Bool {
  has_left = db.leavers.has(a.teacher_id)
  has_left == db.leavers.has(b.teacher_id)
    and (has_left or (a.chapter_id == b.chapter_id and a.can_wait_until == b.can_wait_until))
}

// This leaves the user's own name, address, mail and requests alone.
fn change_secret(edit db: State, user: User, secret: Secret) fails nothing {
  // If it changed nothing, every proof in this file would pass and say nothing.
  claim if secret.user_id != user.id {
    db.names.row(secret.user_id) == secret.name
      and db.emails.row(secret.user_id) == secret.email
      and identical(db.corrections.row((secret.user_id, secret.mail_number)), some(secret.mail))
  }

  claim if (old db).requests.row(secret.ticket) is some(was)
      and count_alike(old db, was, secret.request)
      and was.teacher_id != user.id
      and secret.request.teacher_id != user.id {
    identical(db.requests.row(secret.ticket), some(secret.request))
  }

  claim every day: Date {
    identical(merging.asks_in(db, day), merging.asks_in(old db, day))
  }

  claim identical(access.requests_by(db, user.id), access.requests_by(old db, user.id))
  claim every ticket: Ticket {
    access.wanted_chapter(db, ticket) == access.wanted_chapter(old db, ticket)
  }

  Secret { user_id, name, email, mail_number, mail, ticket, request } = secret
  if user_id != user.id {
    db.names.put(user_id, name)
    db.emails.put(user_id, email)
    db.corrections.put((user_id, mail_number), mail)
  }

  was = db.requests.get(ticket) else return
  if was.teacher_id == user.id or request.teacher_id == user.id { return }
  if not count_alike(db, was, request) { return }
  db.requests.put(ticket, request)

  spec earlier = (old db).requests.entries()
  spec later = db.requests.entries()
  proof own_rows_agree(earlier, later, user.id)
  prove every day: Date {
    identical(merging.asks_among(db, earlier, day), merging.asks_among(db, later, day))
  } by {
    merging.asks_agree(db, earlier, later, day)
  }
}

proof fn own_rows_agree(a: [(Ticket, Request)], b: [(Ticket, Request)], id: Text) {
  require a.size == b.size
  require every i in 0..a.size {
    identical(a[i], b[i]) or (a[i].1.teacher_id != id and b[i].1.teacher_id != id)
  }

  claim identical(
    a.filter(entry => entry.1.teacher_id == id),
    b.filter(entry => entry.1.teacher_id == id),
  )

  if a.size > 0 { own_rows_agree(a[..a.size - 1], b[..b.size - 1], id) }
}

// ## The queries

pub fn own_list_hides(
  edit db: State,
  user: User,
  secret: Secret,
  now: Now,
  zone: ServerZone,
) -> ProofOnly<Bool> fails nothing {
  claim result

  is_hidden(edit db, user, secret, saved => reservations.mine(user, saved, now, zone))
}

pub fn line_hides(
  edit db: State,
  user: User,
  secret: Secret,
  now: Now,
  zone: ServerZone,
) -> ProofOnly<Bool> fails nothing {
  claim result

  is_hidden(edit db, user, secret, saved => line.whole(user, saved, now, zone))
}

pub fn book_hides(
  edit db: State,
  user: User,
  secret: Secret,
  now: Now,
  zone: ServerZone,
  id: Text,
) -> ProofOnly<Bool> fails nothing {
  claim result

  is_hidden(edit db, user, secret, saved => books.one(user, saved, now, zone, id))
}

pub fn forecast_hides(
  edit db: State,
  user: User,
  secret: Secret,
  now: Now,
  zone: ServerZone,
  book_id: Text,
  chapter_ids: List<Text>,
) -> ProofOnly<Bool> fails nothing {
  claim result

  is_hidden(
    edit db,
    user,
    secret,
    saved => requests.forecast(user, saved, now, zone, book_id, chapter_ids),
  )
}

pub fn reserving_preview_hides(
  edit db: State,
  user: User,
  secret: Secret,
  now: Now,
  zone: ServerZone,
  book_id: Text,
  chapter_ids: List<Text>,
  plan: Plan,
) -> ProofOnly<Bool> fails nothing {
  claim result

  is_hidden(
    edit db,
    user,
    secret,
    saved => requests.preview(user, saved, now, zone, book_id, chapter_ids, plan),
  )
}

pub fn plan_preview_hides(
  edit db: State,
  user: User,
  secret: Secret,
  now: Now,
  zone: ServerZone,
  tickets: List<Ticket>,
  plan: Plan,
) -> ProofOnly<Bool> fails nothing {
  claim result

  is_hidden(edit db, user, secret, saved => plans.preview(user, saved, now, zone, tickets, plan))
}

pub fn switch_preview_hides(
  edit db: State,
  user: User,
  secret: Secret,
  now: Now,
  zone: ServerZone,
  tickets: List<Ticket>,
  book_id: Text,
) -> ProofOnly<Bool> fails nothing {
  claim result

  is_hidden(
    edit db,
    user,
    secret,
    saved => switches.preview(user, saved, now, zone, tickets, book_id),
  )
}

pub fn shelf_hides(edit db: State, user: User, secret: Secret) -> ProofOnly<Bool> fails nothing {
  claim result

  is_hidden(edit db, user, secret, saved => books.list(user, saved))
}

pub fn account_hides(edit db: State, user: User, secret: Secret) -> ProofOnly<Bool> fails nothing {
  claim result

  is_hidden(edit db, user, secret, saved => account.me(user, saved))
}

pub fn copies_hides(edit db: State, user: User, secret: Secret) -> ProofOnly<Bool> fails nothing {
  claim result

  is_hidden(edit db, user, secret, saved => copies.list(user, saved))
}

pub fn unsent_count_hides(edit db: State, user: User, secret: Secret) -> ProofOnly<Bool>
    fails nothing {
  claim result

  is_hidden(edit db, user, secret, saved => copies.unsent_count(user, saved))
}
