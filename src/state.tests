// These tests break each rule in `State.rules` on purpose. The mutations never do, so nothing else
// would notice if a rule were weakened or removed. The same works for a rule that you add.

const cells = Chapter { book_id: "biology", number: 1, title: "Cells", pages: 20 }

pub fn request_by(teacher_id: Str) -> Request {
  need = Private(teacher_id, Need { needed_by: none, note: "" })
  Request { chapter_id: "cells", teacher_id, made_at: Moment.epoch(), need }
}

fn take_ticket(edit current: State, take request: Request) {
  current.last_ticket += 1
  current.requests.put(current.last_ticket, request)
}

// Returns whether the rules let `user_id` make this edit, starting from a State in which Ann has
// reserved a chapter. She has ticket 2, and ticket 1 has been withdrawn.
fn is_allowed(user_id: Str, role: Int = 0, make_edit: fn(edit State)) -> Bool {
  var before = State {}
  before.books.insert("biology", Book { title: "Biology", edition: "" })
  before.chapters.insert("cells", cells)
  before.chapters.insert("genes", Chapter { ..cells, number: 2 })
  before.requests.insert(2, request_by("ann"))
  before.last_ticket = 2
  var after = copy before, tx = saved_state.fake_tx(user_id, Moment.epoch(), role)
  make_edit(edit after)
  saved_state.run_rules(before, after, edit tx)
  tx.broken_rule is none  // It's an Error, whose text() is the rule's message, or else its name.
}

test "only staff can set someone else's name" {
  expect is_allowed("ann", current => current.names.put("ann", "Ann"))
  expect not is_allowed("bo", current => current.names.put("ann", "Ann"))
  expect is_allowed("bo", Role.transcriber.rank(), current => current.names.put("ann", "Ann"))
}

test "only the transcriber changes books and marks work" {
  (id, algebra) = (each("biology", "algebra"), Book { title: "Algebra", edition: "" })
  expect is_allowed("tess", Role.transcriber.rank(), current => current.books.put(id, algebra))
  expect not is_allowed("ann", current => current.books.put(id, algebra))
  expect not is_allowed("ann", current => current.chapters.remove("genes"))
  expect not is_allowed("ann", current => current.sent.put(2, Moment.epoch()))
  started = Chapter { ..cells, stage: :started(Work { since: Moment.epoch() }) }
  expect not is_allowed("ann", current => current.chapters.put("cells", started))
}

test "every chapter is in a book" {
  (rank, stray) = (Role.transcriber.rank(), Chapter { ..cells, book_id: "algebra" })
  expect not is_allowed("tess", rank, current => current.books.remove("biology"))
  expect not is_allowed("tess", rank, current => current.chapters.put("stray", stray))
}

test "nobody makes, changes or withdraws another's request" {
  rank = each(Role.teacher, Role.transcriber, Role.admin).rank()
  expect is_allowed("ann", current => current.requests.remove(2))
  expect is_allowed("bo", current => take_ticket(edit current, request_by("bo")))
  expect not is_allowed("bo", rank, current => current.requests.remove(2))
  expect not is_allowed("bo", rank, current => take_ticket(edit current, request_by("cy")))
  expect not is_allowed(each("ann", "bo"), current => current.requests.put(2, request_by("bo")))
}

test "seniority is only earned by asking" {
  backdated = Request { ..request_by("bo"), made_at: Moment.epoch() - 1h }
  moved = Request { ..request_by("ann"), chapter_id: "genes" }
  expect not is_allowed("bo", current => current.requests.put(each(1, 3), request_by("bo")))
  expect not is_allowed("bo", current => take_ticket(edit current, backdated))
  expect not is_allowed("ann", current => current.requests.put(2, moved))
  expect not is_allowed("ann", current => { current.last_ticket = 0 })
}

test "every request is for a listed chapter" {
  stray = Request { ..request_by("bo"), chapter_id: "gone" }
  expect not is_allowed("bo", current => take_ticket(edit current, stray))
  expect not is_allowed(
    "tess",
    Role.transcriber.rank(),
    current => current.chapters.remove("cells"),
  )
}

test "only the transcriber sets her pace" {
  expect is_allowed("tess", Role.transcriber.rank(), current => { current.pace = 40 })
  expect not is_allowed("ann", current => { current.pace = 40 })
  expect not is_allowed("ann", current => current.unusual_weeks.put(Date.from_day_number(4), 0))
}

test "every copy that's sent was asked for" {
  rank = Role.transcriber.rank()
  expect is_allowed("tess", rank, current => current.sent.put(2, Moment.epoch()))
  expect not is_allowed("tess", rank, current => current.sent.put(1, Moment.epoch()))
}
