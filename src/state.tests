// These tests break each rule in `State.rules` on purpose. The mutations never do, so nothing else
// would notice if a rule were weakened or removed.

const cells = Chapter { book_id: "biology", number: 1, title: "Cells", pages: 20 }

pub fn request_by(teacher_id: Str) -> Request {
  need = Private(teacher_id, Need { needed_by: none, note: "" })
  Request { chapter_id: "cells", teacher_id, made_at: Moment.epoch(), need }
}

fn take_ticket(edit current: State, take request: Request) {
  current.last_ticket += 1
  current.requests.put(current.last_ticket, request)
}

fn started_at(second: u8) -> Stage { :started(Work { since: Moment.from_seconds(second) }) }

const finished = Stage.finished(Moment.epoch())

// Ann has reserved Cells, and nobody wants Genes. She has ticket 2, and ticket 1 has been
// withdrawn.
fn sample(cells_stage: Stage = :waiting, genes_stage: Stage = :waiting) -> State {
  var db = State {}
  db.books.insert("biology", Book { title: "Biology", edition: "" })
  db.chapters.insert("cells", Chapter { ..cells, stage: cells_stage })
  db.chapters.insert("genes", Chapter { ..cells, number: 2, stage: genes_stage })
  db.requests.insert(2, request_by("ann"))
  db.last_ticket = 2
  db
}

// Returns whether the rules let `user_id` make this edit to the sample.
fn is_allowed(user_id: Str, role: Int = 0, make_edit: fn(edit State)) -> Bool {
  is_allowed_from(sample(), user_id, role, make_edit)
}

fn transcriber_may(before: State, make_edit: fn(edit State)) -> Bool {
  is_allowed_from(before, "tess", Role.transcriber.rank(), make_edit)
}

fn is_allowed_from(before: State, user_id: Str, role: Int, make_edit: fn(edit State)) -> Bool {
  var after = copy before, tx = saved_state.fake_tx(user_id, Moment.epoch(), role)
  make_edit(edit after)
  saved_state.run_rules(before, after, edit tx)
  tx.broken_rule is none  // It's an Error, whose text() is the rule's message, or else its name.
}

test "only staff can set someone else's name" {
  expect is_allowed("ann", current => current.names.put("ann", "Ann"))
  expect not is_allowed("bo", current => current.names.put("ann", "Ann"))
  expect is_allowed("bo", Role.transcriber.rank(), current => current.names.put("ann", "Ann"))
}

test "someone has left only while their account is disabled" {
  rank = each(Role.teacher, Role.transcriber, Role.admin).rank()
  expect not is_allowed("bo", rank, current => current.leavers.put("ann", ()))
}

test "an email address is the one on that account" {
  expect not is_allowed("ann", current => current.emails.put("ann", "amy@example.com"))
}

test "a chapter isn't started for a request that's set aside" {
  var before = sample()
  before.leavers.put("ann", ())
  expect not may_set_stage(before, "cells", started_at(1))
  expect not transcriber_may(before, current => current.chapters.remove("cells"))
}

test "only the transcriber changes books and marks work" {
  (id, algebra) = (each("biology", "algebra"), Book { title: "Algebra", edition: "" })
  expect is_allowed("tess", Role.transcriber.rank(), current => current.books.put(id, algebra))
  expect not is_allowed("ann", current => current.books.put(id, algebra))
  expect not is_allowed("ann", current => current.chapters.remove("genes"))
  done = sample(finished)
  expect not is_allowed_from(done, "ann", 0, current => current.sent.put(2, Moment.epoch()))
  started = Chapter { ..cells, stage: :started(Work { since: Moment.epoch() }) }
  expect not is_allowed("ann", current => current.chapters.put("cells", started))
}

test "every chapter is in a book" {
  (rank, stray) = (Role.transcriber.rank(), Chapter { ..cells, book_id: "algebra" })
  expect not is_allowed("tess", rank, current => current.books.remove("biology"))
  expect not is_allowed("tess", rank, current => current.chapters.put("stray", stray))
}

test "nobody makes, changes or withdraws another's request" {
  rank = each(Role.teacher, Role.transcriber, Role.admin).rank()
  expect is_allowed("ann", current => current.requests.remove(2))
  expect is_allowed("bo", current => take_ticket(edit current, request_by("bo")))
  expect not is_allowed("bo", rank, current => current.requests.remove(2))
  expect not is_allowed("bo", rank, current => take_ticket(edit current, request_by("cy")))
  expect not is_allowed(each("ann", "bo"), current => current.requests.put(2, request_by("bo")))
}

test "nobody makes another's request wait" {
  rank = each(Role.teacher, Role.transcriber, Role.admin).rank()
  waiting = Request { ..request_by("ann"), can_wait_until: Date.from_day_number(4) }
  expect is_allowed("ann", rank, current => current.requests.put(2, waiting))
  expect not is_allowed("bo", rank, current => current.requests.put(2, waiting))
}

test "seniority is only earned by asking" {
  backdated = Request { ..request_by("bo"), made_at: Moment.epoch() - 1h }
  moved = Request { ..request_by("ann"), chapter_id: "genes" }
  expect not is_allowed("bo", current => current.requests.put(each(1, 3), request_by("bo")))
  expect not is_allowed("bo", current => take_ticket(edit current, backdated))
  expect not is_allowed("ann", current => current.requests.put(2, moved))
  expect not is_allowed("ann", current => { current.last_ticket = 0 })
}

test "every request is for a listed chapter" {
  stray = Request { ..request_by("bo"), chapter_id: "gone" }
  expect not is_allowed("bo", current => take_ticket(edit current, stray))
  expect not is_allowed(
    "tess",
    Role.transcriber.rank(),
    current => current.chapters.remove("cells"),
  )
}

test "only the transcriber sets her pace" {
  expect is_allowed("tess", Role.transcriber.rank(), current => { current.pace = 40 })
  expect not is_allowed("ann", current => { current.pace = 40 })
  expect not is_allowed("ann", current => current.unusual_weeks.put(Date.from_day_number(4), 0))
}

test "every copy that's sent was asked for" {
  expect transcriber_may(sample(finished), current => current.sent.put(2, Moment.epoch()))
  expect not transcriber_may(sample(finished), current => current.sent.put(1, Moment.epoch()))
  expect not is_allowed_from(with_copy_sent(), "ann", 0, current => current.requests.remove(2))
}

fn with_copy_sent() -> State {
  var db = sample(finished)
  db.sent.put(2, Moment.epoch())
  db
}

test "only a finished chapter has a sent copy" {
  unfinished = sample(each(Stage.waiting, started_at(1)))
  expect not transcriber_may(unfinished, current => current.sent.put(2, Moment.epoch()))
  expect not may_set_stage(with_copy_sent(), "cells", started_at(1))
}

test "only a teacher reserves a chapter, but one who's been promoted can withdraw" {
  rank = each(Role.transcriber, Role.admin).rank()
  expect not is_allowed("bo", rank, current => take_ticket(edit current, request_by("bo")))
  expect is_allowed("ann", rank, current => current.requests.remove(2))
}

test "a teacher has at most one request for a chapter" {
  expect sample().requests.has_conflict(3, request_by("ann"))
  expect not sample().requests.has_conflict(3, request_by("bo"))
}

fn may_set_stage(before: State, id: Text, stage: Stage) -> Bool {
  transcriber_may(before, current => {
    _ = current.chapters.update(id, it => { it.stage = stage })
  })
}

test "a chapter goes through its stages in order" {
  stages = [Stage.waiting, started_at(1), finished]
  allowed = stages.map(was => stages.map(next => may_set_stage(sample(was), "cells", next)))
  expect allowed == [[true, true, false], [true, true, true], [false, true, true]]
  expect not may_set_stage(sample(), "genes", started_at(1))

  for stage in stages {
    added = Chapter { ..cells, number: 3, stage }
    may_add = transcriber_may(sample(), current => current.chapters.put("plants", added))
    expect may_add == (stage is :waiting)
    before = sample(genes_stage: stage)
    may_remove = transcriber_may(before, current => current.chapters.remove("genes"))
    expect may_remove == (stage is :waiting)
  }
}

test "no chapter passes one that's in progress" {
  before = sample(each(Stage.waiting, finished), genes_stage: started_at(5))
  expect may_set_stage(before, "cells", started_at(6))
  expect not may_set_stage(before, "cells", started_at(each(4, 5)))
}

test "a chapter in progress keeps its start time" {
  progress = Work { since: Moment.from_seconds(5), pages_done: 3 }
  expect may_set_stage(sample(started_at(5)), "cells", :started(progress))
  expect not may_set_stage(sample(started_at(5)), "cells", started_at(each(4, 6)))
}
