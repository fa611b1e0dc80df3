// These tests break each rule in `State.rules` on purpose. The mutations never do, so nothing else
// would notice if a rule were weakened or removed. The same works for a rule that you add.

const cells = Chapter { book_id: "biology", number: 1, title: "Cells", pages: 20 }

// Returns whether the rules let `user_id` make this edit, starting from a State that has one book.
fn is_allowed(user_id: Str, role: Int = 0, make_edit: fn(edit State)) -> Bool {
  var before = State {}
  before.books.insert("biology", Book { title: "Biology", edition: "" })
  before.chapters.insert("cells", cells)
  var after = copy before, tx = saved_state.fake_tx(user_id, Moment.epoch(), role)
  make_edit(edit after)
  saved_state.run_rules(before, after, edit tx)
  tx.broken_rule is none  // It's an Error, whose text() is the rule's message, or else its name.
}

test "only staff can set someone else's name" {
  expect is_allowed("ann", current => current.names.put("ann", "Ann"))
  expect not is_allowed("bo", current => current.names.put("ann", "Ann"))
  expect is_allowed("bo", Role.transcriber.rank(), current => current.names.put("ann", "Ann"))
}

test "only the transcriber changes the books" {
  (id, algebra) = (each("biology", "algebra"), Book { title: "Algebra", edition: "" })
  expect is_allowed("tess", Role.transcriber.rank(), current => current.books.put(id, algebra))
  expect not is_allowed("ann", current => current.books.put(id, algebra))
  expect not is_allowed("ann", current => current.chapters.remove("cells"))
}

test "every chapter is in a book" {
  (rank, stray) = (Role.transcriber.rank(), Chapter { ..cells, book_id: "algebra" })
  expect not is_allowed("tess", rank, current => current.books.remove("biology"))
  expect not is_allowed("tess", rank, current => current.chapters.put("stray", stray))
}
