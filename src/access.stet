// Who may see and do what. Queries and mutations get their rows from these functions, and don't
// test the user themselves. An export that takes `Staff` is only for the transcriber and admins.
import calls
import server/backend { Staff, User }
import server/private_rows
import ./roles { Role }
import ./state { Book, Chapter, Need, Request, State, Ticket }

// An admin may do all that the transcriber may.
pub fn is_transcriber(user: User) -> Bool { user.role >= Role.transcriber.rank() }

pub fn is_admin(user: User) -> Bool { user.role >= Role.admin.rank() }

pub fn check_is_transcriber(user: User) {
  if not is_transcriber(user) { fail calls.forbidden("Only the transcriber can see that.") }
}

// ## The catalog
// Everyone who is signed in may read all of it.

pub fn books(db: State) -> List<(Text, Book)> { db.books.all().to_list() }

pub fn book(db: State, id: Str) -> Book {
  db.books.get(id) else fail calls.not_found("That book is no longer listed.")
}

pub fn chapter(db: State, id: Str) -> Chapter {
  db.chapters.get(id) else fail calls.not_found("That chapter is no longer listed.")
}

// For an id that comes from a saved row, which `State.invariants` keeps from dangling.
pub fn known_chapter(db: State, id: Str) -> Chapter {
  db.chapters.get(id) else panic("every request is for a listed chapter")
}

pub fn book_of(db: State, chapter: Chapter) -> Book {
  db.books.get(chapter.book_id) else panic("every chapter is in a book")
}

// A book's chapters and their ids, in the book's order.
pub fn chapters_of(db: State, book_id: Text) -> List<(Text, Chapter)> {
  db.chapters.all_with_key(it => it.book, book_id).to_list().sorted_by(((_, it)) => it.number)
}

// ## Requests
// Everyone may know how many teachers want a chapter, but a teacher only gets their own requests.
// A teacher wants a chapter while their request stands, and so not while it's set aside.

pub fn check_may_reserve(user: User) {
  if is_transcriber(user) { fail calls.forbidden("Only teachers can reserve chapters.") }
}

pub fn is_wanted(db: State, chapter_id: Text) -> Bool {
  claim result == any ticket: Ticket { wanted_chapter(db, ticket) == chapter_id }

  tickets_for(db, chapter_id).any(ticket => stands(db, ticket))
}

// This counts the requests that are set aside too.
pub fn is_reserved(db: State, chapter_id: Text) -> Bool {
  db.requests.count_by(it => it.chapter, chapter_id) > 0
}

pub fn has_asked(db: State, user: User, chapter_id: Text) -> Bool {
  claim result == requests_by(db, user.id).map(entry => entry.1.chapter_id).has(chapter_id)

  db.requests.find(it => it.chapter_and_teacher, (chapter_id, user.id)) is not none
}

pub spec fn requests_by(db: State, teacher_id: Text) -> [(Ticket, Request)] {
  db.requests.entries().filter(entry => entry.1.teacher_id == teacher_id)
}

pub fn own_requests(db: State, user: User) -> List<(Ticket, Request)> {
  claim identical(result[..], requests_by(db, user.id))

  found = db.requests.all_with_key(it => it.teacher, user.id).to_list()

  // Both lists have the same rows, in the order of their tickets.
  spec expected = requests_by(db, user.id)
  prove every entry in found { is_request_of(db, user.id, entry) }
  prove every entry in expected { is_request_of(db, user.id, entry) }
  proof same_members_sorted(found, expected, (a, b) => a.0 < b.0)
  found
}

spec fn is_request_of(db: State, teacher_id: Text, entry: (Ticket, Request)) -> Bool {
  db.requests.row(entry.0) is some(saved)
    and identical(saved, entry.1)
    and saved.teacher_id == teacher_id
}

// Someone else's request gets the same answer as one that doesn't exist.
pub fn own_request(db: State, user: User, ticket: Ticket) -> Request {
  claim succeeds == (db.requests.row(ticket)?.teacher_id == user.id)

  if db.requests.get(ticket) is some(request) and request.teacher_id == user.id { return request }
  fail calls.not_found("That isn't one of your requests. It may have already been withdrawn.")
}

// Whether another request for the chapter stands.
pub fn is_shared(db: State, chapter_id: Text, ticket: Ticket) -> Bool {
  claim result == any other: Ticket { other != ticket and wanted_chapter(db, other) == chapter_id }

  tickets_for(db, chapter_id).any(other => other != ticket and stands(db, other))
}

fn tickets_for(db: State, chapter_id: Text) -> List<Ticket> {
  db.requests.all_with_key(it => it.chapter, chapter_id).keys()
}

fn stands(db: State, ticket: Ticket) -> Bool {
  db.requests.get(ticket) is some(request) and not db.is_set_aside(request)
}

// The chapter that a ticket's request is for, unless that's been withdrawn or set aside.
pub spec fn wanted_chapter(db: State, ticket: Ticket) -> Text? {
  request = try db.requests.row(ticket)
  if db.leavers.row(request.teacher_id) is none { request.chapter_id } else { none }
}

// The requests for a chapter, the most senior first. Only the transcriber gets any.
pub fn requests_for(db: State, user: User, chapter_id: Text) -> List<(Ticket, Request)> {
  if not is_transcriber(user) { return [] }
  db.requests.all_with_key(it => it.chapter, chapter_id).to_list()
}

// The requests for finished chapters, the most senior first. Only the transcriber gets any.
pub fn finished_requests(db: State, user: User) -> List<(Ticket, Request)> {
  if not is_transcriber(user) { return [] }
  db.requests.all().to_list().filter(((_, request)) => {
    db.chapters.get(request.chapter_id)?.stage is some(:finished(_))
  })
}

pub fn any_request(db: State, _: Staff, ticket: Ticket) -> Request {
  db.requests.get(ticket) else fail calls.not_found("That request has been withdrawn.")
}

// The ids of the teachers who want a chapter. This is for sending mail, and never for a reply.
pub fn teachers_who_want(db: State, chapter_id: Text) -> List<Text> {
  requests = db.requests.all_with_key(it => it.chapter, chapter_id).values()
  requests.filter(it => not db.is_set_aside(it)).map(it => it.teacher_id)
}

// Those who want any of these chapters, and haven't been sent it. This is only for mail too.
pub fn teachers_not_yet_sent(db: State, chapter_ids: [Text]) -> Set<Text> {
  requests = chapter_ids.flat_map(id => db.requests.all_with_key(it => it.chapter, id).to_list())
  unsent = requests.filter(((ticket, it)) => not db.sent.has(ticket) and not db.is_set_aside(it))
  Set.of(unsent.map(((_, it)) => it.teacher_id))
}

pub fn has_sent_copy(db: State, chapter_id: Text) -> Bool {
  tickets_for(db, chapter_id).any(ticket => db.sent.has(ticket))
}

pub fn need(user: User, request: Request) -> Need {
  claim succeeds == (user.id == request.teacher_id or user.role >= Role.transcriber.rank())

  reader = private_rows.read_as(if is_transcriber(user) { request.teacher_id } else { user.id })
  request.need.read(reader) else fail calls.not_found()
}

// For a request that this file has already handed to the user.
pub fn known_need(user: User, request: Request) -> Need {
  need(user, request) catch _ {
    panic("they were handed a request that isn't theirs to read")
  }
}
