// What the server saves, and the rules that it follows. Rows are held in memory, and each change is
// synced to a log on disk before the reply is sent.
import time { Date }
import unicode
import server/members
import server/private_rows { Private }
import server/saved_state
import server/store
import ./roles { Role }

// A form shows the message that follows each `where`.
pub type UserName = Text
  where not it.is_blank() and it.char_count() <= 100, "Enter a name of up to 100 characters."

pub type Title = Text
  where not it.is_blank() and it.char_count() <= 150, "Enter a title of up to 150 characters."

pub type Edition = Text where it.char_count() <= 150, "Keep this to 150 characters."

// `edition` is whatever tells two books of one title apart, such as a publisher and a year.
pub data Book { title: Title, edition: Edition }

// A book that was listed twice would give each of its chapters two places in the line.
pub data BookIndexes { name: store.Index<(Text, Text)> }

pub BookIndexes is store.Indexes<Text, Book> {
  fn add_keys(edit self, _id: Text, book: Book) { @name.add_unique(book.name_key()) }
}

pub fn Book.name_key(self) -> (Text, Text) {
  (unicode.name_key(@title), unicode.name_key(@edition))
}

// Chapter 0 can hold the front matter.
pub type ChapterNumber = Int where 0 <= it <= 999, "Enter a number from 0 to 999."

pub type Pages = Int where 1 <= it <= 9_999, "Enter from 1 to 9,999 pages."

pub type PagesOrZero = Int where 0 <= it <= 9_999, "Enter from 0 to 9,999 pages."

pub data Work { since: Moment, pages_done: PagesOrZero = 0 }

// A waiting chapter is only in the line while a teacher wants it.
pub type Stage = waiting | started(Work) | finished(Moment)

pub data Chapter {
  book_id: Text,
  number: ChapterNumber,
  title: Title,
  pages: Pages,
  stage: Stage = :waiting,
} where stage.pages_done() < pages

pub fn Chapter.pages_left(self) -> Pages { @pages - @stage.pages_done() }

pub fn Stage.pages_done(self) -> PagesOrZero {
  if self is :started(work) { work.pages_done } else { 0 }
}

pub data ChapterIndexes {
  book: store.Index<Text>,
  number: store.Index<(Text, Int)>,
  started: store.Index<Moment>,
}

pub ChapterIndexes is store.Indexes<Text, Chapter> {
  fn add_keys(edit self, _id: Text, chapter: Chapter) {
    @book.add(chapter.book_id)
    @number.add_unique((chapter.book_id, chapter.number))
    if chapter.stage is :started(work) { @started.add(work.since) }
  }
}

// Each request gets the next ticket, as at a counter, so a lower ticket is more senior. Times could
// tie, or go backward when a clock is set.
pub type Ticket = Int

pub type Note = Text where it.char_count() <= 200, "Keep the note to 200 characters."

// A note may name a student, so only access.need can look inside a saved one.
pub data Need { needed_by: Date?, note: Note }

pub data Request { chapter_id: Text, teacher_id: Text, made_at: Moment, need: Private<Need> }
  where need.owner == teacher_id

pub data RequestIndexes {
  chapter: store.Index<Text>,
  teacher: store.Index<Text>,
  chapter_and_teacher: store.Index<(Text, Text)>,
}

pub RequestIndexes is store.Indexes<Ticket, Request> {
  fn add_keys(edit self, _ticket: Ticket, request: Request) {
    @chapter.add(request.chapter_id)
    @teacher.add(request.teacher_id)
    @chapter_and_teacher.add_unique((request.chapter_id, request.teacher_id))
  }
}

// Pages in a usual week.
pub type Pace = Pages

// The line isn't saved. It's worked out from the requests that remain, so it can't drift from them.
pub type State {
  // By user id. Show these to others, and not email addresses.
  pub names: store.Table<Text, UserName> = store.Table(),
  pub books: store.Table<Text, Book, store.InMemory, BookIndexes> = store.Table(),  // by id
  pub chapters: store.Table<Text, Chapter, store.InMemory, ChapterIndexes> = store.Table(),
  pub requests: store.Table<Ticket, Request, store.InMemory, RequestIndexes> = store.Table(),
  pub last_ticket: Ticket = 0,
  pub sent: store.Table<Ticket, Moment> = store.Table(),  // when each request's copy went out
  pub pace: Pace? = none,
  // The pages for each week that isn't a usual one, by its Monday.
  pub unusual_weeks: store.Table<Date, PagesOrZero> = store.Table(),
}

pub State is store.Tables

pub const database = saved_state.Database<State>.new()

// Users sign in with an email address that they've shown is theirs. Their session is in a cookie.
pub const store_options: saved_state.Options = saved_state.Options {
  members: members.Options {
    token_transport: :cookie,
    names: :confirmed_emails,
    // So that an admin who leaves can be removed by another. Any admin can then demote or disable
    // the rest, so say that in your README.
    top_role: Role.admin.rank(),
  },
}

pub State is saved_state.Stored {
  keeps_members = true
  keeps_jobs = true
  staff_role = Role.transcriber.rank()  // The lowest rank for an export that takes `Staff`.

  // This runs after every change, whichever mutation, job or sign-up made it. If a rule is broken,
  // nothing is saved.
  fn rules(before: State, after: State, edit tx: saved_state.Tx) {
    // A new table won't compile until it's listed here.
    State { names, books, chapters, requests, last_ticket, sent, pace, unusual_weeks } = after
    is_transcriber = tx.role >= Role.transcriber.rank()

    only_own_name = names.all_changes(before.names, (member_id, _, _) => member_id == tx.user_id)
    tx.guard_rule("only staff can set someone else's name", only_own_name or is_transcriber)

    same_catalog = books.all_changes(before.books, (_, _, _) => false)
      and chapters.all_changes(before.chapters, (_, _, _) => false)
      and sent.all_changes(before.sent, (_, _, _) => false)
    tx.guard_rule(
      "only the transcriber changes books and marks work",
      same_catalog or is_transcriber,
    )

    same_pace =
      pace == before.pace and unusual_weeks.all_changes(before.unusual_weeks, (_, _, _) => false)
    tx.guard_rule("only the transcriber sets her pace", same_pace or is_transcriber)

    only_own_requests = requests.all_old_rows(before.requests, it => it.teacher_id == tx.user_id)
      and requests.all_new_values(before.requests, it => it.teacher_id, id => id == tx.user_id)
    tx.guard_rule("nobody makes, changes or withdraws another's request", only_own_requests)

    // A new request takes a ticket that has never been used, and an old one keeps its chapter.
    is_earned = requests.all_changes(before.requests, (ticket, old_request, new_request) => {
      match (old_request, new_request) {
        (none, some(added)) =>
          before.last_ticket < ticket <= last_ticket and added.made_at == tx.now
        (some(was), some(now)) => now.chapter_id == was.chapter_id and now.made_at == was.made_at
        (_, none) => true
      }
    })

    tx.guard_rule(
      "seniority is only earned by asking",
      is_earned and last_ticket >= before.last_ticket,
    )
  }

  // These are true of all the rows, and a new release tests them on the rows that it starts with.
  fn invariants(before: State, after: State, edit checks: saved_state.Checks) {
    State { books, chapters, requests, sent, .. } = after

    has_book = chapters.all_new_values(before.chapters, it => it.book_id, id => books.has(id))
      and books.all_changes(before.books, (id, _, _) => {
        books.has(id) or chapters.count_by(it => it.book, id) == 0
      })

    checks.guard_rule("every chapter is in a book", has_book)

    has_chapter = requests.all_new_values(
      before.requests,
      it => it.chapter_id,
      id => chapters.has(id),
    )
      and chapters.all_changes(before.chapters, (id, _, _) => {
        chapters.has(id) or requests.count_by(it => it.chapter, id) == 0
      })

    checks.guard_rule("every request is for a listed chapter", has_chapter)

    has_request = sent.all_changes(
      before.sent,
      (ticket, _, at) => at is none or requests.has(ticket),
    )
      and requests.all_changes(
        before.requests,
        (ticket, _, request) => request is not none or not sent.has(ticket),
      )
    checks.guard_rule("every copy that's sent was asked for", has_request)
  }
}
