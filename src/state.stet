// What the server saves, and the rules that it follows. Rows are held in memory, and each change is
// synced to a log on disk before the reply is sent.
import time { Date }
import unicode
import server/members
import server/private_rows { Private }
import server/saved_state
import server/store
import ./roles { Role }
import ./rules

// A form shows the message that follows each `where`.
pub type UserName = Text
  where not it.is_blank() and it.char_count() <= 100, "Enter a name of up to 100 characters."

pub type Title = Text
  where not it.is_blank() and it.char_count() <= 150, "Enter a title of up to 150 characters."

pub type Edition = Text where it.char_count() <= 150, "Keep this to 150 characters."

// `edition` is whatever tells two books of one title apart, such as a publisher and a year.
pub data Book { title: Title, edition: Edition }

// A book that was listed twice would give each of its chapters two places in the line.
pub data BookIndexes { name: store.Index<(Text, Text)> }

pub BookIndexes is store.Indexes<Text, Book> {
  fn add_keys(edit self, _id: Text, book: Book) { @name.add_unique(book.name_key()) }
}

pub fn Book.name_key(self) -> (Text, Text) {
  (unicode.name_key(@title), unicode.name_key(@edition))
}

// Chapter 0 can hold the front matter.
pub type ChapterNumber = Int where 0 <= it <= 999, "Enter a number from 0 to 999."

pub type Pages = Int where 1 <= it <= 9_999, "Enter from 1 to 9,999 pages."

pub type PagesOrZero = Int where 0 <= it <= 9_999, "Enter from 0 to 9,999 pages."

// `since` puts the chapters in progress in order.
pub data Work { since: Moment, pages_done: PagesOrZero = 0 }

// A waiting chapter is only in the line while a teacher wants it.
pub type Stage = waiting | started(Work) | finished(Moment)

pub data Chapter {
  book_id: Text,
  number: ChapterNumber,
  title: Title,
  pages: Pages,
  stage: Stage = :waiting,
} where stage.pages_done() < pages

pub fn Chapter.pages_left(self) -> Pages { @pages - @stage.pages_done() }

pub fn Stage.pages_done(self) -> PagesOrZero {
  if self is :started(work) { work.pages_done } else { 0 }
}

pub data ChapterIndexes { book: store.Index<Text>, number: store.Index<(Text, Int)> }

pub ChapterIndexes is store.Indexes<Text, Chapter> {
  fn add_keys(edit self, _id: Text, chapter: Chapter) {
    @book.add(chapter.book_id)
    @number.add_unique((chapter.book_id, chapter.number))
  }
}

// Each request gets the next ticket, as at a counter, so a lower ticket is more senior. Times could
// tie, or go backward when a clock is set.
pub type Ticket = Int

pub type Note = Text where it.char_count() <= 200, "Keep the note to 200 characters."

// A note may name a student, so only access.need can look inside a saved one.
pub data Need { needed_by: Date?, note: Note }

pub data Request {
  chapter_id: Text,
  teacher_id: Text,
  made_at: Moment,
  need: Private<Need>,
  // a Monday, which isn't in `need` since everyone's line depends on it
  can_wait_until: Date? = none,
} where need.owner == teacher_id

pub data RequestIndexes {
  chapter: store.Index<Text>,
  teacher: store.Index<Text>,
  chapter_and_teacher: store.Index<(Text, Text)>,
}

pub RequestIndexes is store.Indexes<Ticket, Request> {
  fn add_keys(edit self, _ticket: Ticket, request: Request) {
    @chapter.add(request.chapter_id)
    @teacher.add(request.teacher_id)
    @chapter_and_teacher.add_unique((request.chapter_id, request.teacher_id))
  }
}

// Pages in a usual week.
pub type Pace = Pages

pub data PageChange { old_count: Pages, new_count: Pages }

// A mail that's still to be sent. It holds what was changed, since that isn't saved anywhere else.
pub data CorrectionNews { old_name: Text, new_name: Text, pages: PageChange? = none }

// The line isn't saved. It's worked out from the requests that remain, so it can't drift from them.
pub type State {
  // By user id.
  pub names: store.Table<Text, UserName> = store.Table(),
  // A query that reads the State can't ask the accounts, so people.stet copies these two from them.
  pub leavers: store.Table<Text, ()> = store.Table(),  // the ids of those that are disabled
  // by user id, and never for a teacher to see
  pub emails: store.Table<Text, Text> = store.Table(),
  pub books: store.Table<Text, Book, store.InMemory, BookIndexes> = store.Table(),  // by id
  pub chapters: store.Table<Text, Chapter, store.InMemory, ChapterIndexes> = store.Table(),
  pub requests: store.Table<Ticket, Request, store.InMemory, RequestIndexes> = store.Table(),
  pub last_ticket: Ticket = 0,
  pub sent: store.Table<Ticket, Moment> = store.Table(),  // when each request's copy went out
  pub pace: Pace? = none,
  // The pages for each week that isn't a usual one, by its Monday.
  pub unusual_weeks: store.Table<Date, PagesOrZero> = store.Table(),
  // By teacher's id, and then numbered in the order that they were made.
  pub corrections: store.Table<(Text, Int), CorrectionNews> = store.Table(),
}

pub State is store.Tables

// This is none for a chapter that isn't listed.
pub spec fn State.stage_of(self, id: Text) -> Stage? { @chapters.row(id)?.stage }

// A request that's set aside isn't touched, so it comes back just as it was.
pub fn State.is_set_aside(self, request: Request) -> Bool {
  claim result == (@leavers.row(request.teacher_id) is not none)

  @leavers.has(request.teacher_id)
}

pub const database = saved_state.Database<State>.new()

// Users sign in with an email address that they've shown is theirs. Their session is in a cookie.
pub const store_options: saved_state.Options = saved_state.Options {
  members: members.Options {
    token_transport: :cookie,
    names: :confirmed_emails,
    // So that an admin who leaves can be removed by another. Any admin can then demote or disable
    // the rest.
    top_role: Role.admin.rank(),
  },
}

pub State is saved_state.Stored {
  keeps_members = true
  keeps_jobs = true
  staff_role = Role.transcriber.rank()  // The lowest rank for an export that takes `Staff`.

  // A change that breaks a rule saves nothing. Each `proved require` says that no change does.
  fn rules(before: State, after: State, edit tx: saved_state.Tx) {
    // A new table won't compile until it's listed here, as a reminder to give it a rule.
    State {
      names: _,
      leavers: _,
      emails: _,
      books: _,
      chapters: _,
      requests: _,
      last_ticket: _,
      sent: _,
      pace: _,
      unusual_weeks: _,
      corrections: _,
    } = after

    is_transcriber = tx.role >= Role.transcriber.rank()

    may_name = is_transcriber or rules.only_own_name_changed(before, after, tx.user_id)
    tx.guard_rule("only staff can set someone else's name", may_name)

    is_leaver = rules.leavers_follow_accounts(before, after, tx.members)
    tx.guard_rule("someone has left only while their account is disabled", is_leaver)

    is_theirs = rules.emails_follow_accounts(before, after, tx.members)
    tx.guard_rule("an email address is the one on that account", is_theirs)

    may_work = is_transcriber or rules.books_and_work_are_unchanged(before, after)
    kept_work = tx.keeps_rule("only the transcriber changes books and marks work", may_work)
    proved require kept_work

    may_pace = is_transcriber or rules.pace_is_unchanged(before, after)
    kept_pace = tx.keeps_rule("only the transcriber sets her pace", may_pace)
    proved require kept_pace

    is_own = rules.only_own_requests_changed(before, after, tx.user_id)
    kept_own = tx.keeps_rule("nobody makes, changes or withdraws another's request", is_own)
    proved require kept_own

    may_ask = not is_transcriber or rules.no_request_is_added(before, after)
    kept_asking = tx.keeps_rule("only a teacher reserves a chapter", may_ask)
    proved require kept_asking

    is_earned = rules.seniority_is_earned(before, after, tx.now)
    kept_earned = tx.keeps_rule("seniority is only earned by asking", is_earned)
    proved require kept_earned

    is_in_order = rules.stages_go_in_order(before, after)
    kept_order = tx.keeps_rule("a chapter goes through its stages in order", is_in_order)
    proved require kept_order

    is_in_turn = rules.work_keeps_its_turn(before, after)
    kept_turn = tx.keeps_rule("no chapter passes one that's in progress", is_in_turn)
    proved require kept_turn
  }

  // These are true of all the rows, and a new release tests them on the rows that it starts with.
  fn invariants(before: State, after: State, edit checks: saved_state.Checks) {
    has_book = rules.chapters_have_books(before, after)
    kept_books = checks.keeps_rule("every chapter is in a book", has_book)
    proved require kept_books

    has_chapter = rules.requests_have_chapters(before, after)
    kept_chapters = checks.keeps_rule("every request is for a listed chapter", has_chapter)
    proved require kept_chapters

    has_request = rules.copies_have_requests(before, after)
    kept_requests = checks.keeps_rule("every copy that's sent was asked for", has_request)
    proved require kept_requests

    is_finished = rules.copies_are_of_finished_chapters(before, after)
    kept_finished = checks.keeps_rule("only a finished chapter has a sent copy", is_finished)
    proved require kept_finished
  }
}
