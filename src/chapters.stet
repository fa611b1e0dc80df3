// A book's chapters, which the transcriber lists with their page counts.
import calls { Edit, Seen }
import server/backend { Staff, Tx }
import ./access
import ./correction_mail
import ./state { Chapter, ChapterNumber, Pages, State, Title }

pub data ChapterDetails { number: ChapterNumber, title: Title, pages: Pages }

pub data ListedChapter { key id: Text, details: ChapterDetails }

pub fn ChapterDetails.new(chapter: Chapter) -> ChapterDetails {
  ChapterDetails { number: chapter.number, title: chapter.title, pages: chapter.pages }
}

export mutation add(_: Staff, edit db: State, edit tx: Tx, book_id: Text, details: ChapterDetails) {
  _ = access.book(db, book_id)
  ChapterDetails { number, title, pages } = details
  check_number_is_free(db, book_id, number)
  db.chapters.insert(tx.new_id(), Chapter { book_id, number, title, pages })
}

export mutation update(
  _: Staff,
  edit db: State,
  edit tx: Tx,
  id: Text,
  change: Edit<ChapterDetails>,
) -> ChapterDetails {
  // A correction never starts, finishes or puts back a chapter, or loses its progress.
  claim every any_id: Text { db.stage_of(any_id) == (old db).stage_of(any_id) }

  // Nor does it move the chapter, and so its requests, to another book, or touch any other chapter.
  claim db.chapters.row(id)?.book_id == (old db).chapters.row(id)?.book_id
  claim db.chapters.differs_only_at(old db.chapters, id)

  saved = access.chapter(db, id)
  details = change.over(ChapterDetails(saved))
  if details.number != saved.number { check_number_is_free(db, saved.book_id, details.number) }
  ChapterDetails { number, title, pages } = details
  pages_done = saved.stage.pages_done()
  if pages <= pages_done {
    fail calls.invalid(
      "You've already done {pages_done} pages, so enter more than that.",
      field: "pages",
    )
  }

  corrected = Chapter { ..saved, number, title, pages }
  db.chapters.put(id, corrected)
  correction_mail.queue_for_chapter(edit db, edit tx, id, saved, corrected)
  details
}

export mutation remove(_: Staff, edit db: State, seen: Seen<ListedChapter>) {
  id = seen.value.id
  saved = access.chapter(db, id)
  seen.check_unchanged(ListedChapter { id, details: ChapterDetails(saved) })
  remove_unwanted(edit db, id)
}

pub fn remove_unwanted(edit db: State, id: Text) {
  check_may_remove(db, id, access.chapter(db, id))
  db.chapters.remove(id)
}

pub fn check_may_remove(db: State, id: Text, chapter: Chapter) {
  if reason_to_keep(db, id, chapter) is some(reason) {
    fail calls.invalid("Chapter {chapter.number} {reason}, so it can't be removed.")
  }
}

// A finished chapter could be listed again, and transcribed twice. Removing one that's reserved
// would be a way to withdraw a teacher's request.
pub fn reason_to_keep(db: State, id: Text, chapter: Chapter) -> Literal? {
  if chapter.stage is :finished(_) { return "is finished" }
  if access.is_reserved(db, id) { return "has been reserved" }
  if chapter.stage is :started(_) { return "is in progress" }
  none
}

fn check_number_is_free(db: State, book_id: Text, number: ChapterNumber) {
  if db.chapters.find(it => it.number, (book_id, number)) is not none {
    fail calls.invalid("This book already has a chapter {number}.", field: "number")
  }
}
