// The textbooks that the transcriber offers.
import calls { Edit, Seen }
import fields
import unicode
import server/backend { Now, ServerZone, Staff, Tx, User }
import ../share/titles
import ./access
import ./chapters { ChapterDetails, ListedChapter }
import ./correction_mail
import ./schedule { Standing }
import ./state { Book, Edition, State, Title }

pub data BookDetails { title: Title, edition: Edition }

pub data ListedBook { key id: Text, details: BookDetails, chapter_count: Int, pages: Int }

pub data ChapterRow {
  chapter: ListedChapter,
  standing: Standing,
  teacher_count: Int,
  is_mine: Bool,
  is_only_for_leavers: Bool,
  may_remove: Bool,
}

pub ChapterRow is fields.Fields

pub data BookPage { book: ListedBook, chapters: List<ChapterRow> }

fn BookDetails.new(book: Book) -> BookDetails {
  BookDetails { title: book.title, edition: book.edition }
}

fn ListedBook.new(db: State, id: Text, book: Book) -> ListedBook {
  contents = access.chapters_of(db, id)
  ListedBook {
    id,
    details: BookDetails(book),
    chapter_count: contents.size,
    pages: contents.sum(((_, chapter)) => Int(chapter.pages)),
  }
}

export query list(_user: User, db: State) -> List<ListedBook> {
  listed = access.books(db).map(((id, book)) => ListedBook(db, id, book))
  listed.sorted_by(book => unicode.name_key(book.details.title))
}

export query one(user: User, db: State, now: Now, zone: ServerZone, id: Text) -> BookPage {
  book = ListedBook(db, id, access.book(db, id))
  (current, demand) = schedule.current(db, now, zone)
  rows = access.chapters_of(db, id).map(((chapter_id, chapter)) => ChapterRow {
    chapter: ListedChapter { id: chapter_id, details: ChapterDetails(chapter) },
    standing: current.standing_of(chapter_id, chapter),
    teacher_count: demand.teacher_count(chapter_id),
    is_mine: access.has_asked(db, user, chapter_id),
    // These would tell a teacher which chapters a leaver had asked for.
    is_only_for_leavers: access.is_transcriber(user)
      and demand.teacher_count(chapter_id) == 0
      and access.is_reserved(db, chapter_id),
    may_remove: access.is_transcriber(user)
      and chapters.reason_to_keep(db, chapter_id, chapter) is none,
  })

  BookPage { book, chapters: rows }
}

export mutation add(_: Staff, edit db: State, edit tx: Tx, details: BookDetails) -> Text {
  id = tx.new_id()
  save(edit db, id, details)
  id
}

export mutation update(
  _: Staff,
  edit db: State,
  edit tx: Tx,
  id: Text,
  change: Edit<BookDetails>,
) -> BookDetails {
  saved = access.book(db, id)
  details = change.over(BookDetails(saved))
  save(edit db, id, details)
  correction_mail.queue_for_book(edit db, edit tx, id, saved, access.book(db, id))
  details
}

export mutation remove(_: Staff, edit db: State, seen: Seen<ListedBook>) {
  id = seen.value.id
  seen.check_unchanged(ListedBook(db, id, access.book(db, id)))

  // A finished chapter is the reason to give first, since no withdrawal will free the book of it.
  for (chapter_id, chapter) in access.chapters_of(db, id) {
    if chapter.stage is :finished(_) { chapters.check_may_remove(db, chapter_id, chapter) }
  }

  for chapter_id in db.chapters.all_with_key(it => it.book, id).keys() {
    // Each chapter is as it was, or else has gone, and was waiting and not reserved.
    invariant every other: Text {
      identical(db.chapters.row(other), (old db).chapters.row(other))
        or (db.chapters.row(other) is none
          and db.requests.count_by(it => it.chapter, other) == 0
          and (old db).stage_of(other) is some(:waiting))
    }

    chapters.remove_unwanted(edit db, chapter_id)
  }

  // The proof that every chapter is in a book rests on this test.
  if db.chapters.count_by(it => it.book, id) > 0 { panic("its chapters have just been removed") }
  db.books.remove(id)
}

fn save(edit db: State, id: Str, details: BookDetails) {
  book = Book { title: details.title, edition: details.edition }
  name = as_read(book)
  if access.books(db).any(((other_id, other)) => other_id != id and as_read(other) == name) {
    fail calls.invalid("That book is already listed, in the same edition.", field: "title")
  }

  db.books.put(id, book)
}

// Books that look the same on the line get the same text. The store's own key can't be this strict,
// since two such books may already be saved.
fn as_read(book: Book) -> Text {
  titles.with_edition(plain_words(book.title), plain_words(book.edition))
}

// In lower case, with one space between words, and without the characters that don't show.
fn plain_words(text: Str) -> Text {
  var plain = ""
  for character in unicode.name_key(text).chars {
    if not unicode.is_default_ignorable(character) {
      plain.push_char(if character.is_space() { ' ' } else { character })
    }
  }

  plain.words().list().join(" ")
}
