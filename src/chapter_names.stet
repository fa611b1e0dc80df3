// What a chapter is called away from its book's screen, as on the line, under Copies and in mail.
import ../share/titles
import ./access
import ./state { Chapter, State }

pub data ChapterName { book_id: Text, book: Text, edition: Text, number: Int, title: Text }

pub fn ChapterName.new(db: State, chapter: Chapter) -> ChapterName {
  book = access.book_of(db, chapter)
  ChapterName {
    book_id: chapter.book_id,
    book: book.title,
    edition: book.edition,
    number: chapter.number,
    title: chapter.title,
  }
}

// How mail names it.
pub fn ChapterName.in_full(self) -> Text {
  "{titles.with_edition(@book, @edition)}, chapter {@number} ({@title})"
}
