// The waiting line, as one person may see it.
import server/backend { User }
import ./access
import ./access { Requester }
import ./merging
import ./state { Chapter, State }

// What a chapter is called, away from its book's screen.
pub data ChapterName { book_id: Text, book: Text, edition: Text, number: Int, title: Text }

pub fn ChapterName.new(db: State, chapter: Chapter) -> ChapterName {
  book = access.book(db, chapter.book_id)
  ChapterName {
    book_id: chapter.book_id,
    book: book.title,
    edition: book.edition,
    number: chapter.number,
    title: chapter.title,
  }
}

pub data Place {
  key chapter_id: Text,
  position: Int,  // from 1
  name: ChapterName,
  pages: Int,
  teacher_count: Int,
  is_mine: Bool,
  requesters: List<Requester>,  // This is empty for a teacher.
}

pub data Line { places: List<Place> }

export query whole(user: User, db: State) -> Line { Line { places: places(db, user) } }

pub fn places(db: State, user: User) -> List<Place> {
  var found = List<Place>()
  for i, chapter_id in merging.merge(access.wanted_chapters(db)) {
    chapter = access.chapter(db, chapter_id)
    found.push(Place {
      chapter_id,
      position: i + 1,
      name: ChapterName(db, chapter),
      pages: chapter.pages,
      teacher_count: access.teacher_count(db, chapter_id),
      is_mine: access.own_ticket(db, user, chapter_id) is not none,
      requesters: access.requesters(db, user, chapter_id),
    })
  }

  found
}
