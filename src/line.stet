// The waiting line, as one person may see it.
import server/backend { User }
import ./access
import ./access { Requester }
import ./merging
import ./state { Chapter, PagesDone, State }

// What a chapter is called, away from its book's screen.
pub data ChapterName { book_id: Text, book: Text, edition: Text, number: Int, title: Text }

pub fn ChapterName.new(db: State, chapter: Chapter) -> ChapterName {
  book = access.book(db, chapter.book_id)
  ChapterName {
    book_id: chapter.book_id,
    book: book.title,
    edition: book.edition,
    number: chapter.number,
    title: chapter.title,
  }
}

// How far along a chapter is.
pub type Status = unreserved | waiting | started | finished

// `position` counts from 1, and is none for a chapter that isn't in the line.
pub data Standing { status: Status, position: Int? = none }

// The line at one moment. Every screen gets its positions from here, so they all agree.
pub type Schedule { standings: Map<Text, Standing> }

pub fn Schedule.new(db: State) -> Schedule {
  var standings = Map<Text, Standing>()
  for i, id in merging.line_up(db) {
    is_started = access.chapter(db, id).stage is :started(_)
    status: Status = if is_started { :started } else { :waiting }
    standings[id] = Standing { status, position: i + 1 }
  }

  Schedule { standings }
}

pub fn Schedule.standing_of(self, id: Str, chapter: Chapter) -> Standing {
  if chapter.stage is :finished(_) { return Standing { status: :finished } }
  @standings.get(id) else Standing { status: :unreserved }
}

// What the transcriber goes by when she starts a chapter.
pub data Turn { key chapter_id: Text, waiting_ahead: Int }

pub fn turn_of(db: State, chapter_id: Str) -> Turn {
  var waiting_ahead = 0
  for id, standing in Schedule(db).standings {
    if id == chapter_id { break }
    if standing.status is :waiting { waiting_ahead += 1 }
  }

  Turn { chapter_id, waiting_ahead }
}

pub data Place {
  turn: Turn,
  standing: Standing,
  name: ChapterName,
  pages: Int,
  pages_done: PagesDone,
  teacher_count: Int,
  is_mine: Bool,
  requesters: List<Requester>,  // This is empty for a teacher.
}

fn Place.new(db: State, user: User, turn: Turn, standing: Standing) -> Place {
  id = turn.chapter_id
  chapter = access.chapter(db, id)
  Place {
    turn,
    standing,
    name: ChapterName(db, chapter),
    pages: chapter.pages,
    pages_done: chapter.stage.pages_done(),
    teacher_count: access.teacher_count(db, id),
    is_mine: access.own_ticket(db, user, id) is not none,
    requesters: access.requesters(db, user, id),
  }
}

pub data Line { places: List<Place> }

export query whole(user: User, db: State) -> Line {
  var places = List<Place>(), waiting_ahead = 0
  for chapter_id, standing in Schedule(db).standings {
    places.push(Place(db, user, Turn { chapter_id, waiting_ahead }, standing))
    if standing.status is :waiting { waiting_ahead += 1 }
  }

  Line { places }
}
