// The waiting line, as one person may see it.
import time { Date }
import server/backend { Now, ServerZone, User }
import ./access
import ./account
import ./merging
import ./needs { NeedDetails }
import ./schedule { Standing }
import ./state { Chapter, PagesOrZero, State }

// What a chapter is called, away from its book's screen.
pub data ChapterName { book_id: Text, book: Text, edition: Text, number: Int, title: Text }

pub fn ChapterName.new(db: State, chapter: Chapter) -> ChapterName {
  book = access.book(db, chapter.book_id)
  ChapterName {
    book_id: chapter.book_id,
    book: book.title,
    edition: book.edition,
    number: chapter.number,
    title: chapter.title,
  }
}

// What the transcriber goes by when she starts a chapter.
pub data Turn { key chapter_id: Text, waiting_ahead: Int }

pub fn turn_of(db: State, chapter_id: Str) -> Turn {
  waiting = merging.line_up(db).filter(id => access.chapter(db, id).stage is :waiting)
  Turn { chapter_id, waiting_ahead: waiting.find(chapter_id) else waiting.size }
}

pub data Requester { name: Text, need: NeedDetails, may_be_late: Bool }

pub data Place {
  turn: Turn,
  standing: Standing,
  name: ChapterName,
  pages: Int,
  pages_done: PagesOrZero,
  teacher_count: Int,
  is_mine: Bool,
  requesters: List<Requester>,  // This is empty for a teacher.
}

fn Place.new(db: State, user: User, turn: Turn, standing: Standing, day: Date) -> Place {
  id = turn.chapter_id
  chapter = access.chapter(db, id)
  requesters = access.requests_for(db, user, id).map(((_, request)) => {
    need = NeedDetails(access.need(user, request))
    may_be_late = standing.may_miss(need.needed_by, day)
    Requester { name: account.name_of(db, request.teacher_id), need, may_be_late }
  })

  Place {
    turn,
    standing,
    name: ChapterName(db, chapter),
    pages: chapter.pages,
    pages_done: chapter.stage.pages_done(),
    teacher_count: access.teacher_count(db, id),
    is_mine: access.own_ticket(db, user, id) is not none,
    requesters,
  }
}

pub data Line { places: List<Place>, pace: Int?, this_week: Date, weeks_off: List<Date> }

export query whole(user: User, db: State, now: Now, zone: ServerZone) -> Line {
  current = schedule.current(db, now, zone)
  var places = List<Place>(), waiting_ahead = 0
  for chapter_id, standing in current.standings {
    places.push(Place(db, user, Turn { chapter_id, waiting_ahead }, standing, current.day))
    if standing.status is :waiting { waiting_ahead += 1 }
  }

  weeks_off = schedule.plannable_weeks(current.day).filter(it => db.unusual_weeks.get(it) == 0)
  Line { places, pace: db.pace, this_week: current.day.monday(), weeks_off }
}
