// Where each chapter stands on a given day. Every screen gets its positions and weeks from here, so
// they all agree.
import time { Date }
import server/backend { Now, ServerZone }
import ./access
import ./estimates { Capacity }
import ./merging
import ./state { Chapter, PagesOrZero, State }

// How far along a chapter is.
pub type Status = unreserved | waiting | started | finished

// Only a chapter that's in the line has a `position`, which counts from 1. It also has a
// `ready_week`, which is a Monday, once the transcriber has set her pace.
pub data Standing { status: Status, position: Int? = none, ready_week: Date? = none }

// A chapter may be ready on any working day of its week, so only the Friday is safe to count on.
pub fn Standing.may_miss(self, needed_by: Date?, day: Date) -> Bool {
  needed = needed_by else return false
  if @status is :finished { return false }
  needed < (@ready_week?.plus_days(4) else day)
}

pub type Schedule { pub readonly day: Date, pub readonly standings: Map<Text, Standing> }

// The service's own date, which is the same for everyone who asks.
pub fn today(now: Now, zone: ServerZone) -> Date { zone.to_local(now).date }

pub fn Schedule.new(db: State, chapter_ids: [Text], day: Date) -> Schedule {
  chapters = chapter_ids.map(id => access.chapter(db, id))
  weeks = capacity(db, day)?.ready_weeks(chapters.map(chapter => chapter.pages_left()))
  var standings = Map<Text, Standing>()
  for i, chapter in chapters {
    standings[chapter_ids[i]] = Standing {
      status: if chapter.stage is :started(_) { :started } else { :waiting },
      position: i + 1,
      ready_week: if weeks is some(known) { estimates.monday_of(known[i], day) } else { none },
    }
  }

  Schedule { day, standings }
}

pub fn current(db: State, now: Now, zone: ServerZone) -> Schedule {
  Schedule(db, merging.line_up(db), today(now, zone))
}

fn capacity(db: State, day: Date) -> Capacity? {
  usual = try db.pace
  whole_weeks: List<PagesOrZero> =
    plannable_weeks(day).map(monday => db.unusual_weeks.get(monday) else usual)
  Capacity(whole_weeks, usual, day)
}

// The Mondays of the weeks that can have a pace of their own, starting with this one.
pub fn plannable_weeks(day: Date) -> List<Date> {
  List.filled_by(28, week => week).filter_map(week => estimates.monday_of(week, day))
}

pub fn Schedule.standing_of(self, id: Str, chapter: Chapter) -> Standing {
  if chapter.stage is :finished(_) { return Standing { status: :finished } }
  @standings.get(id) else Standing { status: :unreserved }
}
