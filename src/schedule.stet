// Where each chapter stands on a given day. Every screen gets its positions and weeks from here, so
// they all agree.
import time { Date }
import server/backend { Now, ServerZone }
import ./access
import ./estimates
import ./merging { Demand }
import ./state { Chapter, Pages, State }
import ./workload

// How far along a chapter is.
pub type Status = unreserved | waiting | started | finished

// Only a chapter that's in the line has a `position`, which counts from 1. It also has a
// `ready_week`, which is a Monday, once the transcriber has set her pace.
pub data Standing { status: Status, position: Int? = none, ready_week: Date? = none }

// A chapter may be ready on any working day of its week, so only the Friday is safe to count on.
pub fn Standing.may_miss(self, needed_by: Date?, day: Date) -> Bool {
  needed = needed_by else return false
  if @status is :finished { return false }
  needed < (@ready_week?.plus_days(4) else day)
}

pub type Schedule { pub readonly day: Date, pub readonly standings: Map<Text, Standing> }

// The service's own date, which is the same for everyone who asks.
pub fn today(now: Now, zone: ServerZone) -> Date { zone.to_local(now).date }

// `chapter_ids` is a line, from its front.
pub fn Schedule.new(db: State, chapter_ids: [Text], day: Date) -> Schedule {
  proved require merging.has_no_repeats(chapter_ids)
  claim succeeds == every id in chapter_ids { db.stage_of(id) is not none }
  claim if succeeds { result.is_for(db, chapter_ids, day) }

  chapters = chapter_ids.map(id => access.chapter(db, id))
  pages_left = chapters.map(chapter => chapter.pages_left())
  weeks = week_numbers(db, pages_left, day)
  var standings = Map<Text, Standing>()
  for i, chapter in chapters {
    invariant standings.keys() == chapter_ids[..i]
    invariant every at in 0..i {
      standings.get(chapter_ids[at]) is some(standing) and standing.is_for(db, chapter_ids, at, day)
    }

    prove pages_left[..i + 1].sum() == chapter_ids[..i + 1].sum(id => workload.pages_left(db, id))
    standings[chapter_ids[i]] = Standing {
      status: if chapter.stage is :started(_) { :started } else { :waiting },
      position: i + 1,
      ready_week: if weeks is some(known) { estimates.monday_of(known[i], day) } else { none },
    }
  }

  Schedule { day, standings }
}

// Whether it has just this line's chapters, in order, and each has the right standing.
spec fn Schedule.is_for(self, db: State, line: [Text], day: Date) -> Bool {
  @day == day and @standings.keys() == line and every at, id in line {
    @standings.get(id) is some(standing) and standing.is_for(db, line, at, day)
  }
}

// A chapter's week is the one in which she gets through it and all that's ahead of it.
spec fn Standing.is_for(self, db: State, line: [Text], at: Int, day: Date) -> Bool {
  require 0 <= at < line.size

  is_started = db.stage_of(line[at]) is some(:started(_))
  pages = line[..at + 1].sum(id => workload.pages_left(db, id))
  @position == at + 1
    and @status == (if is_started { Status.started } else { Status.waiting })
    and workload.is_estimate(db, day, pages, @ready_week)
}

pub fn current(db: State, now: Now, zone: ServerZone) -> (Schedule, Demand) {
  claim succeeds
    and result.0.is_for(db, merging.current(db, today(now, zone)).chapter_ids, today(now, zone))
  claim succeeds and every id: Text {
    result.1.teacher_count(id)
      == merging.asks_in(db, today(now, zone)).count(it => it.chapter_id == id)
  }

  (line, demand) = merging.line_and_demand(db, today(now, zone))
  (Schedule(db, line, today(now, zone)), demand)
}

// The week in which each chapter is ready, where this one is 0.
fn week_numbers(db: State, pages_left: [Pages], day: Date) -> List<Int>? {
  claim (result is none) == (db.pace is none)
  claim if result is some(weeks) {
    weeks.size == pages_left.size
      and every i, week in weeks { workload.ends_in(db, day, pages_left[..i + 1].sum(), week) }
  }

  room = try estimates.capacity(db, day)
  room.ready_weeks(pages_left)
}

pub fn Schedule.standing_of(self, id: Str, chapter: Chapter) -> Standing {
  if chapter.stage is :finished(_) { return Standing { status: :finished } }
  @standings.get(id) else Standing { status: :unreserved }
}
