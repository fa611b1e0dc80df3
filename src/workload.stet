// What NOTES.md says about pages and weeks, in terms of the saved rows. The claims in
// estimates.stet, merging.stet and schedule.stet hold the code to this, so it mustn't call that
// code or share its constants.
import time { Date }
import ./state { State }

// A chapter in progress counts in full, less the pages that are marked done.
pub spec fn pages_left(db: State, id: Text) -> Int {
  chapter = db.chapters.row(id) else return 0
  if chapter.stage is :started(work) { chapter.pages - work.pages_done } else { chapter.pages }
}

// Week 0 has `today` in it. The calendar ends well within a million weeks.
pub spec fn monday(today: Date, week: Int) -> Date? {
  if 0 <= week < 1_000_000 { today.monday().plus_days(7 * week) } else { none }
}

// This week and the next 27 can each have a pace of their own.
pub spec fn pace_in(db: State, today: Date, week: Int) -> Int {
  usual = db.pace else 0
  if week <= 27 and monday(today, week) is some(date) {
    db.unusual_weeks.row(date) else usual
  } else {
    usual
  }
}

// She works from Monday to Friday, and this week only has the days that are left, today included.
pub spec fn room_in(db: State, today: Date, week: Int) -> Int {
  days = if week > 0 { 5 } else { [1, 2, 3, 4, 5].count(weekday => weekday >= today.weekday()) }
  pace_in(db, today, week) * days / 5
}

// The pages that she can finish before a week begins.
pub spec fn room_before(db: State, today: Date, week: Int) -> Int {
  decreases max(week, 0)

  if week <= 0 {
    0
  } else {
    room_before(db, today, week - 1) + room_in(db, today, week - 1)
  }
}

// Whether that many pages, begun today, are finished in this week.
pub spec fn ends_in(db: State, today: Date, pages: Int, week: Int) -> Bool {
  week >= 0 and room_before(db, today, week) < pages <= room_before(db, today, week + 1)
}

// Whether the first page after that many is done in this week. With no pace, that's week 0.
pub spec fn begins_in(db: State, today: Date, pages_ahead: Int, week: Int) -> Bool {
  if db.pace is none { week == 0 } else { ends_in(db, today, pages_ahead + 1, week) }
}

// A later place never begins in an earlier week.
pub proof fn weeks_go_forward(
  db: State,
  today: Date,
  pages: Int,
  week: Int,
  more: Int,
  later: Int,
) {
  require pages <= more and begins_in(db, today, pages, week) and begins_in(db, today, more, later)
  claim week <= later

  if later < week { room_grows(db, today, later + 1, week) }
}

proof fn room_grows(db: State, today: Date, week: Int, later: Int) {
  require 0 <= week <= later
  claim room_before(db, today, week) <= room_before(db, today, later)

  if week < later { room_grows(db, today, week, later - 1) }
}

// The days from this week's Monday to a request's, or 0 if it has none or that has come.
pub spec fn days_to_wait(can_wait_until: Date?, today: Date) -> Int {
  until = can_wait_until else return 0
  max(0, until.day_number() - today.monday().day_number())
}

// There's no estimate until she has set her pace, or for a week that's past the calendar's end.
pub spec fn is_estimate(db: State, today: Date, pages: Int, estimate: Date?) -> Bool {
  if db.pace is none { return estimate is none }
  any week: Int {
    ends_in(db, today, pages, week) and estimate == monday(today, week)
  }
}

// Whatever the arithmetic says, no teacher is told to expect a chapter in a week whose working days
// are over, or in a coming week that she has taken off.
pub proof fn estimates_can_be_kept(db: State, today: Date, pages: Int, promised: Date) {
  require is_estimate(db, today, pages, promised)
  claim promised.day_number() + 4 >= today.day_number()
  claim if promised.day_number() < today.monday().day_number() + 28 * 7 {
    db.unusual_weeks.row(promised) != 0
  }
}
