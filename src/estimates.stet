// How much the transcriber can do each week, and so when each chapter in the line will be ready.
// Weeks are counted from this one, which is week 0.
import time { Date }
import ./state { Pace, Pages, PagesOrZero, State }
import ./workload

// What the transcriber can still finish in each of the coming weeks, and in every week after them.
pub data Capacity { coming_weeks: List<Size>, usual: Pace }

// `whole_weeks` has the pages for each of the coming weeks, starting with all of this one.
pub fn Capacity.new(whole_weeks: [PagesOrZero], usual: Pace, today: Date) -> Capacity {
  claim result.usual == usual
  claim result.in_week(0) == rest_of_week(whole_weeks.first() else usual, today)
  claim every week: Int {
    if week > 0 { result.in_week(week) == (whole_weeks.get(week) else usual) }
  }

  var coming_weeks: List<Size> = [rest_of_week(whole_weeks.first() else usual, today)]
  for week in 1..whole_weeks.size { coming_weeks.push(whole_weeks[week]) }
  Capacity { coming_weeks, usual }
}

// She works from Monday to Friday, and today still counts.
fn rest_of_week(pages: PagesOrZero, today: Date) -> Size { pages * max(0, 6 - today.weekday()) / 5 }

pub spec fn Capacity.in_week(self, week: Int) -> Int {
  if 0 <= week < @coming_weeks.size { @coming_weeks[week] } else { @usual }
}

// The pages that she can finish between now and the end of a week.
pub spec fn Capacity.through(self, week: Int) -> Int {
  planned = min(week + 1, @coming_weeks.size)
  @coming_weeks[..planned].sum() + (week + 1 - planned) * @usual
}

// Whether `week` is the first by whose end she can finish that many pages.
pub spec fn Capacity.is_first_week(self, week: Int, pages: Int) -> Bool {
  week >= 0 and @through(week) >= pages and (week == 0 or @through(week - 1) < pages)
}

pub fn Capacity.week_for(self, pages: Int) -> Int {
  require pages > 0
  claim @is_first_week(result, pages)

  var left = pages
  for week, available in @coming_weeks {
    if left <= available { return week }
    left -= available
  }

  @coming_weeks.size + (left - 1) / @usual
}

// Given the pages that are left of each chapter in the line, returns the week that each is ready.
pub fn Capacity.ready_weeks(self, pages_left: [Pages]) -> List<Int> {
  claim result.size == pages_left.size
  claim every i in 0..result.size { @is_first_week(result[i], pages_left[..i + 1].sum()) }

  // Nobody is promised a week in the past, or an earlier one than a chapter that's ahead of theirs.
  claim every week in result { week >= 0 }
  claim every i in 1..result.size { result[i - 1] <= result[i] }

  var weeks = List<Int>(), total = 0
  for pages in pages_left {
    total += pages
    weeks.push(@week_for(total))
  }

  weeks
}

// The Monday of a week, or none if that's past the end of the calendar.
pub fn monday_of(week: Int, today: Date) -> Date? { today.monday().plus_days(week * 7) }

// ## From the saved pace

// This is none until she has set her pace.
pub fn capacity(db: State, day: Date) -> Capacity? {
  claim (result is none) == (db.pace is none)
  claim if result is some(room) {
    every week: Int {
      if week >= 0 {
        room.through(week - 1) == workload.room_before(db, day, week)
      }
    }
  }

  room = try weekly_capacity(db, day)
  prove every week: Int {
    if week >= 0 {
      room.through(week - 1) == workload.room_before(db, day, week)
    }
  } by {
    rooms_agree(room, db, day, week)
  }

  room
}

fn weekly_capacity(db: State, day: Date) -> Capacity? {
  claim (result is none) == (db.pace is none)
  claim if result is some(room) {
    every week: Int {
      if week >= 0 { room.in_week(week) == workload.room_in(db, day, week) }
    }
  }

  usual = try db.pace
  whole_weeks: List<PagesOrZero> =
    plannable_weeks(day).map(monday => db.unusual_weeks.get(monday) else usual)
  prove [1, 2, 3, 4, 5].count(weekday => weekday >= day.weekday()) == max(0, 6 - day.weekday())
  Capacity(whole_weeks, usual, day)
}

proof fn rooms_agree(room: Capacity, db: State, day: Date, weeks: Int) {
  require every week: Int {
    if week >= 0 { room.in_week(week) == workload.room_in(db, day, week) }
  }

  require weeks >= 0
  claim room.through(weeks - 1) == workload.room_before(db, day, weeks)

  if weeks > 0 { rooms_agree(room, db, day, weeks - 1) }
}

// The week in which the first page after that many is done. With no pace, it's this one.
pub fn opening_week(room: Capacity?, pages_ahead: Int) -> Int {
  require pages_ahead >= 0
  claim if room is some(known) { known.is_first_week(result, pages_ahead + 1) } else { result == 0 }

  if room is some(known) { known.week_for(pages_ahead + 1) } else { 0 }
}

// The Mondays of the weeks that can have a pace of their own, starting with this one.
pub fn plannable_weeks(day: Date) -> List<Date> {
  claim result.size <= 28
  claim every week in 0..28 { result.get(week) == workload.monday(day, week) }

  var mondays = List<Date>()
  for week in 0..28 { mondays.push(monday_of(week, day) else break) }
  mondays
}
