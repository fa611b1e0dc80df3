// When each chapter in the line will be ready. Weeks are counted from this one, which is week 0.
import time { Date }
import ./state { Pace, Pages, PagesOrZero }

// What the transcriber can still finish in each of the coming weeks, and in every week after them.
pub data Capacity { coming_weeks: List<Size>, usual: Pace }

// `whole_weeks` has the pages for each of the coming weeks, starting with all of this one.
pub fn Capacity.new(whole_weeks: [PagesOrZero], usual: Pace, today: Date) -> Capacity {
  claim result.usual == usual
  claim result.in_week(0) == rest_of_week(whole_weeks.first() else usual, today)
  claim every week: Int {
    if week > 0 { result.in_week(week) == (whole_weeks.get(week) else usual) }
  }

  var coming_weeks: List<Size> = [rest_of_week(whole_weeks.first() else usual, today)]
  for week in 1..whole_weeks.size { coming_weeks.push(whole_weeks[week]) }
  Capacity { coming_weeks, usual }
}

// She works from Monday to Friday, and today still counts.
fn rest_of_week(pages: PagesOrZero, today: Date) -> Size { pages * max(0, 6 - today.weekday()) / 5 }

pub spec fn Capacity.in_week(self, week: Int) -> Int {
  if 0 <= week < @coming_weeks.size { @coming_weeks[week] } else { @usual }
}

// The pages that she can finish between now and the end of a week.
pub spec fn Capacity.through(self, week: Int) -> Int {
  planned = min(week + 1, @coming_weeks.size)
  @coming_weeks[..planned].sum() + (week + 1 - planned) * @usual
}

// Whether `week` is the first by whose end she can finish that many pages.
pub spec fn Capacity.is_first_week(self, week: Int, pages: Int) -> Bool {
  week >= 0 and @through(week) >= pages and (week == 0 or @through(week - 1) < pages)
}

pub fn Capacity.week_for(self, pages: Int) -> Int {
  require pages > 0
  claim @is_first_week(result, pages)

  var left = pages
  for week, available in @coming_weeks {
    if left <= available { return week }
    left -= available
  }

  @coming_weeks.size + (left - 1) / @usual
}

// Given the pages that are left of each chapter in the line, returns the week that each is ready.
pub fn Capacity.ready_weeks(self, pages_left: [Pages]) -> List<Int> {
  claim result.size == pages_left.size
  claim every i in 0..result.size { @is_first_week(result[i], pages_left[..i + 1].sum()) }

  // Nobody is promised a week in the past, or an earlier one than a chapter that's ahead of theirs.
  claim every week in result { week >= 0 }
  claim every i in 1..result.size { result[i - 1] <= result[i] }

  var weeks = List<Int>(), total = 0
  for pages in pages_left {
    total += pages
    weeks.push(@week_for(total))
  }

  weeks
}

// The Monday of a week, or none if that's past the end of the calendar.
pub fn monday_of(week: Int, today: Date) -> Date? { today.monday().plus_days(week * 7) }
