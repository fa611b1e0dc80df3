import ./scenes/dates { day }

test "only the working days that are left count toward this week" {
  week = day("2027-03-01").through(day("2027-03-07"))
  expect week.map(today => Int(rest_of_week(52, today))) == [52, 41, 31, 20, 10, 0, 0]
}

test "a chapter that exactly fills a week is ready in it, and one more page is not" {
  room = Capacity { coming_weeks: [30], usual: 50 }
  expect room.ready_weeks([30, 1, 49, 1, 149]) == [0, 1, 1, 2, 4]
  expect room.ready_weeks([]).is_empty()
}

test "a week is named by its Monday, across a new year, until the calendar ends" {
  expect monday_of(0, day("2027-01-03")) == day("2026-12-28")
  expect monday_of(2, day("2027-01-03")) == day("2027-01-11")
  expect monday_of(9_999 * 50, day("2027-01-03")) is none
}

test "nothing is ready in a week off, and a short week is cut to the days that are left" {
  room = Capacity([10, 0, 0, 30], 50, day("2027-03-04"))
  expect room.ready_weeks([4, 1, 29, 1]) == [0, 3, 3, 4]
}
