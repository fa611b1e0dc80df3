// How many pages the transcriber can finish each week.
import calls { Edit }
import time { Date }
import server/backend { Now, ServerZone, Staff }
import ./estimates
import ./schedule
import ./state { State }

pub type Pace = state.Pace
pub type PagesOrZero = state.PagesOrZero

// This is none until she has first said.
export query usual(_: Staff, db: State) -> Pace? { db.pace }

export mutation set_usual(_: Staff, edit db: State, change: Edit<Pace?>) -> Pace? {
  db.pace = change.over(db.pace) else fail calls.invalid("Enter from 1 to 9,999 pages.")
  db.pace
}

// `pages` is none for a usual week.
pub data PlannedWeek { key monday: Date, pages: PagesOrZero? }

export query weeks(_: Staff, db: State, now: Now, zone: ServerZone) -> List<PlannedWeek> {
  mondays = estimates.plannable_weeks(schedule.today(now, zone))
  mondays.map(monday => PlannedWeek { monday, pages: db.unusual_weeks.get(monday) })
}

export mutation set_week(
  _: Staff,
  edit db: State,
  now: Now,
  zone: ServerZone,
  monday: Date,
  change: Edit<PagesOrZero?>,
) -> PagesOrZero? {
  if not estimates.plannable_weeks(schedule.today(now, zone)).has(monday) {
    fail calls.invalid("That week is over, or is too far off to plan. Choose one that's shown.")
  }

  pages = change.over(db.unusual_weeks.get(monday))
  match pages {
    some(count) => db.unusual_weeks.put(monday, count)
    none => db.unusual_weeks.remove(monday)
  }

  pages
}
