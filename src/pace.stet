// How many pages the transcriber can finish each week.
import calls { Edit }
import server/backend { Staff }
import ./state { State }

pub type Pace = state.Pace

// This is none until she has first said.
export query usual(_: Staff, db: State) -> Pace? { db.pace }

export mutation set_usual(_: Staff, edit db: State, change: Edit<Pace?>) -> Pace? {
  db.pace = change.over(db.pace) else fail calls.invalid("Enter from 1 to 9,999 pages.")
  db.pace
}
