import ./state { Chapter }
import ./scenes/dates { day }

// Few chapters and weeks, so that generated requests often share one.
type Wanted = a | b | c | d
type Weeks = Int where 0 <= it <= 5
type Pages = Int where 1 <= it <= 30

fn one_book(page_counts: [Pages] = [10, 10, 10, 10]) -> State {
  var db = State {}
  for i, wanted in Wanted.all {
    db.chapters.insert(wanted.name, Chapter {
      book_id: "book",
      number: i,
      title: "Cells",
      pages: page_counts[i],
    })
  }

  db
}

fn asks_for(requests: [(Wanted, Weeks)]) -> List<Ask> {
  List.filled_by(requests.size, i => Ask {
    ticket: i,
    chapter_id: requests[i].0.name,
    wait: 7 * requests[i].1,
  })
}

// The line when no request can wait.
fn merge(chapters: [Wanted]) -> List<Text> {
  line_up(one_book(), asks_for(chapters.map(it => (it, Weeks(0)))), day("2027-03-01")).chapter_ids
}

expect merge([]).is_empty()
expect merge([:c, :a, :c, :d, :a]) == ["c", "a", "d"]

test "if none can wait, a new request never moves a chapter" (
  earlier: List<Wanted>,
  newest: Wanted,
) {
  (before, after) = (merge(earlier), merge(earlier + [newest]))
  expect after[..before.size] == before[..]
}

test "if none can wait, a withdrawal never delays another chapter, or advances its own" (
  senior: List<Wanted>,
  withdrawn: Wanted,
  junior: List<Wanted>,
) {
  before = merge(senior + [withdrawn] + junior)
  for position, id in merge(senior + junior) {
    was = before.find(id) else panic("a withdrawal added a chapter")
    expect if id == withdrawn.name { position >= was } else { position <= was }
  }
}

// This is what makes a teacher's message true, before they withdraw.
test "a withdrawal never advances its chapter, and moves nothing unless it gave that its place" (
  requests: [(Wanted, Weeks); 7],
  page_counts: [Pages; 4],
  pace: Pages?,
) {
  var db = one_book(page_counts)
  db.pace = pace.map(it => it)
  (asks, today) = (asks_for(requests), day("2027-03-03"))
  before = line_up(db, asks, today)
  for withdrawn in asks {
    (id, after) = (withdrawn.chapter_id, line_up(db, asks.filter(it => it != withdrawn), today))
    was = before.chapter_ids.find(id) else panic("a wanted chapter has no place")
    if after.chapter_ids.find(id) is some(position) { expect position >= was }
    if before.givers.get(id) != withdrawn.ticket { expect after == before }
  }
}
