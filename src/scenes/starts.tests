// The starts that several files' scenes share.
import server/scenarios { TestClient }
import ../needs { NeedDetails }
import ./dates { day }
import ./desk { set_pace }
import ./listing { SceneBook, list_book }
import ./teachers { ask_for, let_wait }
import ./users { joined, transcriber }

// Ann asks for chapter 1, Bo for 2, Cy for 1, and Bo for 3. So the line is 1, 2, 3.
pub fn three_teachers(tess: TestClient) -> (TestClient, TestClient, TestClient, SceneBook) {
  (ann, bo, cy) = (joined("Ann"), joined("Bo"), joined("Cy"))
  biology = list_book(tess, "Biology", [24, 18, 31])
  ask_for(ann, biology, [1])
  ask_for(bo, biology, [2])
  ask_for(cy, biology, [1])
  ask_for(bo, biology, [3])
  (ann, bo, cy, biology)
}

// It's Monday, March 1, the pace is 50, and every chapter has 25 pages. Ann reserves Biology 1 to
// 4, with a date and a note. Then Bo reserves Algebra 1, and then Cy reserves Biology 2.
pub data Cast {
  tess: TestClient,
  ann: TestClient,
  bo: TestClient,
  cy: TestClient,
  biology: SceneBook,
  algebra: SceneBook,
}

pub fn anns_need() -> NeedDetails {
  NeedDetails { needed_by: day("2027-03-03"), note: "For Mia" }
}

pub const casts_line: List<Text> = [
  "03-01: Biology (3rd) 1, 2",
  "03-08: Biology (3rd) 3, 4",
  "03-15: Algebra 1",
]

pub fn Cast.new() -> Cast {
  (tess, ann, bo, cy) = (transcriber(), joined("Ann"), joined("Bo"), joined("Cy"))
  set_pace(tess, 50)
  algebra = list_book(tess, "Algebra", [25])
  titles: [Str] = ["Life", "Cells", "Genes", "Plants"]
  biology = list_book(tess, "Biology", List.filled(4, 25), edition: "3rd", titles: titles)
  ask_for(ann, biology, need: anns_need())
  ask_for(bo, algebra)
  ask_for(cy, biology, [2])
  Cast { tess, ann, bo, cy, biology, algebra }
}

// It's Monday, March 1, and every chapter has 25 pages. Ann reserves Biology 1 to 4, then Bo
// reserves Algebra 1 to 4, and then Cy reserves Biology 2. Nobody gives a date.
pub data TwoBooks {
  tess: TestClient,
  ann: TestClient,
  bo: TestClient,
  cy: TestClient,
  biology: SceneBook,
  algebra: SceneBook,
}

pub fn TwoBooks.new(has_pace: Bool = true) -> TwoBooks {
  (tess, ann, bo, cy) = (transcriber(), joined("Ann"), joined("Bo"), joined("Cy"))
  if has_pace { set_pace(tess, 50) }
  biology = list_book(tess, "Biology", List.filled(4, 25))
  algebra = list_book(tess, "Algebra", List.filled(4, 25))
  ask_for(ann, biology)
  ask_for(bo, algebra)
  ask_for(cy, biology, [2])
  TwoBooks { tess, ann, bo, cy, biology, algebra }
}

// The same, once Ann has let Biology 3 and 4 wait until March 15.
pub fn TwoBooks.with_two_waits(has_pace: Bool = true) -> TwoBooks {
  cast = TwoBooks(has_pace: has_pace)
  for number in [3, 4] { let_wait(cast.ann, number, "2027-03-15") }
  cast
}
