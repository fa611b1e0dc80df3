// The starts that several files' scenes share.
import server/scenarios { TestClient }
import ../books { BookDetails }
import ../chapters { ChapterDetails }
import ../needs { NeedDetails }
import ../requests
import ./dates { day }
import ./desk { set_pace }
import ./listing { list_book }
import ./teachers { ask_for, let_wait, no_need, reserve_in }
import ./users { joined, transcriber }

// Ann asks for chapter 1, Bo for 2, Cy for 1, and Bo for 3. So the line is 1, 2, 3.
pub fn three_teachers(tess: TestClient) -> (TestClient, TestClient, TestClient, List<Text>) {
  (ann, bo, cy) = (joined("Ann"), joined("Bo"), joined("Cy"))
  ids = list_book(tess, "Biology", [24, 18, 31])
  ask_for(ann, ids[0])
  ask_for(bo, ids[1])
  ask_for(cy, ids[0])
  ask_for(bo, ids[2])
  (ann, bo, cy, ids)
}

// It's Monday, March 1, the pace is 50, and every chapter has 25 pages. Ann reserves Biology 1 to
// 4, with a date and a note. Then Bo reserves Algebra 1, and then Cy reserves Biology 2.
pub data Cast {
  tess: TestClient,
  ann: TestClient,
  bo: TestClient,
  cy: TestClient,
  biology_id: Text,
  algebra_id: Text,
  biology: List<Text>,  // the chapters' ids
  algebra: List<Text>,
}

pub const third_edition = BookDetails { title: "Biology", edition: "3rd" }

pub fn anns_need() -> NeedDetails {
  NeedDetails { needed_by: day("2027-03-03"), note: "For Mia" }
}

pub fn Cast.new() -> Cast {
  (tess, ann, bo, cy) = (transcriber(), joined("Ann"), joined("Bo"), joined("Cy"))
  set_pace(tess, 50)
  algebra = list_book(tess, "Algebra", [25])
  algebra_id = copy tess.send(Server.books.list())[0].id
  biology_id = tess.send(Server.books.add(third_edition))
  for i, title in ["Life", "Cells", "Genes", "Plants"] {
    tess.send(Server.chapters.add(biology_id, ChapterDetails { number: i + 1, title, pages: 25 }))
  }

  biology = tess.send(Server.books.one(biology_id)).chapters.map(row => row.chapter.id)
  ann.send(Server.requests.reserve(biology_id, biology, anns_need()))
  bo.send(Server.requests.reserve(algebra_id, algebra, no_need))
  cy.send(Server.requests.reserve(biology_id, [biology[1]], no_need))
  Cast { tess, ann, bo, cy, biology_id, algebra_id, biology, algebra }
}

// It's Monday, March 1, and every chapter has 25 pages. Ann reserves Biology 1 to 4, then Bo
// reserves Algebra 1 to 4, and then Cy reserves Biology 2. Nobody gives a date.
pub data TwoBooks {
  tess: TestClient,
  ann: TestClient,
  bo: TestClient,
  cy: TestClient,
  biology: List<Text>,  // the chapters' ids
  algebra: List<Text>,
}

pub fn TwoBooks.new(has_pace: Bool = true) -> TwoBooks {
  (tess, ann, bo, cy) = (transcriber(), joined("Ann"), joined("Bo"), joined("Cy"))
  if has_pace { set_pace(tess, 50) }
  biology = list_book(tess, "Biology", List.filled(4, 25))
  algebra = list_book(tess, "Algebra", List.filled(4, 25))
  reserve_in(ann, "Biology", biology)
  reserve_in(bo, "Algebra", algebra)
  reserve_in(cy, "Biology", [biology[1]])
  TwoBooks { tess, ann, bo, cy, biology, algebra }
}

// The same, once Ann has let Biology 3 and 4 wait until March 15.
pub fn TwoBooks.with_two_waits(has_pace: Bool = true) -> TwoBooks {
  cast = TwoBooks(has_pace: has_pace)
  for number in [3, 4] { let_wait(cast.ann, number, "2027-03-15") }
  cast
}
