// The start that several files' scenes share. It's a Monday, the pace is 50, and every chapter has
// 25 pages. Ann reserves Biology 1 to 4, with a date and a note. Then Bo reserves Algebra 1, and
// then Cy reserves Biology 2.
import server/scenarios { TestClient }
import ../share/titles
import ./account { joined }
import ./books { BookDetails, transcriber }
import ./chapters { ChapterDetails, list_book }
import ./estimates { day }
import ./line
import ./needs { NeedDetails, no_need }
import ./pace { set_pace }
import ./requests

pub data Cast {
  tess: TestClient,
  ann: TestClient,
  bo: TestClient,
  cy: TestClient,
  biology_id: Text,
  algebra_id: Text,
  biology: List<Text>,  // the chapters' ids
  algebra: List<Text>,
}

pub const third_edition = BookDetails { title: "Biology", edition: "3rd" }

pub fn anns_need() -> NeedDetails {
  NeedDetails { needed_by: day("2027-03-03"), note: "For Mia" }
}

pub fn Cast.new() -> Cast {
  (tess, ann, bo, cy) = (transcriber(), joined("Ann"), joined("Bo"), joined("Cy"))
  set_pace(tess, 50)
  algebra = list_book(tess, "Algebra", [25])
  algebra_id = copy tess.send(Server.books.list())[0].id
  biology_id = tess.send(Server.books.add(third_edition))
  for i, title in ["Life", "Cells", "Genes", "Plants"] {
    tess.send(Server.chapters.add(biology_id, ChapterDetails { number: i + 1, title, pages: 25 }))
  }

  biology = tess.send(Server.books.one(biology_id)).chapters.map(row => row.chapter.id)
  ann.send(Server.requests.reserve(biology_id, biology, anns_need()))
  bo.send(Server.requests.reserve(algebra_id, algebra, no_need))
  cy.send(Server.requests.reserve(biology_id, [biology[1]], no_need))
  Cast { tess, ann, bo, cy, biology_id, algebra_id, biology, algebra }
}

// Each chapter's book and number, and the month and day of its week.
pub fn Cast.line_weeks(self) -> List<Text> {
  @tess.send(Server.line.whole()).places.map(it => {
    monday = it.standing.ready_week else panic("there's a pace")
    book = titles.with_edition(it.name.book, it.name.edition)
    "{book} {it.name.number}, {monday.month}/{monday.day}"
  })
}
