// Reading the line back.
import server/scenarios { TestClient }
import ../../share/titles
import ../line

// The line from its front, with an item for each week, as in "03-08: Biology (3rd) 3, 4, Algebra
// 1". A week is named by its Monday, and 2027 is left out. With no pace, there's one item and no
// week.
pub fn line_of(client: TestClient) -> List<Text> {
  places = client.send(Server.line.whole()).places
  var weeks = List<Text>()
  for i, place in places {
    (name, week) = (place.name, place.standing.ready_week)
    chapter = "{titles.with_edition(name.book, name.edition)} {name.number}"
    if i == 0 or places[i - 1].standing.ready_week != week {
      heading = week.map(monday => "{monday}: ".replace("2027-", "")) else ""
      weeks.push(heading + chapter)
    } else if places[i - 1].name.book_id == name.book_id {
      weeks[weeks.size - 1] += ", {name.number}"
    } else {
      weeks[weeks.size - 1] += ", {chapter}"
    }
  }

  weeks
}
