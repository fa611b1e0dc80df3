// Reading the line back.
import time
import server/scenarios { TestClient }
import ../line
import ./dates { day }

// The chapters' numbers, from the front of the line.
pub fn order(client: TestClient) -> List<Int> {
  client.send(Server.line.whole()).places.map(place => place.name.number)
}

// The Monday of each chapter's week, from the front of the line.
pub fn ready_weeks(client: TestClient) -> List<Text> {
  places = client.send(Server.line.whole()).places
  places.map(place => place.standing.ready_week.map(monday => "{monday}") else "none")
}

// Each chapter's initial and number, and after each week's chapters, the day in March of its
// Monday.
pub fn line_of(client: TestClient) -> Text {
  places = client.send(Server.line.whole()).places
  var words = List<Text>()
  for i, place in places {
    week = place.standing.ready_week
    words.push("{place.name.book[..1]}{place.name.number}")
    if week is some(monday) and places.get(i + 1)?.standing.ready_week != week {
      words.push("({time.days_between(day("2027-02-28"), monday)})")
    }
  }

  words.join(" ")
}
