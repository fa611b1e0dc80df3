// What the transcriber does to her pace and to the chapters in the line.
import calls { Edit, Seen }
import server/scenarios { TestClient }
import ../state { Pace }
import ../line { Turn }
import ../pace
import ../work { Setback }

pub fn set_pace(tess: TestClient, pages: Pace) {
  _ = tess.send(Server.pace.set_usual(Edit.of(tess.send(Server.pace.usual()), some(pages))))
}

pub fn seen_turn(client: TestClient, chapter_id: Str) -> Seen<Turn> {
  places = client.send(Server.line.whole()).places.filter(it => it.turn.chapter_id == chapter_id)
  Seen.of(places[0].turn)
}

pub fn seen_setback(
  chapter_id: Str,
  pages_lost: Int = 0,
  leaves_line: Bool = false,
) -> Seen<Setback> {
  Seen.of(Setback { chapter_id, pages_lost, leaves_line })
}

pub fn begin(tess: TestClient, chapter_id: Str) {
  tess.send(Server.work.start(seen_turn(tess, chapter_id)))
}

pub fn complete(tess: TestClient, chapter_id: Str) {
  begin(tess, chapter_id)
  tess.send(Server.work.finish(chapter_id))
}
