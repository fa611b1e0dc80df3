// These scenes start on data that an earlier release saved, in a scene that began with the Cast.
import calls { Edit }
import server/scenarios { TestClient, checkpoint, kill, set_peer, start, wait }
import ./books { BookDetails, ListedBook }
import ./line
import ./main { play_on }
import ./scenes/mailbox { bodies_for, correction_closing, news_for }
import ./scenes/starts { anns_need, casts_line }
import ./scenes/teachers { no_need }
import ./scenes/the_line { line_of }
import ./scenes/users { set_left, signed_in }

with scenarios

// From before `State.leavers`, with Ann disabled. The log's padding has been cut off.
const old_store = embed "old_store/"

// From before `State.corrections`. The relay refused the news of a 4th edition for good. With it
// down, Biology then became the 5th edition. Five minutes later, chapter 2 became "The Cell", the
// book became the 3rd edition again, and Algebra 1 was finished.
const old_mail = embed "old_mail/"

// Without `autostart`, the scene starts the server.
fn play_on_old(saved: [(Str, [u8])], autostart: Bool = true, scene: fn()) {
  paths = saved.map(((name, _)) => "data/{name}")
  play_on(
    List.filled_by(saved.size, at => (paths[at][..], saved[at].1)),
    autostart: autostart,
    scene,
  )
}

// Each scene numbers its keys alike, so the usual one would look like a repeat of a saved call.
fn tess_for_one_change() -> TestClient {
  signed_in("Tess").with_header("idempotency-key", "since-the-upgrade")
}

test "the requests of someone whom an earlier release disabled are set aside too" {
  play_on_old(old_store, () => {
    expect line_of(signed_in("Bo")) == ["03-01: Algebra 1, Biology (3rd) 2"]
    set_left(tess_for_one_change(), "Ann", false)
    kill()
    start([])
    expect line_of(signed_in("Bo")) == casts_line
  })
}

test "a request that an earlier release saved has no Monday" {
  play_on_old(old_store, () => {
    places = signed_in("Tess").send(Server.line.whole()).places
    expect places.flat_map(place => place.requesters.map(it => it.need))
      == [no_need, anns_need(), no_need]
  })
}

test "the transcriber sees the addresses of teachers whom an earlier release invited" {
  play_on_old(old_store, () => {
    places = signed_in("Tess").send(Server.line.whole()).places
    expect places.flat_map(place => place.requesters.map(it => (it.email, it.has_left)))
      == [("bo@example.com", false), ("ann@example.com", true), ("cy@example.com", false)]
  })
}

test "mail that an earlier release left waiting is sent once, in order, and ahead of new mail" {
  play_on_old(old_mail, autostart: false, () => {
    since = checkpoint()
    set_peer("smtp", :down)
    start([])
    wait(1s)
    tess = tess_for_one_change()
    ListedBook { id, details, .. } = copy tess.send(Server.books.list())[1]
    _ = tess.send(Server.books.update(id, Edit.of(details, BookDetails {
      ..details,
      edition: "4th",
    })))

    kill()
    start([])
    set_peer("smtp", :ok)
    wait(1h)
    expected: List<Text> = [
      "Biology (4th) is now listed as Biology (5th).",
      "Biology (5th), chapter 2 (Cells) is now listed as Biology (5th), chapter 2 (The Cell).",
      "Biology (5th) is now listed as Biology (3rd).",
      "Biology (3rd) is now listed as Biology (4th).",
    ]
    expect news_for("ann", since) == expected and news_for("cy", since) == expected
    expect bodies_for("cy", since) == expected.map(it => "{it}\n\n{correction_closing}")
    expect news_for("bo", since) == ["Algebra, chapter 1 (Algebra 1) is finished."]
  })
}
