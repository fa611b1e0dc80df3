// What becomes of a teacher's requests while their account is disabled.
import calls { Seen }
import test_tabs { css }
import time
import server/scenarios { TestClient, kill, start }
import ./account { signed_in }
import ./books { ChapterRow }
import ./cast { Cast, anns_need }
import ./estimates { day }
import ./line { Turn }
import ./main { play, play_on }
import ./needs { no_need }
import ./people { id_of, set_left }
import ./reservations { give_up, reservation }
import ./requests
import ./work
import ./chapters

with scenarios

// Each chapter in the line, and how many weeks away it is.
fn line_of(client: TestClient) -> List<(Text, Int)> {
  whole = client.send(Server.line.whole())
  whole.places.map(place => {
    monday = place.standing.ready_week else panic("the pace is set")
    ("{place.name.book} {place.name.number}", time.days_between(whole.this_week, monday) / 7)
  })
}

const at_the_start: List<(Text, Int)> = [
  ("Biology 1", 0), ("Biology 2", 0), ("Biology 3", 1), ("Biology 4", 1), ("Algebra 1", 2),
]

const without_ann: List<(Text, Int)> = [("Algebra 1", 0), ("Biology 2", 0)]

test "a leaver's requests hold no place, take no time and aren't counted" with test_tabs {
  play(() => {
    Cast { tess, bo, cy, biology_id, biology, .. } = Cast()
    expect line_of(bo) == at_the_start
    tess.open_tab("/people").click("Disable ann@example.com")
    expect line_of(bo) == without_ann

    tab = cy.open_tab("/mine")
    expect tab.texts(css("td.wanted")) == ["You"]
    tab.click("Withdraw Biology (3rd), chapter 2")
    expect tab.has_text(css("dialog"), "Nobody else wants it, so it leaves the line.")
    forecast = bo.send(Server.requests.forecast(biology_id, [biology[3]]))
    expect forecast == :ready_in(day("2027-03-08"))
  })
}

test "a chapter that only a leaver asked for can't be started or removed" {
  play(() => {
    Cast { tess, biology_id, biology, .. } = Cast()
    set_left(tess, "Ann", true)
    starting = Server.work.start(Seen.of(Turn { chapter_id: biology[2], waiting_ahead: 2 }))
    expect tess.send(starting) fails e
      and e.message == "Nobody is waiting for that chapter any more."

    page = tess.send(Server.books.one(biology_id))
    expect page.chapters.all(row => not row.may_remove)
    expect tess.send(Server.chapters.remove(Seen.of(page.chapters[2].chapter))) fails e
      and e.message == "Chapter 3 has been reserved, so it can't be removed."
    expect tess.send(Server.books.remove(Seen.of(page.book))) fails e
      and e.message.contains("has been reserved")
  })
}

test "a teacher can't tell a chapter that a leaver asked for from one that nobody did" {
  play(() => {
    Cast { tess, ann, bo, biology_id, .. } = Cast()
    give_up(ann, 3)
    set_left(tess, "Ann", true)
    rows = bo.send(Server.books.one(biology_id)).chapters
    expect ChapterRow { ..rows[2], chapter: rows[3].chapter } == rows[3]
  })
}

test "enabling a teacher brings each request back as it was" {
  play(() => {
    Cast { tess, bo, biology_id, biology, .. } = Cast()
    saved = scenarios.stored_rows("requests")
    set_left(tess, "Ann", true)
    bo.send(Server.requests.reserve(biology_id, [biology[3]], no_need))
    expect line_of(bo) == without_ann + [("Biology 4", 1)]

    set_left(tess, "Ann", false)
    expect line_of(bo) == at_the_start
    expect reservation(bo, 4).teacher_count == 2
    expect signed_in("Ann").send(Server.reservations.mine()).map(it => it.need)
      == List.filled(4, anns_need())
    expect scenarios.stored_rows("requests")[..saved.size] == saved[..]
  })
}

test "a disabling that's refused sets nothing aside" {
  play(() => {
    Cast { tess, bo, .. } = Cast()
    ann_id = id_of(tess, "Ann")
    signed_in("admin").send(Server.people.set_role(ann_id, :transcriber))
    for other in [bo, tess] {
      expect other.send(Server.people.set_disabled(ann_id, true)) fails e and e.kind is :forbidden
    }

    expect line_of(bo) == at_the_start
  })
}

// The release before `State.leavers` saved these, in a scene that made the Cast and disabled Ann.
// The log's padding has been cut off.
const old_start: [u8] = embed "old_store/state.0"
const old_log: [u8] = embed "old_store/state.1"
const old_end: [u8] = embed "old_store/state.end"

pub fn play_on_old_store(scene: fn()) {
  play_on(
    [("data/state.0", old_start), ("data/state.1", old_log), ("data/state.end", old_end)],
    scene,
  )
}

test "the requests of someone whom an earlier release disabled are set aside too" {
  play_on_old_store(() => {
    expect line_of(signed_in("Bo")) == without_ann

    // Each scene numbers its keys alike, so the usual one would look like a repeat of a saved call.
    set_left(signed_in("Tess").with_header("idempotency-key", "enabling"), "Ann", false)
    kill()
    start([])
    expect line_of(signed_in("Bo")) == at_the_start
  })
}
