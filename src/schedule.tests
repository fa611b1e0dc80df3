// These tests try the line under races and failures. model_check.tests compares it with a model.
import calls { Edit, Seen }
import tasks
import server/scenarios { kill, start }
import ./line
import ./main { play, play_in_zone }
import ./needs { NeedDetails }
import ./pace
import ./requests
import ./reservations
import ./scenes/dates { day }
import ./scenes/desk { begin, set_pace }
import ./scenes/listing { list_book }
import ./scenes/starts { three_teachers }
import ./scenes/teachers { ask_for, give_up, no_need, reservation, set_need }
import ./scenes/the_line { line_of }
import ./scenes/users { joined, transcriber }

with scenarios

test "teachers who reserve at the same moment get one place for each chapter" {
  play(() => {
    simulate(only: [], () => {
      tess = transcriber()
      biology = list_book(tess, "Biology", [24, 18])
      teachers = ["Ann", "Bo", "Cy"].map(name => joined(name))
      reserving = Server.requests.reserve(biology.id, biology.chapter_ids, no_need)

      // Each of them also presses twice, as from two devices.
      replies = tasks.map_index(6, i => teachers[i % 3].post_call(reserving))
      expect replies.all(reply => reply.status() == 200)
      places = tess.send(Server.line.whole()).places
      expect places.map(place => (place.name.number, place.teacher_count)) == [(1, 3), (2, 3)]
    })
  })
}

test "a withdrawal is saved once, even if the server crashes or its disk fails" {
  play(() => {
    (ann, _, cy, _) = three_teachers(transcriber())
    same_call = ann.with_header("idempotency-key", "first-withdrawal")
    withdrawing = Server.reservations.withdraw(Seen.of(reservation(ann, 1).withdrawal))
    _ = simulate(() => same_call.post_call(withdrawing))
    same_call.send(withdrawing)
    expect line_of(cy) == ["Biology 2, 1, 3"]
  })
}

test "seniority, work and dates last through a restart" {
  play(() => {
    tess = transcriber()
    (ann, _, cy, biology) = three_teachers(tess)
    set_pace(tess, 31)
    begin(tess, biology.chapter(3))
    give_up(ann, 1)
    give_up(cy, 1)
    kill()
    start([])
    ask_for(ann, biology, [1])
    expect line_of(ann) == ["03-01: Biology 3", "03-08: Biology 2", "03-15: Biology 1"]
  })
}

test "the day and the week go by the service's time zone" {
  // It's still Sunday evening there, when a scene starts on Monday morning in UTC.
  play_in_zone("HST10", () => {
    (tess, ann) = (transcriber(), joined("Ann"))
    expect "{tess.send(Server.line.whole()).this_week}" == "2027-02-22"
    expect "{tess.send(Server.pace.weeks())[0].monday}" == "2027-02-22"
    _ = tess.send(Server.pace.set_week(day("2027-02-22"), Edit.of(none, some(0))))

    // So Sunday hasn't passed, for a new request or for one that's edited.
    biology = list_book(tess, "Biology", [24, 18])
    by_sunday = NeedDetails { needed_by: day("2027-02-28"), note: "" }
    ask_for(ann, biology, [1], by_sunday)
    ask_for(ann, biology, [2])
    set_need(ann, 2, "2027-02-28")
    expect ann.send(Server.reservations.mine()).map(it => it.may_be_late) == [false, false]
  })
}
