// These tests compare the whole server with a plain model, and try it under races and failures.
import calls { Edit, Seen }
import tasks
import server/scenarios { TestClient, kill, start, wait }
import ./account { joined, signed_in }
import ./books { transcriber }
import ./chapters { list_book }
import ./estimates
import ./line { order }
import ./main { play, play_in_zone }
import ./needs { no_need }
import ./pace { ready_weeks, set_pace }
import ./requests { ask_for, first_book }
import ./reservations { give_up, reservation, three_teachers }
import ./work { begin }

with scenarios

type Teacher = Int where 0 <= it < 3
type Number = Int where 1 <= it <= 4

// A step that makes no sense at the time is skipped. `withdraw` picks among the standing requests.
type Step =
  | ask(Teacher, Number)
  | ask_for_all(Teacher)
  | withdraw(u8)
  | advance(Number)
  | put_back(Number)
  | change_pace(u8)
  | next_day

const page_counts = [24, 18, 31, 7]

// It knows a chapter by its number, and has nothing in common with the code that it checks.
type Model {
  asked: List<(Int, Int)> = [],  // teachers and chapters, oldest first
  started: List<Int> = [],
  finished: List<Int> = [],
  pace: Int = 20,
  days: Int = 0,  // since Monday, March 1
}

fn Model.line(self) -> List<Int> {
  var line = copy @started
  for (_, number) in @asked {
    if not line.has(number) and not @finished.has(number) { line.push(number) }
  }

  line
}

// Works through the line a page at a time.
fn Model.ready_weeks(self) -> List<Text> {
  working_days_left = [0, 1, 2, 3, 4].count(weekday => weekday >= @days % 7)
  var weeks = List<Text>(), monday = @days - @days % 7, room = @pace * working_days_left / 5
  for number in @line() {
    for _ in 0..page_counts[number - 1] {
      if room == 0 { (monday, room) = (monday + 7, @pace) }
      room -= 1
    }

    weeks.push("{estimates.day("2027-03-01").plus_days(monday) else panic("it's in range")}")
  }

  weeks
}

data Service { tess: TestClient, teachers: List<TestClient>, ids: List<Text> }

fn Model.ask(edit self, service: Service, teacher: Int, number: Int) {
  ask_for(service.teachers[teacher], service.ids[number - 1])
  if not @asked.has((teacher, number)) { @asked.push((teacher, number)) }
}

fn Model.advance(edit self, service: Service, number: Int) {
  if @started.find(number) is some(at) {
    service.tess.send(Server.work.finish(service.ids[number - 1]))
    @finished.push(@started.remove(at))
  } else if @line().has(number) {
    begin(service.tess, service.ids[number - 1])
    @started.push(number)
  }
}

fn Model.take_step(edit self, service: Service, step: Step) {
  match step {
    :ask(teacher, number) => @ask(service, teacher, number)
    :ask_for_all(teacher) => for number in reverse 1..=4 { @ask(service, teacher, number) }
    :withdraw(pick) => if not @asked.is_empty() {
      (teacher, number) = @asked.remove(Int(pick) % @asked.size)
      give_up(service.teachers[teacher], number)
    }
    :advance(number) => @advance(service, number)
    :put_back(number) => if @started.find(number) is some(at) {
      service.tess.send(Server.work.put_back(service.ids[@started.remove(at) - 1]))
    }
    :change_pace(pages) => {
      @pace = Int(pages) + 1
      set_pace(service.tess, @pace)
    }
    :next_day => if @days < 9 {
      wait(24h)
      @days += 1
    }
  }
}

test "the line and its weeks match a plain model" (steps: [Step; 16]) {
  set_time_limit(5m)
  play(() => {
    tess = transcriber()
    teachers = ["Ann", "Bo", "Cy"].map(name => joined(name))
    service = Service { tess, teachers, ids: list_book(tess, "Biology", page_counts) }
    set_pace(tess, 20)
    var model = Model {}
    for step in steps {
      model.take_step(service, step)
      expect order(tess) == model.line() and ready_weeks(tess) == model.ready_weeks()
    }
  })
}

test "teachers who reserve at the same moment get one place for each chapter" {
  play(() => {
    simulate(only: [], () => {
      tess = transcriber()
      ids = list_book(tess, "Biology", [24, 18])
      teachers = ["Ann", "Bo", "Cy"].map(name => joined(name))
      reserving = Server.requests.reserve(first_book(tess), ids, no_need)

      // Each of them also presses twice, as from two devices.
      replies = tasks.map_index(6, i => teachers[i % 3].post_call(reserving))
      expect replies.all(reply => reply.status() == 200)
      places = tess.send(Server.line.whole()).places
      expect places.map(place => (place.name.number, place.teacher_count)) == [(1, 3), (2, 3)]
    })
  })
}

test "a withdrawal is saved once, even if the server crashes or its disk fails" {
  play(() => {
    (ann, _, cy, _) = three_teachers(transcriber())
    same_call = ann.with_header("idempotency-key", "first-withdrawal")
    withdrawing = Server.reservations.withdraw(Seen.of(reservation(ann, 1).withdrawal))
    _ = simulate(() => same_call.post_call(withdrawing))
    same_call.send(withdrawing)
    expect order(cy) == [2, 1, 3]
  })
}

test "seniority, work and dates last through a restart" {
  play(() => {
    tess = transcriber()
    (ann, _, cy, ids) = three_teachers(tess)
    set_pace(tess, 31)
    begin(tess, ids[2])
    give_up(ann, 1)
    give_up(cy, 1)
    kill()
    start([])
    ask_for(ann, ids[0])
    expect order(ann) == [3, 2, 1]
    expect ready_weeks(ann) == ["2027-03-01", "2027-03-08", "2027-03-15"]
  })
}

test "the week goes by the service's time zone" {
  // It's still Sunday evening there, when a scene starts on Monday morning in UTC.
  play_in_zone("HST10", () => {
    expect "{transcriber().send(Server.line.whole()).this_week}" == "2027-02-22"
  })
}
