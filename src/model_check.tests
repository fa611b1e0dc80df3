// These tests take the same steps on the real server and on the model in model.tests. After each
// one they compare all that the transcriber and the teachers are told.
import calls { Edit, Seen }
import time { Date }
import server/scenarios { TestClient, kill, start, wait }
import ./books
import ./chapter_names { ChapterName }
import ./chapters { ChapterDetails }
import ./copies
import ./line { Turn }
import ./main { play }
import ./model { Model, ModelChapter, ModelPlan, ModelRequest, Outlook }
import ./needs { NeedDetails }
import ./pace
import ./plans { Plan, WeeksBetween }
import ./previews { PreviewRow }
import ./requests { Forecast }
import ./reservations { Reservation }
import ./schedule { Standing }
import ./switches
import ./work
import ./scenes/dates { day }
import ./scenes/desk { begin, seen_setback, set_pace }
import ./scenes/listing { list_book }
import ./scenes/users { joined, set_left, signed_in, transcriber }

with scenarios

const teacher_names: [Str] = ["Ann", "Bo", "Cy"]
const titles: [Str] = ["Biology", "Algebra"]

// Both books have a chapter 1 and a chapter 2.
const catalog: List<ModelChapter> = [
  ModelChapter { book: 0, number: 1, pages: 24 },
  ModelChapter { book: 0, number: 2, pages: 18 },
  ModelChapter { book: 0, number: 3, pages: 31 },
  ModelChapter { book: 1, number: 1, pages: 7 },
  ModelChapter { book: 1, number: 2, pages: 12 },
]

type Teacher = Int where 0 <= it < 3
type BookIndex = Int where 0 <= it < 2
type ChapterIndex = Int where 0 <= it < 5
type Amount = Int where 1 <= it <= 40  // At the low end, the line outlasts the planned weeks.
type WeeksAhead = Int where 0 <= it <= 27
type WeeksToWait = Int where -1 <= it <= 6  // Last week's Monday is refused.
type Days = Int where 1 <= it <= 9

type Dates { needed_in: Amount?, wait: WeeksToWait?, weeks: WeeksBetween }

// A u8 picks among the requests, or among the chapters in progress. The step is skipped if there
// are none, or if it's a teacher's who has left. Any other step that the model refuses is still
// sent, and the server has to refuse it.
type Step =
  | ask(Teacher, ChapterIndex)
  | ask_for_book(Teacher, BookIndex, Days)
  | ask_with_plan(Teacher, BookIndex, Dates)
  | plan(u8, Dates)
  | switch_one(u8)
  | switch_book(u8)
  | withdraw(u8)
  | need(u8, WeeksAhead, Days)
  | let_wait(u8, WeeksToWait?)
  | leave_or_return(Teacher)
  | begin(ChapterIndex)
  | progress(u8, Amount)
  | finish(u8)
  | put_back(ChapterIndex)
  | reopen(ChapterIndex)
  | send_or_unsend(u8)
  | correct(ChapterIndex, Amount)
  | change_pace(Amount)
  | take_week_off(WeeksAhead)
  | plan_week(WeeksAhead, Amount?)
  | pass_days(Days)
  | restart

type Service {
  tess: TestClient,
  teachers: List<TestClient>,
  book_ids: List<Text>,
  ids: List<Text>,                        // the chapters'
  tickets: Map<(Int, Int), Int> = Map(),  // by teacher and chapter
  model: Model = Model { chapters: catalog },
}

fn Service.new() -> Service {
  tess = transcriber()
  var book_ids = List<Text>(), ids = List<Text>()
  for book, title in titles {
    listed = list_book(tess, title, catalog.filter(it => it.book == book).map(it => it.pages))
    book_ids.push(listed.id)
    ids += listed.chapter_ids
  }

  Service { tess, teachers: teacher_names.map(name => joined(name)), book_ids, ids }
}

fn date_of(days: Int) -> Date {
  day("2027-03-01").plus_days(days) else panic("it's in range")
}

fn days_to(date: Date?) -> Int? { date.map(it => time.days_between(date_of(0), it)) }

fn index_of(name: ChapterName) -> Int {
  catalog.find_where(it => titles[it.book] == name.book and it.number == name.number)
    else panic("that chapter isn't in the catalog")
}

fn picked(pick: u8, count: Int) -> Int? {
  if count > 0 { Int(pick) % count } else { none }
}

// Whether the server accepts a call. It may only refuse it as invalid.
fn is_accepted(call: fn() fails calls.CallError) -> Bool {
  call() catch e {
    expect e.kind is :invalid
    return false
  }

  true
}

// ## Steps

fn Service.take_step(edit self, step: Step) {
  (request_count, started) = (@model.requests.size, copy @model.started)
  match step {
    :ask(teacher, chapter) => @ask(teacher, [chapter], ModelPlan {})
    :ask_for_book(teacher, book, days) =>
      @ask(teacher, chapters_of(book).reversed(), ModelPlan { needed_by: @model.today + days })
    :ask_with_plan(teacher, book, dates) =>
      @ask(teacher, chapters_of(book).reversed(), @plan_from(dates))
    :plan(pick, dates) => if picked(pick, request_count) is some(at) {
      @plan(at, @plan_from(dates))
    }
    :switch_one(pick) => if picked(pick, request_count) is some(at) {
      @switch(@model.requests[at].teacher, [@model.requests[at].chapter])
    }
    :switch_book(pick) => if picked(pick, request_count) is some(at) {
      @switch(@model.requests[at].teacher, @with_rest_of_book(at))
    }
    :withdraw(pick) => if picked(pick, request_count) is some(at) { @withdraw(at) }
    :need(pick, weeks, days) => if picked(pick, request_count) is some(at) {
      needed_by = @model.today + weeks * 7 + days - 1
      @set_dates(at, ModelRequest { ..@model.requests[at], needed_by })
    }
    :let_wait(pick, weeks) => if picked(pick, request_count) is some(at) {
      monday = weeks.map(it => @model.monday() + it * 7)
      @set_dates(at, ModelRequest { ..@model.requests[at], monday })
    }
    :leave_or_return(teacher) => @leave_or_return(teacher)
    :begin(chapter) => @begin(chapter)
    :progress(pick, pages) => if picked(pick, started.size) is some(at) {
      @set_progress(started[at], pages)
    }
    :finish(pick) => if picked(pick, started.size) is some(at) { @finish(started[at]) }
    :put_back(chapter) => @put_back(chapter)
    :reopen(chapter) => @reopen(chapter)
    :send_or_unsend(pick) => if picked(pick, request_count) is some(at) { @send_or_unsend(at) }
    :correct(chapter, pages) => @correct(chapter, pages)
    :change_pace(pages) => {
      set_pace(@tess, pages)
      @model.pace = pages
    }
    :take_week_off(weeks) => @plan_week(weeks, 0)
    :plan_week(weeks, pages) => @plan_week(weeks, pages.map(it => Int(it)))
    :pass_days(days) => @pass_days(days)
    :restart => {
      kill()
      start([])
    }
  }
}

fn chapters_of(book: Int) -> List<Int> {
  List.filled_by(catalog.size, at => Int(at)).filter(at => catalog[at].book == book)
}

fn Service.ask(edit self, teacher: Int, chapters: [Int], plan: ModelPlan) {
  if @model.left.has(teacher) { return }
  (book_id, ids) = (copy @book_ids[catalog[chapters[0]].book], chapters.map(at => @ids[at]))
  expected: Forecast = if chapters.all(it => @model.finished.has(it)) {
    :already_finished
  } else {
    :ready_in(@model.forecast(teacher, chapters).map(days => date_of(days)))
  }

  expect @teachers[teacher].send(Server.requests.forecast(book_id, ids)) == expected
  sent = plan_of(plan)
  need = NeedDetails { needed_by: sent.needed_by, note: "", can_wait_until: sent.can_wait_until }
  is_allowed = @model.plan(teacher, chapters, plan, is_reserving: true)
  client = @teachers[teacher]
  expect is_allowed == is_accepted(
    () => @compare_preview(
      client.send(Server.requests.preview(book_id, ids, sent)),
      teacher,
      chapters,
    )
  )
  expect is_allowed == is_accepted(
    () => client.send(
      Server.requests.reserve(book_id, ids, need, weeks_between: sent.weeks_between)
    )
  )
  @note_tickets(teacher)
}

fn Service.note_tickets(edit self, teacher: Int) {
  for own in @teachers[teacher].send(Server.reservations.mine()) {
    @tickets[(teacher, index_of(own.name))] = own.withdrawal.ticket
  }
}

fn Service.plan_from(self, dates: Dates) -> ModelPlan {
  ModelPlan {
    needed_by: dates.needed_in.map(days => @model.today + days - 2),  // Yesterday is refused.
    monday: dates.wait.map(weeks => @model.monday() + weeks * 7),
    weeks: dates.weeks,
  }
}

fn plan_of(plan: ModelPlan) -> Plan {
  Plan {
    needed_by: plan.needed_by.map(days => date_of(days)),
    can_wait_until: plan.monday.map(days => date_of(days)),
    weeks_between: plan.weeks,
  }
}

// This request's chapter, along with its teacher's other unfinished chapters of that book.
fn Service.with_rest_of_book(self, at: Int) -> List<Int> {
  ModelRequest { teacher, chapter, .. } = @model.requests[at]
  chapters_of(catalog[chapter].book)
    .filter(it => it == chapter or (@model.has_asked(teacher, it) and not @model.finished.has(it)))
}

// These are in the wrong order, which mustn't matter.
fn Service.tickets_for(self, teacher: Int, chapters: [Int]) -> List<Int> {
  chapters.reversed().map(it => @tickets.get((teacher, it)) else panic("it was asked for"))
}

fn Service.plan(edit self, at: Int, plan: ModelPlan) {
  (teacher, chapters) = (@model.requests[at].teacher, @with_rest_of_book(at))
  if @model.left.has(teacher) { return }
  tickets = @tickets_for(teacher, chapters)
  is_allowed = @model.plan(teacher, chapters, plan, is_reserving: false)
  (client, sent) = (@teachers[teacher], plan_of(plan))
  expect is_allowed == is_accepted(
    () => @compare_preview(client.send(Server.plans.preview(tickets, sent)), teacher, chapters)
  )
  has_date = plan.needed_by is not none or plan.monday is not none
  expect is_accepted(() => client.send(Server.plans.save(tickets, sent)))
    == (is_allowed and has_date)
}

fn Service.switch(edit self, teacher: Int, chapters: [Int]) {
  if @model.left.has(teacher) { return }
  book = 1 - catalog[chapters[0]].book
  (tickets, book_id) = (@tickets_for(teacher, chapters), copy @book_ids[book])
  switched = @model.switch(teacher, chapters, book)
  client = copy @teachers[teacher]
  expect (switched is not none) == is_accepted(() => {
    rows = client.send(Server.switches.preview(tickets, book_id))
    @compare_preview(rows, teacher, switched else [])
  })

  expect (switched is not none)
    == is_accepted(() => client.send(Server.switches.save(tickets, book_id)))
  @note_tickets(teacher)
}

fn Service.reservation(self, request: ModelRequest) -> Reservation {
  mine = @teachers[request.teacher].send(Server.reservations.mine())
  copy (mine.first_where(it => index_of(it.name) == request.chapter) else panic("it isn't listed"))
}

fn Service.withdraw(edit self, at: Int) {
  request = copy @model.requests[at]
  if @model.left.has(request.teacher) { return }
  call = Server.reservations.withdraw(Seen.of(@reservation(request).withdrawal))
  expect is_accepted(() => @teachers[request.teacher].send(call)) == not request.is_sent
  if not request.is_sent { @model.requests.remove(at) }
}

fn Service.set_dates(edit self, at: Int, changed: ModelRequest) {
  if @model.left.has(changed.teacher) { return }
  own = @reservation(changed)
  call = Server.needs.update(own.withdrawal.ticket, Edit.of(own.need, need_of(changed)))
  is_allowed = @model.allows(@model.requests[at], changed)
  expect is_accepted(() => { _ = @teachers[changed.teacher].send(call) }) == is_allowed
  if is_allowed { @model.requests[at] = changed }
}

fn need_of(request: ModelRequest) -> NeedDetails {
  NeedDetails {
    needed_by: request.needed_by.map(days => date_of(days)),
    note: "",
    can_wait_until: request.monday.map(days => date_of(days)),
  }
}

fn Service.leave_or_return(edit self, teacher: Int) {
  is_leaving = not @model.left.has(teacher)
  set_left(@tess, teacher_names[teacher], is_leaving)
  if is_leaving {
    @model.left.push(teacher)
  } else {
    @model.left.retain(it => it != teacher)
    @teachers[teacher] = signed_in(teacher_names[teacher])
  }
}

// The teachers who can sign in.
fn Service.present(self) -> List<Int> { [0, 1, 2].filter(it => not @model.left.has(it)) }

fn Service.begin(edit self, chapter: Int) {
  at = @model.line()[@model.started.size..].find(chapter)
  call = Server.work.start(Seen.of(Turn { chapter_id: @ids[chapter], waiting_ahead: at else 0 }))
  expect is_accepted(() => @tess.send(call)) == (at is not none)
  if at is not none { @model.started.push(chapter) }
}

fn Service.set_progress(edit self, chapter: Int, pages: Int) {
  ModelChapter { pages: total, pages_done, .. } = copy @model.chapters[chapter]
  call = Server.work.set_progress(@ids[chapter], Edit.of(pages_done, pages))
  expect is_accepted(() => { _ = @tess.send(call) }) == (pages < total)
  if pages < total { @model.chapters[chapter].pages_done = pages }
}

fn Service.stop_work(edit self, chapter: Int) {
  @model.started.retain(it => it != chapter)
  @model.chapters[chapter].pages_done = 0
}

fn Service.finish(edit self, chapter: Int) {
  @tess.send(Server.work.finish(@ids[chapter]))
  @stop_work(chapter)
  @model.finished.push(chapter)
}

fn Service.put_back(edit self, chapter: Int) {
  (pages_done, wanted) = (@model.chapters[chapter].pages_done, @model.wanting(chapter))
  call = Server.work.put_back(
    seen_setback(@ids[chapter], pages_lost: pages_done, leaves_line: wanted.is_empty())
  )
  expect is_accepted(() => @tess.send(call)) == @model.started.has(chapter)
  @stop_work(chapter)
}

fn Service.reopen(edit self, chapter: Int) {
  may_reopen =
    @model.finished.has(chapter) and not @model.requests_for(chapter).any(it => it.is_sent)
  expect is_accepted(() => @tess.send(Server.work.reopen(@ids[chapter]))) == may_reopen
  if may_reopen {
    @model.finished.retain(it => it != chapter)
    @model.started.push(chapter)
  }
}

fn Service.send_or_unsend(edit self, at: Int) {
  request = copy @model.requests[at]
  ticket = @tickets.get((request.teacher, request.chapter)) else panic("it was asked for")
  call = if request.is_sent {
    Server.copies.mark_unsent(ticket)
  } else {
    Server.copies.mark_sent(ticket)
  }

  is_finished = @model.finished.has(request.chapter)
  expect is_accepted(() => @tess.send(call)) == is_finished
  if is_finished { @model.requests[at].is_sent = not request.is_sent }
}

fn Service.correct(edit self, chapter: Int, pages: Int) {
  ModelChapter { book, number, pages: old_pages, pages_done } = copy @model.chapters[chapter]
  was = ChapterDetails { number, title: "{titles[book]} {number}", pages: old_pages }
  call = Server.chapters.update(@ids[chapter], Edit.of(was, ChapterDetails { ..was, pages }))
  expect is_accepted(() => { _ = @tess.send(call) }) == (pages > pages_done)
  if pages > pages_done { @model.chapters[chapter].pages = pages }
}

fn Service.plan_week(edit self, weeks: Int, pages: Int?) {
  monday = @model.monday() + weeks * 7
  _ = @tess.send(Server.pace.set_week(date_of(monday), Edit.of(@model.planned.get(monday), pages)))
  if pages is some(count) {
    @model.planned[monday] = count
  } else {
    _ = @model.planned.swap_remove(monday)
  }
}

// A session doesn't last for ever, so everyone signs in again.
fn Service.pass_days(edit self, days: Int) {
  wait(24h * days, jumps: 2)
  @model.today += days
  @tess = signed_in("Tess")
  for teacher in @present() { @teachers[teacher] = signed_in(teacher_names[teacher]) }
}

// ## Comparing

fn outlook_of(standing: Standing) -> Outlook {
  Standing { status, position, ready_week } = standing
  Outlook { status: status.name, position, week: days_to(ready_week) }
}

// The model has already saved the plan, and the server hasn't.
fn Service.compare_preview(self, rows: [PreviewRow], teacher: Int, chapters: [Int]) {
  expect rows.map(it => it.number) == chapters.sorted().map(at => catalog[at].number)
  for i, chapter in chapters.sorted() {
    request = @model.requests_for(chapter).filter(it => it.teacher == teacher)[0]
    is_over =
      @model.finished.has(chapter) or (request.monday is some(monday) and monday < @model.monday())
    expect days_to(rows[i].needed_by) == request.needed_by
    expect days_to(rows[i].can_wait_until) == if is_over { none } else { request.monday }
    expect outlook_of(rows[i].standing) == @model.outlook(chapter)
    expect rows[i].may_be_late == @model.may_be_late(request)
  }
}

// `teacher` is none for the transcriber.
fn Service.compare_line(self, client: TestClient, teacher: Int?) {
  whole = client.send(Server.line.whole())
  expect whole.places.map(it => index_of(it.name)) == @model.line()
  expect whole.pace == @model.pace and days_to(whole.this_week) == @model.monday()
  weeks_off =
    @model.planned.keys().filter(it => it >= @model.monday() and @model.planned.get(it) == 0)
  expect whole.weeks_off == weeks_off.sorted().map(days => date_of(days))
  for ahead, place in whole.places {
    expect place.turn.waiting_ahead == max(0, ahead - @model.started.size)
    at = index_of(place.name)
    (chapter, wanted) = (@model.chapters[at], @model.wanting(at))
    expect outlook_of(place.standing) == @model.outlook(at)
    expect place.pages == chapter.pages and place.pages_done == chapter.pages_done
    expect place.teacher_count == wanted.size
    expect place.is_mine == wanted.any(it => it.teacher == teacher)
    shown = if teacher is none { @model.requests_for(at) } else { [] }
    expect place.requesters.map(it => days_to(it.waits_until))
      == shown.map(it => @model.waits_until(it))
    expect place.requesters.map(it => it.has_left) == shown.map(it => @model.left.has(it.teacher))
    expect place.requesters.map(it => (it.name, days_to(it.need.needed_by), it.may_be_late))
      == shown.map(it => (Text(teacher_names[it.teacher]), it.needed_by, @model.may_be_late(it)))
  }
}

fn Service.compare_own_list(self, teacher: Int) {
  mine = @teachers[teacher].send(Server.reservations.mine())
  own = @model.requests
    .filter(it => it.teacher == teacher)
    .sorted_by(it => @model.line().find(it.chapter) else catalog.size)
  expect mine.map(it => index_of(it.name)) == own.map(it => it.chapter)
  for at, request in own {
    shown = mine[at]
    expect outlook_of(shown.standing) == @model.outlook(request.chapter)
    expect shown.need == need_of(request)
    expect days_to(shown.waits_until) == @model.waits_until(request)
    expect shown.may_be_late == @model.may_be_late(request)
    expect shown.teacher_count == @model.wanting(request.chapter).size
    expect shown.withdrawal.effect.name == @model.effect_of_withdrawing(request)
    expect (shown.sent_at is not none) == request.is_sent
  }
}

fn Service.compare_book(self, teacher: Int, book: Int) {
  rows = @teachers[teacher].send(Server.books.one(@book_ids[book])).chapters
  expect rows.map(it => (outlook_of(it.standing), it.teacher_count, it.is_mine))
    == chapters_of(book)
      .map(at => (@model.outlook(at), Int(@model.wanting(at).size), @model.has_asked(teacher, at)))
}

fn Service.compare_copies(self) {
  all = @model.requests.filter(it => @model.finished.has(it.chapter))
  owed = all.filter(it => not it.is_sent and not @model.left.has(it.teacher))
  set_aside = all.filter(it => not it.is_sent and @model.left.has(it.teacher))
  expect @tess.send(Server.copies.unsent_count()) == owed.size
  expected = owed + set_aside + all.filter(it => it.is_sent).reversed()
  expect @tess.send(Server.copies.list())
      .map(it => (it.teacher, index_of(it.name), it.sent_at is not none, it.has_left))
    == expected.map(
      it => (Text(teacher_names[it.teacher]), it.chapter, it.is_sent, @model.left.has(it.teacher))
    )
}

fn check_steps(steps: [Step]) {
  play(() => {
    var service = Service()
    for count, step in steps {
      service.take_step(step)
      service.compare_line(service.tess, none)
      service.compare_copies()
      present = service.present()
      for teacher in present { service.compare_own_list(teacher) }

      // To save time, the teachers take turns at the screens that they share.
      if present.is_empty() { continue }
      teacher = present[count % present.size]
      service.compare_line(service.teachers[teacher], teacher)
      service.compare_book(teacher, count % 2)
    }
  })
}

// ## Tests

// This leaves a chapter finished, two in progress and two waiting. From nothing, few runs get
// there.
const busy_opening: List<Step> = [
  :ask_for_book(0, 1, 9),
  :ask(1, 2),
  :ask_for_book(2, 0, 4),
  :begin(3),
  :finish(0),
  :begin(0),
  :begin(4),
]

test "a new service matches a plain model" (steps: [Step; 16]) {
  set_time_limit(10m)
  check_steps(steps)
}

test "a busy service matches a plain model" (pace: Amount, steps: [Step; 16]) {
  set_time_limit(10m)
  check_steps(busy_opening + [:change_pace(pace)] + steps)
}

test "each kind of step matches the model, in a line that outlasts the planned weeks" {
  check_steps(
    busy_opening + [
      :need(0, 0, 1), :need(3, 8, 5), :need(4, 11, 7), :pass_days(1), :change_pace(2),
      :take_week_off(27), :take_week_off(13), :plan_week(0, 9), :plan_week(8, 1),
      :plan_week(13, none), :progress(0, 5), :progress(1, 12), :correct(0, 5), :correct(0, 6),
      :correct(3, 9), :ask(1, 3), :send_or_unsend(0), :send_or_unsend(1), :reopen(3), :withdraw(0),
      :send_or_unsend(6), :send_or_unsend(0), :reopen(3), :send_or_unsend(6), :reopen(3), :restart,
      :put_back(0), :withdraw(2), :pass_days(4), :pass_days(9), :finish(0), :put_back(4),
    ]
  )
}

test "a service that a teacher has left matches a plain model" (
  pace: Amount,
  leaver: Teacher,
  steps: [Step; 12],
) {
  set_time_limit(10m)
  leaving: List<Step> = [:change_pace(pace), :ask(1, 3), :leave_or_return(leaver)]
  check_steps(busy_opening + leaving + steps + [:leave_or_return(leaver)])
}

test "leaving and returning match the model, with chapters at every stage" {
  check_steps(
    busy_opening + [
      :change_pace(20), :ask(0, 2), :ask(2, 3), :leave_or_return(1), :leave_or_return(0),
      :put_back(4), :begin(4), :send_or_unsend(0), :reopen(3), :send_or_unsend(0), :pass_days(9),
      :leave_or_return(2), :restart, :reopen(3), :finish(0), :leave_or_return(1), :ask(1, 1),
      :leave_or_return(2), :withdraw(2), :leave_or_return(0),
    ]
  )
}

// Every chapter is wanted, and two are shared. With no needed-by dates, few Mondays are refused.
const shared_opening: List<Step> = [
  :ask(0, 0), :ask(0, 1), :ask(1, 3), :ask(2, 0), :ask(1, 4), :ask(2, 2), :ask(0, 3),
]

test "a service whose requests can wait matches a plain model" (
  pace: Amount,
  waits: [WeeksToWait?; 7],
  steps: [Step; 10],
) {
  set_time_limit(10m)
  waiting: List<Step> = List.filled_by(7, at => Step.let_wait(u8(at), waits[at]))
  check_steps(shared_opening + [:change_pace(pace)] + waiting + steps)
}

test "waiting matches the model, with no pace, over a weekend and once the Mondays have come" {
  check_steps(
    shared_opening + [
      :let_wait(0, 3), :let_wait(1, 1), :let_wait(2, 1), :let_wait(3, 2), :let_wait(4, -1),
      :change_pace(30), :let_wait(4, 6), :let_wait(6, 6), :let_wait(5, 6), :need(0, 0, 3),
      :need(0, 3, 1), :pass_days(5), :begin(4), :ask(1, 1), :take_week_off(1), :put_back(4),
      :leave_or_return(2), :pass_days(9), :need(1, 0, 1), :leave_or_return(2), :restart,
      :withdraw(3), :let_wait(0, none),
    ]
  )
}

test "plans match the model, whether they're saved or refused, with chapters at every stage" {
  check_steps(
    busy_opening + [
      :change_pace(20),
      :put_back(4),
      :ask_with_plan(1, 0, Dates { needed_in: 30, wait: 1, weeks: 8 }),
      :ask_with_plan(2, 1, Dates { needed_in: 9, wait: 2, weeks: 1 }),
      :ask_with_plan(2, 1, Dates { needed_in: none, wait: 0, weeks: 3 }),
      :plan(0, Dates { needed_in: 40, wait: none, weeks: 0 }),
      :plan(1, Dates { needed_in: none, wait: 2, weeks: 0 }),
      :plan(1, Dates { needed_in: 40, wait: 5, weeks: 2 }),
      :plan(3, Dates { needed_in: 16, wait: 2, weeks: 1 }),
      :plan(3, Dates { needed_in: 16, wait: none, weeks: 0 }),
      :pass_days(9),
      :pass_days(9),
      :pass_days(4),
      :plan(3, Dates { needed_in: 1, wait: none, weeks: 4 }),
      :plan(3, Dates { needed_in: 2, wait: none, weeks: 4 }),
      :plan(3, Dates { needed_in: none, wait: none, weeks: 4 }),
    ]
  )
}

test "switches match the model, whether they're saved or refused, with chapters at every stage" {
  check_steps(
    busy_opening + [
      :change_pace(20), :let_wait(1, 1), :switch_one(0), :switch_book(3), :switch_one(3),
      :switch_one(1), :send_or_unsend(4), :ask(1, 1), :let_wait(6, 3), :switch_one(6),
      :pass_days(9), :pass_days(9), :switch_book(4), :ask(0, 1), :switch_one(7),
      :leave_or_return(2), :restart, :switch_book(5), :leave_or_return(2),
    ]
  )
}

test "a service whose teachers keep switching matches a plain model" (
  pace: Amount,
  rounds: [(u8, Step); 6],
) {
  set_time_limit(10m)
  steps = rounds.flat_map(((pick, step)) => [Step.switch_book(pick), step])
  check_steps(shared_opening + [:change_pace(pace), :let_wait(1, 2), :need(2, 1, 3)] + steps)
}
