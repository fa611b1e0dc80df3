// A plain model of the service, written from NOTES.md. It has nothing in common with the code that
// it checks. It knows teachers and chapters by their indexes, and counts days from Monday, March 1.

pub data ModelChapter { book: Int, number: Int, pages: Int, pages_done: Int = 0 }

pub data ModelRequest {
  teacher: Int,
  chapter: Int,
  needed_by: Int? = none,
  monday: Int? = none,
  is_sent: Bool = false,
}

// Where a chapter stands. `week` is the day of its Monday.
pub data Outlook { status: Text, position: Int?, week: Int? }

pub data Model {
  chapters: List<ModelChapter>,
  requests: List<ModelRequest> = [],  // oldest first
  left: List<Int> = [],               // the teachers whose accounts are disabled
  started: List<Int> = [],
  finished: List<Int> = [],
  pace: Int? = none,
  planned: Map<Int, Int> = Map(),  // pages, by Monday
  today: Int = 0,
}

pub fn Model.monday(self) -> Int { @today - @today % 7 }

pub fn Model.requests_for(self, chapter: Int) -> List<ModelRequest> {
  @requests.filter(it => it.chapter == chapter)
}

pub fn Model.wanting(self, chapter: Int) -> List<ModelRequest> {
  @requests_for(chapter).filter(it => not @left.has(it.teacher))
}

pub fn Model.has_asked(self, teacher: Int, chapter: Int) -> Bool {
  @requests_for(chapter).any(it => it.teacher == teacher)
}

// The first chapter's dates, and the weeks between chapters.
pub data ModelPlan { needed_by: Int? = none, monday: Int? = none, weeks: Int = 0 }

// Reserves the chapters, or else plans those that the teacher has. If that's refused, this returns
// false and changes nothing.
pub fn Model.plan(
  edit self,
  teacher: Int,
  chapters: [Int],
  plan: ModelPlan,
  is_reserving: Bool,
) -> Bool {
  var requests = copy @requests, needed_by = plan.needed_by, monday = plan.monday
  for chapter in chapters.sorted() {
    at = @requests.find_where(it => it.teacher == teacher and it.chapter == chapter)
    was = if at is some(own) and not is_reserving {
      @requests[own]
    } else {
      ModelRequest { teacher, chapter }
    }

    var changed = copy was
    if needed_by is some(day) { (changed.needed_by, needed_by) = (day, day + 7 * plan.weeks) }
    if monday is some(day) { (changed.monday, monday) = (day, day + 7 * plan.weeks) }
    if not @allows(was, changed) or (@finished.has(chapter) and not is_reserving) { return false }
    match at {
      none => requests.push(changed)
      some(own) => if not is_reserving { requests[own] = changed }
    }
  }

  @requests = requests
  true
}

// Withdraws these and reserves the same numbers in the other book, which it returns. If that's
// refused, it returns none and changes nothing.
pub fn Model.switch(edit self, teacher: Int, chapters: [Int], book: Int) -> List<Int>? {
  var requests = copy @requests, new_chapters = List<Int>()
  for chapter in chapters.sorted() {
    number = @chapters[chapter].number
    other = try @chapters.find_where(it => it.book == book and it.number == number)
    if @finished.has(chapter) or @has_asked(teacher, other) { return none }
    at = try requests.find_where(it => it.teacher == teacher and it.chapter == chapter)
    was = requests.remove(at)
    requests.push(ModelRequest {
      teacher,
      chapter: other,
      needed_by: was.needed_by,
      monday: was.monday,
    })

    new_chapters.push(other)
  }

  @requests = requests
  new_chapters
}

// The request that gives each waiting chapter its place, from the front.
fn Model.givers(self) -> List<ModelRequest> {
  var givers = List<ModelRequest>(), ahead = copy @started
  loop {
    week = @week_of_page(@pages_left(ahead) + 1) else @monday()
    open = @requests.filter(
      it => not @left.has(it.teacher)
        and not @finished.has(it.chapter)
        and not ahead.has(it.chapter)
    )
    soonest = open.filter_map(it => it.monday).min()
    giver = open.first_where(it => if it.monday is some(monday) { monday <= week } else { true })
      else open.first_where(it => it.monday == soonest)
      else return givers
    givers.push(giver)
    ahead.push(giver.chapter)
  }
}

pub fn Model.line(self) -> List<Int> { @started + @givers().map(it => it.chapter) }

fn Model.pages_left(self, chapters: [Int]) -> Int {
  chapters.sum(at => @chapters[at].pages - @chapters[at].pages_done)
}

// Works a page at a time, until that many are done.
fn Model.week_of_page(self, page: Int) -> Int? {
  usual = try @pace
  working_days_left = [0, 1, 2, 3, 4].count(weekday => weekday >= @today % 7)
  var monday = @monday(), room = (@planned.get(@monday()) else usual) * working_days_left / 5
  for _ in 0..page {
    while room == 0 {
      monday += 7
      room = @planned.get(monday) else usual
    }

    room -= 1
  }

  monday
}

fn Model.week_of(self, chapter: Int) -> Int? {
  line = @line()
  at = try line.find(chapter)
  @week_of_page(@pages_left(line[..at + 1]))
}

// Whether a teacher may give a request these dates.
pub fn Model.allows(self, was: ModelRequest, changed: ModelRequest) -> Bool {
  if changed.needed_by != was.needed_by and changed.needed_by is some(day) and day < @today {
    return false
  }

  monday = changed.monday else return true
  monday % 7 == 0
    and (monday >= @monday() or monday == was.monday)
    and monday <= (changed.needed_by else monday)
}

// The Monday that the screens show.
pub fn Model.waits_until(self, request: ModelRequest) -> Int? {
  if @finished.has(request.chapter) { return none }
  if request.monday is some(monday) and @today < monday { monday } else { none }
}

pub fn Model.outlook(self, chapter: Int) -> Outlook {
  position = @line().find(chapter).map(at => Int(at) + 1)
  status = if @finished.has(chapter) {
    "finished"
  } else if @started.has(chapter) {
    "started"
  } else if position is none {
    "unreserved"
  } else {
    "waiting"
  }

  Outlook { status, position, week: @week_of(chapter) }
}

pub fn Model.may_be_late(self, request: ModelRequest) -> Bool {
  if @left.has(request.teacher) { return false }
  needed_by = request.needed_by else return false
  is_before_friday = @week_of(request.chapter) is some(monday) and needed_by < monday + 4
  not @finished.has(request.chapter) and (needed_by < @today or is_before_friday)
}

// What a teacher is told would happen to the chapter.
pub fn Model.effect_of_withdrawing(self, request: ModelRequest) -> Text {
  if @finished.has(request.chapter) { return "already_finished" }
  if @started.has(request.chapter) { return "work_goes_on" }
  others = @wanting(request.chapter).filter(it => it != request)
  if others.is_empty() { return "leaves_line" }
  if @givers().has(request) { "falls_back" } else { "held_by_another" }
}

// The week by which these would all be ready, found by reserving them.
pub fn Model.forecast(self, teacher: Int, chapters: [Int]) -> Int? {
  var trial = copy self
  _ = trial.plan(teacher, chapters, ModelPlan {}, is_reserving: true)
  chapters.filter_map(chapter => trial.week_of(chapter)).max()
}
