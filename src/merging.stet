// How requests become places in the line.
import time { Date }
import ./access
import ./contenders { Ask, Contenders }
import ./estimates
import ./state { Request, State, Ticket }
import ./workload

// The requests that stand, in the order of their tickets. A leaver's is set aside.
pub spec fn asks_in(db: State, day: Date) -> [Ask] { asks_among(db, db.requests.entries(), day) }

pub spec fn asks_among(db: State, entries: [(Ticket, Request)], day: Date) -> [Ask] {
  entries
    .filter(entry => db.leavers.row(entry.1.teacher_id) is none)
    .map(entry => Ask(entry.0, entry.1.chapter_id, entry.1.can_wait_until, day))
}

// How the code gets them. Claims speak of `asks_in`.
pub fn gather_asks(db: State, day: Date) -> List<Ask> {
  claim identical(result[..], asks_in(db, day))

  var requests = db.requests.all().to_list()
  requests.retain(entry => not db.is_set_aside(entry.1))
  requests.map(entry => Ask(entry.0, entry.1.chapter_id, entry.1.can_wait_until, day))
}

spec fn is_started(db: State, id: Text) -> Bool { db.chapters.row(id)?.stage is some(:started(_)) }

spec fn is_waiting(db: State, id: Text) -> Bool { db.chapters.row(id)?.stage is some(:waiting) }

spec fn is_started_before(db: State, first: Text, second: Text) -> Bool {
  db.stage_of(first) is some(:started(earlier))
    and db.stage_of(second) is some(:started(later))
    and earlier.since < later.since
}

// The ids of the chapters in the line, from its front, and the request that gave each waiting one
// its place.
pub data Lineup { chapter_ids: List<Text>, givers: Map<Text, Ticket> }

// The line that these requests make. They needn't be saved, so a forecast uses this too.
pub fn line_up(db: State, asks: [Ask], day: Date) -> Lineup {
  spec line = result.chapter_ids

  // No chapter has two places.
  claim has_no_repeats(line)

  // The line has every chapter that's started, or is waiting and wanted, and no others.
  claim every id: Text {
    line.has(id)
      == (is_started(db, id) or (is_waiting(db, id) and asks.any(ask => ask.chapter_id == id)))
  }

  // Chapters in progress come first, in the order that they were started.
  claim has_started_first(db, line)

  // Each later place goes to the request that has the best right to it.
  claim is_filled_in_turn(db, asks, line, result.givers, day)

  room = estimates.capacity(db, day)
  var chapter_ids = in_progress(db), givers = Map<Text, Ticket>(), rest = Contenders(asks)
  var pages_ahead = 0
  for i, id in chapter_ids {
    invariant pages_ahead == chapter_ids[..i].sum(it => workload.pages_left(db, it))
      and pages_ahead >= 0

    pages_ahead += access.known_chapter(db, id).pages_left()
  }

  var week = estimates.opening_week(room, pages_ahead)
  while rest.take_next(week) is some(ask) {
    invariant has_no_repeats(chapter_ids) and has_started_first(db, chapter_ids)
    invariant every id: Text {
      chapter_ids.has(id) == (is_started(db, id) or givers.has(id))
    }

    invariant every id: Text {
      if givers.has(id) { is_waiting(db, id) and asks.any(it => it.chapter_id == id) }
    }

    invariant pages_ahead == chapter_ids.sum(id => workload.pages_left(db, id)) and pages_ahead >= 0
    invariant workload.begins_in(db, day, pages_ahead, week) and week >= rest.week
    invariant every it: Ask {
      if rest.has(it) { asks.has(it) }
    }

    invariant every it in asks {
      if is_waiting(db, it.chapter_id) and not givers.has(it.chapter_id) {
        any kept: Ask { rest.has(kept) and kept.speaks_for(it) }
      }
    }

    invariant is_filled_in_turn(db, asks, chapter_ids, givers, day)

    if givers.has(ask.chapter_id) { continue }
    chapter = db.chapters.get(ask.chapter_id) else continue
    if chapter.stage is not :waiting { continue }
    prove takes_next_place(db, asks, chapter_ids, ask, day)
    chapter_ids.push(ask.chapter_id)
    givers[ask.chapter_id] = ask.ticket
    pages_ahead += chapter.pages
    week = estimates.opening_week(room, pages_ahead)
    proof workload.weeks_go_forward(
      db,
      day,
      pages_ahead - chapter.pages,
      rest.week,
      pages_ahead,
      week,
    )
  }

  Lineup { chapter_ids, givers }
}

spec fn has_started_first(db: State, line: [Text]) -> Bool {
  every i in 0..line.size {
    every j in 0..i {
      not is_started_before(db, line[i], line[j])
        and (is_started(db, line[j]) or is_waiting(db, line[i]))
    }
  }
}

spec fn is_filled_in_turn(
  db: State,
  asks: [Ask],
  line: [Text],
  givers: Map<Text, Ticket>,
  day: Date,
) -> Bool {
  every i, id in line {
    is_started(db, id) or any giver in asks {
      giver.chapter_id == id
        and givers.get(id) == giver.ticket
        and takes_next_place(db, asks, line[..i], giver, day)
    }
  }
}

// Whether no request for a waiting chapter that's still to be placed goes before this one, in the
// week that the place behind `ahead` begins.
spec fn takes_next_place(db: State, asks: [Ask], ahead: [Text], giver: Ask, day: Date) -> Bool {
  any week: Int {
    workload.begins_in(db, day, ahead.sum(id => workload.pages_left(db, id)), week)
      and every ask in asks {
        if is_waiting(db, ask.chapter_id) and not ahead.has(ask.chapter_id) {
          not ask.goes_before(giver, week)
        }
      }
  }
}

// The line as it stands.
pub fn current(db: State, day: Date) -> Lineup {
  claim identical(result, line_up(db, asks_in(db, day), day))

  // Whatever others can wait for, a request that isn't waiting for a later week is never passed.
  claim every ticket: Ticket { is_never_passed(db, result.chapter_ids, ticket, day) }

  lineup = line_up(db, gather_asks(db, day), day)
  prove every ticket: Ticket { is_never_passed(db, lineup.chapter_ids, ticket, day) } by {
    nobody_is_passed(db, lineup, ticket, day)
  }

  lineup
}

// A screen needs both, and this reads the requests only once.
pub fn line_and_demand(db: State, day: Date) -> (List<Text>, Demand) {
  // It depends on what was asked for, and not on who asked, which privacy.stet relies on.
  claim identical(result.0, line_up(db, asks_in(db, day), day).chapter_ids)
  claim identical(result.1, Demand(asks_in(db, day), line_up(db, asks_in(db, day), day).givers))

  asks = gather_asks(db, day)
  Lineup { chapter_ids, givers } = line_up(db, asks, day)
  (chapter_ids, Demand(asks, givers))
}

// How many teachers want each chapter, and which request gave it its place.
pub type Demand { counts: Map<Text, Int>, pub readonly givers: Map<Text, Ticket> }

fn Demand.new(asks: [Ask], take givers: Map<Text, Ticket>) -> Demand {
  claim every id: Text {
    result.teacher_count(id) == asks.count(it => it.chapter_id == id)
  }

  var counts = Map<Text, Int>()
  for ask in asks { counts.get_or_insert(ask.chapter_id, 0) += 1 }
  Demand { counts, givers }
}

pub fn Demand.teacher_count(self, chapter_id: Str) -> Int { @counts.get(chapter_id) else 0 }

// These go in the order that they were started, so no withdrawal can move them.
fn in_progress(db: State) -> List<Text> {
  claim every id: Text { result.has(id) == is_started(db, id) }
  claim has_no_repeats(result)
  claim every i in 0..result.size {
    every j in 0..i { not is_started_before(db, result[i], result[j]) }
  }

  started = db.chapters.all().keys().filter(id => db.chapters.get(id)?.stage is some(:started(_)))
  started.sorted_by(id => start_time(db, id))
}

fn start_time(db: State, id: Text) -> Moment {
  if db.chapters.get(id)?.stage is some(:started(work)) { work.since } else { Moment.epoch() }
}

pub spec fn has_no_repeats(ids: [Text]) -> Bool {
  every i in 0..ids.size {
    every j in 0..i { ids[j] != ids[i] }
  }
}

// ## What waiting can't do

// Each chapter ahead of this request's is in progress, or has an earlier request that stands.
spec fn is_never_passed(db: State, line: [Text], ticket: Ticket, day: Date) -> Bool {
  every own in 0..line.size {
    every ahead in 0..own {
      if is_due(db, ticket, line[own], day) {
        is_started(db, line[ahead]) or is_asked_before(db, line[ahead], ticket)
      }
    }
  }
}

// Whether this ticket's request stands for the chapter, and isn't waiting for a later week.
spec fn is_due(db: State, ticket: Ticket, id: Text, day: Date) -> Bool {
  access.wanted_chapter(db, ticket) == id
    and if db.requests.row(ticket)?.can_wait_until is some(monday) { monday <= day.monday() }
}

spec fn is_asked_before(db: State, id: Text, ticket: Ticket) -> Bool {
  any earlier: Ticket {
    earlier < ticket and access.wanted_chapter(db, earlier) == id
  }
}

proof fn nobody_is_passed(db: State, lineup: Lineup, ticket: Ticket, day: Date) {
  spec (asks, line) = (asks_in(db, day), lineup.chapter_ids)

  require has_no_repeats(line) and has_started_first(db, line)
  require is_filled_in_turn(db, asks, line, lineup.givers, day)

  claim is_never_passed(db, line, ticket, day)

  prove every ask in asks { access.wanted_chapter(db, ask.ticket) == ask.chapter_id }
  prove every id: Text {
    if is_due(db, ticket, id, day) {
      any ask in asks {
        ask.ticket == ticket and ask.chapter_id == id and ask.wait == 0
      }
    }
  }

  // That request was in the running for each place ahead, so whichever took it was earlier.
  prove every own in 0..line.size {
    every ahead in 0..own {
      if is_due(db, ticket, line[own], day) and not is_started(db, line[ahead]) {
        not line[..ahead].has(line[own])
          and is_waiting(db, line[own])
          and any giver in asks { giver.chapter_id == line[ahead] and giver.ticket <= ticket }
      }
    }
  }
}

// Once its Monday has come, a request holds the same place with it as without it, and so does every
// other request.
pub fn waiting_leaves_no_trace(edit db: State, ticket: Ticket, day: Date) -> ProofOnly<Bool>
    fails nothing {
  claim result

  request = db.requests.get(ticket) else return proof_only(true)
  monday = request.can_wait_until else return proof_only(true)
  if monday > day.monday() { return proof_only(true) }
  before = current(db, day)
  db.requests.put(ticket, Request { ..request, can_wait_until: none })
  proof asks_agree(db, (old db).requests.entries(), db.requests.entries(), day)
  after = current(db, day)
  proof_only(identical(before, after))
}

// Rows that ask for the same, or are both set aside, are the same to the line.
pub proof fn asks_agree(db: State, a: [(Ticket, Request)], b: [(Ticket, Request)], day: Date) {
  require a.size == b.size
  require every i in 0..a.size { identical(ask_of(db, a[i], day), ask_of(db, b[i], day)) }
  claim identical(asks_among(db, a, day), asks_among(db, b, day))

  if a.size > 0 { asks_agree(db, a[..a.size - 1], b[..b.size - 1], day) }
}

pub spec fn ask_of(db: State, entry: (Ticket, Request), day: Date) -> Ask? {
  (ticket, request) = entry
  if db.leavers.row(request.teacher_id) is not none { return none }
  Ask(ticket, request.chapter_id, request.can_wait_until, day)
}
