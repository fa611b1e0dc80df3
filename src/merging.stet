// How requests become places in the line.
import ./state { Request, State, Ticket }

// The chapter of each request that stands, in the order of their tickets. A leaver's is set aside.
pub spec fn requested(db: State) -> [Text] { standing_among(db, db.requests.entries()) }

pub spec fn standing_among(db: State, entries: [(Ticket, Request)]) -> [Text] {
  entries
    .filter(entry => db.leavers.row(entry.1.teacher_id) is none)
    .map(entry => entry.1.chapter_id)
}

spec fn is_started(db: State, id: Text) -> Bool { db.chapters.row(id)?.stage is some(:started(_)) }

spec fn is_waiting(db: State, id: Text) -> Bool { db.chapters.row(id)?.stage is some(:waiting) }

spec fn is_started_before(db: State, first: Text, second: Text) -> Bool {
  db.stage_of(first) is some(:started(earlier))
    and db.stage_of(second) is some(:started(later))
    and earlier.since < later.since
}

// The ids of the chapters in the line, from its front.
pub fn line_up(db: State) -> List<Text> {
  // No chapter has two places.
  claim has_no_repeats(result)

  // The line has every chapter that's started, or is waiting and wanted, and no others.
  claim every id: Text {
    result.has(id) == (is_started(db, id) or (is_waiting(db, id) and requested(db).has(id)))
  }

  // A waiting chapter is only ahead of another if that's waiting too, and it has a request that's
  // senior to all of that one's.
  claim every i in 0..result.size {
    every j in 0..i {
      if is_waiting(db, result[j]) {
        is_waiting(db, result[i]) and is_asked_first(requested(db), result[j], result[i])
      }
    }
  }

  // Chapters in progress go in the order that they were started.
  claim every i in 0..result.size {
    every j in 0..i { not is_started_before(db, result[i], result[j]) }
  }

  // It depends on what was asked for, and not on who asked, which privacy.stet relies on.
  claim identical(result, in_progress(db) + waiting(db, requested(db)))

  in_progress(db) + waiting(db, wanted_chapters(db))
}

fn wanted_chapters(db: State) -> List<Text> {
  claim identical(result[..], requested(db))

  var requests = db.requests.all().to_list()
  requests.retain(entry => not db.is_set_aside(entry.1))
  requests.map(entry => entry.1.chapter_id)
}

// A screen needs both, and this reads the requests only once.
pub fn line_and_demand(db: State) -> (List<Text>, Demand) {
  claim identical(result.0, line_up(db))

  // privacy.stet relies on this.
  claim identical(result, (in_progress(db) + waiting(db, requested(db)), Demand(requested(db))))

  wanted = wanted_chapters(db)
  (in_progress(db) + waiting(db, wanted), Demand(wanted))
}

// How many teachers want each chapter.
pub type Demand { counts: Map<Text, Int> }

fn Demand.new(wanted: [Text]) -> Demand {
  claim every id: Text { result.teacher_count(id) == wanted.count(it => it == id) }

  var counts = Map<Text, Int>()
  for id in wanted { counts.get_or_insert(id, 0) += 1 }
  Demand { counts }
}

pub fn Demand.teacher_count(self, chapter_id: Str) -> Int { @counts.get(chapter_id) else 0 }

// These go in the order that they were started, so no withdrawal can move them.
fn in_progress(db: State) -> List<Text> {
  claim every id: Text { result.has(id) == is_started(db, id) }
  claim has_no_repeats(result)
  claim every i in 0..result.size {
    every j in 0..i { not is_started_before(db, result[i], result[j]) }
  }

  started = db.chapters.all().keys().filter(id => db.chapters.get(id)?.stage is some(:started(_)))
  started.sorted_by(id => start_time(db, id))
}

fn start_time(db: State, id: Text) -> Moment {
  if db.chapters.get(id)?.stage is some(:started(work)) { work.since } else { Moment.epoch() }
}

fn waiting(db: State, wanted: [Text]) -> List<Text> {
  claim every id: Text { result.has(id) == (is_waiting(db, id) and wanted.has(id)) }
  claim has_no_repeats(result)
  claim every i in 0..result.size {
    every j in 0..i { is_asked_first(wanted, result[j], result[i]) }
  }

  merge(wanted).filter(id => db.chapters.get(id)?.stage is some(:waiting))
}

pub spec fn has_no_repeats(ids: [Text]) -> Bool {
  every i in 0..ids.size {
    every j in 0..i { ids[j] != ids[i] }
  }
}

// Whether every request for the second chapter comes after one for the first.
spec fn is_asked_first(wanted: [Text], first: Text, second: Text) -> Bool {
  every at in 0..wanted.size {
    if wanted[at] == second { wanted[..at].has(first) }
  }
}

// `wanted` has the chapter of each request that stands, the most senior first. Returns each of
// those chapters once, in the order of their earliest requests.
pub fn merge(wanted: [Text]) -> List<Text> {
  claim every id: Text { result.has(id) == wanted.has(id) }
  claim has_no_repeats(result)

  claim every i in 0..result.size {
    every j in 0..i { is_asked_first(wanted, result[j], result[i]) }
  }

  var line = List<Text>(), placed = Set<Text>()
  for id in wanted {
    if not placed.has(id) {
      placed.add(id)
      line.push(id)
    }
  }

  line
}
