// The transcriber's work on a chapter, from starting it to finishing it.
import calls { Edit, Seen }
import server/backend { ServerZone, Staff, Tx }
import ./access
import ./line { Turn }
import ./ready_mail
import ./schedule
import ./state { Chapter, State, Work }

pub type PagesOrZero = state.PagesOrZero

// She may start any chapter in the line, but not from a screen that shows it in another turn. So
// she doesn't pass other teachers unawares, if its first requester has just withdrawn.
export mutation start(_: Staff, edit db: State, edit tx: Tx, zone: ServerZone, seen: Seen<Turn>) {
  claim if succeeds {
    db.stage_of(seen.value.chapter_id) is some(:started(Work { pages_done: 0, .. }))
  }

  claim only_stage_changed(old db, db, seen.value.chapter_id)

  id = seen.value.chapter_id
  chapter = access.chapter(db, id)
  if chapter.stage is not :waiting { fail calls.invalid("That chapter has already been started.") }
  if not access.is_wanted(db, id) {
    fail calls.invalid("Nobody is waiting for that chapter any more.")
  }

  seen.check_unchanged(
    line.turn_of(db, id, schedule.today(tx.now, zone)),
    "That chapter has moved in the line. Have another look.",
  )
  db.chapters.put(id, Chapter { ..chapter, stage: :started(new_work(db, tx.now)) })
}

export mutation set_progress(
  _: Staff,
  edit db: State,
  id: Text,
  change: Edit<PagesOrZero>,
) -> PagesOrZero {
  claim if succeeds {
    db.stage_of(id) is some(:started(work)) and work.pages_done == result
  }

  claim only_stage_changed(old db, db, id)

  (chapter, work) = in_progress(db, id)
  pages_done = change.over(work.pages_done)
  if pages_done >= chapter.pages {
    fail calls.invalid("Enter fewer than {chapter.pages} pages, or mark the chapter finished.")
  }

  db.chapters.put(id, Chapter { ..chapter, stage: :started(Work { ..work, pages_done }) })
  pages_done
}

export mutation finish(_: Staff, edit db: State, edit tx: Tx, id: Text) {
  claim if succeeds { db.stage_of(id) is some(:finished(_)) }
  claim only_stage_changed(old db, db, id)

  (chapter, _) = in_progress(db, id)
  db.chapters.put(id, Chapter { ..chapter, stage: :finished(tx.now) })
  ready_mail.queue_for(db, edit tx, id, is_ready: true)
}

// What putting a chapter back would do, which she's told first.
pub data Setback { key chapter_id: Text, pages_lost: Int, leaves_line: Bool }

// For a chapter that was started by mistake. It goes where the requests that stand put it.
export mutation put_back(_: Staff, edit db: State, seen: Seen<Setback>) {
  // It does just what she was told, or else nothing.
  claim succeeds == is_setback(old db, seen.value)
  claim if succeeds { db.stage_of(seen.value.chapter_id) is some(:waiting) }
  claim only_stage_changed(old db, db, seen.value.chapter_id)

  id = seen.value.chapter_id
  (chapter, work) = in_progress(db, id)
  leaves_line = not access.is_wanted(db, id)
  seen.check_unchanged(Setback { chapter_id: id, pages_lost: work.pages_done, leaves_line })
  db.chapters.put(id, Chapter { ..chapter, stage: :waiting })
}

spec fn is_setback(db: State, told: Setback) -> Bool {
  db.stage_of(told.chapter_id) is some(:started(work))
    and told.pages_lost == work.pages_done
    and told.leaves_line
      == every ticket: Int { access.wanted_chapter(db, ticket) != told.chapter_id }
}

// For a chapter that was marked finished by mistake.
export mutation reopen(_: Staff, edit db: State, edit tx: Tx, id: Text) {
  claim if succeeds {
    db.stage_of(id) is some(:started(Work { pages_done: 0, .. }))
  }

  claim only_stage_changed(old db, db, id)

  chapter = access.chapter(db, id)
  if chapter.stage is not :finished(_) { fail calls.invalid("That chapter isn't finished.") }
  if access.has_sent_copy(db, id) {
    fail calls.invalid("A copy of that chapter has been sent. Mark it unsent first.")
  }

  db.chapters.put(id, Chapter { ..chapter, stage: :started(new_work(db, tx.now)) })
  ready_mail.queue_for(db, edit tx, id, is_ready: false)
}

// Whether every chapter is as it was, apart from this one's stage.
spec fn only_stage_changed(before: State, after: State, id: Text) -> Bool {
  after.chapters.differs_only_at(before.chapters, id)
    and match (before.chapters.row(id), after.chapters.row(id)) {
      (some(was), some(chapter)) => chapter.book_id == was.book_id
        and chapter.number == was.number
        and chapter.title == was.title
        and chapter.pages == was.pages
      (none, none) => true
      else => false
    }
}

// Chapters in progress go by their start times. Two starts can share a millisecond, and a clock can
// be set back, so the time is moved on where that would let this chapter pass another.
fn new_work(db: State, now: Moment) -> Work {
  claim result.pages_done == 0
  claim every id: Text {
    if db.chapters.row(id)?.stage is some(:started(work)) { work.since < result.since }
  }

  var since: Moment = now
  for chapter in db.chapters.all().values() {
    if chapter.stage is :started(work) and work.since >= since {
      since = Moment.from_ms(work.since.ms() + 1)
    }
  }

  Work { since }
}

fn in_progress(db: State, id: Str) -> (Chapter, Work) {
  chapter = access.chapter(db, id)
  match chapter.stage {
    :started(work) => (chapter, work)
    :waiting => fail calls.invalid("That chapter hasn't been started.")
    :finished(_) => fail calls.invalid("That chapter has already been finished.")
  }
}
