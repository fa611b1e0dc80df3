// What saving would give. Reserving, planning and switching each show this first.
import fields
import time { Date }
import ./access
import ./contenders { Ask }
import ./merging
import ./needs { NeedDetails }
import ./schedule { Schedule, Standing }
import ./state { State, Ticket }

// A request as it would be, once it's saved.
pub data Proposal {
  ticket: Ticket,
  chapter_id: Text,
  need: NeedDetails,
  old_title: Text? = none,  // that of the chapter which it replaces, in a switch
}

pub data PreviewRow {
  key number: Int,
  title: Text,
  old_title: Text? = none,
  needed_by: Date?,
  can_wait_until: Date?,  // This leaves out one from an earlier week, or a finished chapter's.
  standing: Standing,
  may_be_late: Bool,
}

pub PreviewRow is fields.Fields

// Where each chapter would stand, if these were saved, `withdrawn` went, and nothing else changed.
pub fn rows(
  db: State,
  proposals: [Proposal],
  day: Date,
  withdrawn: [Ticket] = [],
) -> List<PreviewRow> {
  tickets = Set.of(proposals.map(it => it.ticket) + withdrawn)
  var asks = merging.standing(db, day)
  asks.retain(ask => not tickets.has(ask.ticket))
  asks += proposals.map(it => Ask(it.ticket, it.chapter_id, it.need.can_wait_until, day))
  planned = Schedule(db, merging.line_up(db, asks, day).chapter_ids, day)
  proposals.map(it => PreviewRow(db, planned, it))
}

fn PreviewRow.new(db: State, planned: Schedule, proposal: Proposal) -> PreviewRow {
  Proposal { chapter_id, need, old_title, .. } = proposal
  chapter = access.known_chapter(db, chapter_id)
  standing = planned.standing_of(chapter_id, chapter)
  shows_monday = standing.status is not :finished
    and need.can_wait_until is some(monday)
    and monday >= planned.day.monday()
  PreviewRow {
    number: chapter.number,
    title: chapter.title,
    old_title,
    needed_by: need.needed_by,
    can_wait_until: if shows_monday { need.can_wait_until } else { none },
    standing,
    may_be_late: standing.may_miss(need.needed_by, planned.day),
  }
}
