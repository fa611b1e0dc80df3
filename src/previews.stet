// What saving would give. Reserving, planning and switching each show this first.
import fields
import time { Date }
import ./access
import ./contenders { Ask }
import ./merging
import ./needs { NeedDetails }
import ./schedule { Schedule, Standing }
import ./state { State, Ticket }

// A request as it would be, once it's saved.
pub data Proposal {
  ticket: Ticket,
  chapter_id: Text,
  need: NeedDetails,
  old_title: Text? = none,  // that of the chapter which it replaces, in a switch
}

pub data PreviewRow {
  key number: Int,
  title: Text,
  old_title: Text? = none,
  needed_by: Date?,
  can_wait_until: Date?,
  standing: Standing,
  may_be_late: Bool,
}

pub PreviewRow is fields.Fields

// Where each chapter would stand, if these were saved, `withdrawn` went, and nothing else changed.
pub fn rows(
  db: State,
  proposals: [Proposal],
  day: Date,
  withdrawn: [Ticket] = [],
) -> List<PreviewRow> {
  tickets = Set.of(proposals.map(it => it.ticket) + withdrawn)
  var asks = merging.gather_asks(db, day)
  asks.retain(ask => not tickets.has(ask.ticket))
  asks += proposals.map(it => Ask(it.ticket, it.chapter_id, it.need.can_wait_until, day))
  planned = Schedule(db, merging.line_up(db, asks, day).chapter_ids, day)
  proposals.map(it => PreviewRow(db, planned, it))
}

fn PreviewRow.new(db: State, planned: Schedule, proposal: Proposal) -> PreviewRow {
  Proposal { chapter_id, need, old_title, .. } = proposal
  chapter = access.known_chapter(db, chapter_id)
  standing = planned.standing_of(chapter_id, chapter)
  PreviewRow {
    number: chapter.number,
    title: chapter.title,
    old_title,
    needed_by: need.needed_by,
    can_wait_until: need.shown_monday(standing, planned.day, is_preview: true),
    standing,
    may_be_late: standing.may_miss(need.needed_by, planned.day),
  }
}
