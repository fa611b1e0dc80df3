// The waiting line, as one person may see it.
import time { Date }
import server/backend { Now, ServerZone, User }
import ./access
import ./account
import ./chapter_names { ChapterName }
import ./estimates
import ./merging { Demand }
import ./needs { NeedDetails }
import ./schedule { Schedule, Standing }
import ./state { PagesOrZero, State }

// What the transcriber goes by when she starts a chapter.
pub data Turn { key chapter_id: Text, waiting_ahead: Int }

pub fn turn_of(db: State, chapter_id: Str, day: Date) -> Turn {
  waiting =
    merging.current(db, day).chapter_ids.filter(id => access.chapter(db, id).stage is :waiting)
  Turn { chapter_id, waiting_ahead: waiting.find(chapter_id) else waiting.size }
}

pub data Requester {
  name: Text,
  email: Text,
  has_left: Bool,
  need: NeedDetails,
  waits_until: Date?,
  may_be_late: Bool,
}

fn requesters_of(
  db: State,
  user: User,
  id: Text,
  standing: Standing,
  day: Date,
) -> List<Requester> {
  claim access.is_transcriber(user) or result.is_empty()

  access.requests_for(db, user, id).map(((_, request)) => {
    need = NeedDetails(request, access.known_need(user, request))
    has_left = db.is_set_aside(request)
    may_be_late = not has_left and standing.may_miss(need.needed_by, day)
    waits_until = need.shown_monday(standing, day)
    (name, email) =
      (account.name_of(db, request.teacher_id), account.email_of(db, request.teacher_id))
    Requester { name, email, has_left, need, waits_until, may_be_late }
  })
}

pub data Place {
  turn: Turn,
  standing: Standing,
  name: ChapterName,
  pages: Int,
  pages_done: PagesOrZero,
  teacher_count: Int,
  is_mine: Bool,
  requesters: List<Requester>,  // This includes leavers, and is empty for a teacher.
}

fn Place.new(
  db: State,
  user: User,
  demand: Demand,
  turn: Turn,
  standing: Standing,
  day: Date,
) -> Place {
  id = turn.chapter_id
  chapter = access.known_chapter(db, id)
  Place {
    turn,
    standing,
    name: ChapterName(db, chapter),
    pages: chapter.pages,
    pages_done: chapter.stage.pages_done(),
    teacher_count: demand.teacher_count(id),
    is_mine: access.has_asked(db, user, id),
    requesters: requesters_of(db, user, id, standing, day),
  }
}

pub data Line { places: List<Place>, pace: Int?, this_week: Date, weeks_off: List<Date> }

export query whole(user: User, db: State, now: Now, zone: ServerZone) -> Line {
  (current, demand) = schedule.current(db, now, zone)
  places =
    turns(current).map(((turn, standing)) => Place(db, user, demand, turn, standing, current.day))
  weeks_off = estimates.plannable_weeks(current.day).filter(it => db.unusual_weeks.get(it) == 0)
  Line { places, pace: db.pace, this_week: current.day.monday(), weeks_off }
}

// Each chapter in the line, from its front.
fn turns(current: Schedule) -> List<(Turn, Standing)> {
  var found = List<(Turn, Standing)>(), waiting_ahead = 0
  for chapter_id, standing in current.standings {
    found.push((Turn { chapter_id, waiting_ahead }, standing))
    if standing.status is :waiting { waiting_ahead += 1 }
  }

  found
}
