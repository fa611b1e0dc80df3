// What a teacher adds to a request: when the student needs the chapter, a note, and a Monday that
// it can wait until. Only the Monday has any bearing on the line.
import calls { Edit }
import time { Date }
import server/backend { Now, ServerZone, User }
import server/private_rows { Private }
import ./access
import ./schedule { Standing }
import ./state { Need, Note, Request, State, Ticket }

pub data NeedDetails { needed_by: Date?, note: Note, can_wait_until: Date? = none }

// `need` is the request's own, as access.stet gave it out.
pub fn NeedDetails.new(request: Request, need: Need) -> NeedDetails {
  NeedDetails { needed_by: need.needed_by, note: need.note, can_wait_until: request.can_wait_until }
}

pub fn NeedDetails.private_to(self, teacher_id: Str) -> Private<Need> {
  Private(teacher_id, Need { needed_by: @needed_by, note: @note })
}

// The Monday, if it's to be shown. A finished chapter has nothing left to wait for. Otherwise the
// line and My chapters show it until it comes, since from then on it changes nothing. A preview
// shows it for a week more, since this week's Monday can still be given, and a blank would look as
// if it had been ignored.
pub fn NeedDetails.shown_monday(
  self,
  standing: Standing,
  today: Date,
  is_preview: Bool = false,
) -> Date? {
  monday = try @can_wait_until
  is_current = if is_preview { monday >= today.monday() } else { monday > today }
  if is_current and standing.status is not :finished { monday } else { none }
}

// Refuses these in place of `saved`, for the chapter with this number. A date that has gone by may
// stay, so that the rest can still be edited.
pub fn NeedDetails.check(self, saved: NeedDetails, number: Int, today: Date) {
  claim succeeds == @may_replace(saved, today)

  if @needed_by is some(day) and day != saved.needed_by and day < today {
    fail calls.invalid("That date has already passed.", field: "needed_by")
  }

  monday = @can_wait_until else return
  if monday.weekday() != 1 {
    fail calls.invalid("Choose a Monday.", field: "can_wait_until")
  }

  if monday != saved.can_wait_until and monday < today.monday() {
    fail calls.invalid("Choose this week's Monday, or a later one.", field: "can_wait_until")
  }

  if @needed_by is some(day) and day < monday {
    fail calls.invalid("Chapter {number} can't wait until after the date that it's needed by.")
  }
}

pub spec fn NeedDetails.may_replace(self, saved: NeedDetails, today: Date) -> Bool {
  is_date_allowed = if @needed_by is some(day) { @needed_by == saved.needed_by or day >= today }
  is_date_allowed
    and if @can_wait_until is some(monday) {
      monday.weekday() == 1
        and (@can_wait_until == saved.can_wait_until or monday >= today.monday())
        and if @needed_by is some(day) { monday <= day }
    }
}

// The request keeps its ticket, and so its seniority.
export mutation update(
  user: User,
  edit db: State,
  now: Now,
  zone: ServerZone,
  ticket: Ticket,
  change: Edit<NeedDetails>,
) -> NeedDetails {
  claim if succeeds {
    db.requests.row(ticket) is some(it) and it.can_wait_until == result.can_wait_until
  }

  claim db.requests.differs_only_at(old db.requests, ticket)

  request = access.own_request(db, user, ticket)
  saved = NeedDetails(request, access.need(user, request))
  details = change.over(saved)
  details.check(
    saved,
    access.known_chapter(db, request.chapter_id).number,
    schedule.today(now, zone),
  )
  details.save(edit db, user, ticket)
  details
}

pub fn NeedDetails.save(self, edit db: State, user: User, ticket: Ticket) {
  request = access.own_request(db, user, ticket)
  db.requests.put(ticket, Request {
    ..request,
    need: @private_to(user.id),
    can_wait_until: @can_wait_until,
  })
}
