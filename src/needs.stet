// What a teacher adds to a request: when the student needs the chapter, and a note. Neither has any
// bearing on the line.
import calls { Edit }
import time { Date }
import server/backend { Now, ServerZone, User }
import server/private_rows { Private }
import ./access
import ./schedule
import ./state { Need, Note, Request, State, Ticket }

pub data NeedDetails { needed_by: Date?, note: Note }

pub fn NeedDetails.new(need: Need) -> NeedDetails {
  NeedDetails { needed_by: need.needed_by, note: need.note }
}

pub fn NeedDetails.private_to(self, teacher_id: Str) -> Private<Need> {
  Private(teacher_id, Need { needed_by: @needed_by, note: @note })
}

pub fn NeedDetails.check_date(self, today: Date) {
  if @needed_by is some(day) and day < today {
    fail calls.invalid("That date has already passed.", field: "needed_by")
  }
}

// The request keeps its ticket, and so its seniority.
export mutation update(
  user: User,
  edit db: State,
  now: Now,
  zone: ServerZone,
  ticket: Ticket,
  change: Edit<NeedDetails>,
) -> NeedDetails {
  request = access.own_request(db, user, ticket)
  saved = NeedDetails(access.need(user, request))
  details = change.over(saved)
  if details.needed_by != saved.needed_by { details.check_date(schedule.today(now, zone)) }
  db.requests.put(ticket, Request { ..request, need: details.private_to(user.id) })
  details
}
