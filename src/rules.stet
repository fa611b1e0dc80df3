// What each of the store's rules tests, given the State before a change and after it. state.stet
// runs them on every change, whichever mutation or job made it.
import server/members { Members }
import ./state { Stage, State }

// ## How rows may change

pub fn only_own_name_changed(before: State, after: State, user_id: Str) -> Bool {
  after.names.all_changes(before.names, (id, _, _) => id == user_id)
}

pub fn leavers_follow_accounts(before: State, after: State, accounts: Members) -> Bool {
  after.leavers.all_changes(before.leavers, (id, _, leaver) => {
    (leaver is not none) == (accounts.get(id)?.disabled else false)
  })
}

pub fn emails_follow_accounts(before: State, after: State, accounts: Members) -> Bool {
  after.emails.all_changes(before.emails, (id, _, email) => email == accounts.get(id)?.name)
}

pub fn books_and_work_are_unchanged(before: State, after: State) -> Bool {
  after.books.all_changes(before.books, (_, _, _) => false)
    and after.chapters.all_changes(before.chapters, (_, _, _) => false)
    and after.sent.all_changes(before.sent, (_, _, _) => false)
}

pub fn pace_is_unchanged(before: State, after: State) -> Bool {
  after.pace == before.pace
    and after.unusual_weeks.all_changes(before.unusual_weeks, (_, _, _) => false)
}

pub fn only_own_requests_changed(before: State, after: State, user_id: Str) -> Bool {
  after.requests.all_old_rows(before.requests, it => it.teacher_id == user_id)
    and after.requests.all_new_values(before.requests, it => it.teacher_id, id => id == user_id)
}

pub fn no_request_is_added(before: State, after: State) -> Bool {
  after.requests.all_changes(before.requests, (_, old_request, _) => old_request is not none)
}

// A new request takes a ticket above all that have been given out, and an old one keeps its
// chapter.
pub fn seniority_is_earned(before: State, after: State, now: Moment) -> Bool {
  after.last_ticket >= before.last_ticket
    and after.requests.all_changes(before.requests, (ticket, old_request, new_request) => {
      request = new_request else return true
      match old_request {
        none => before.last_ticket < ticket <= after.last_ticket and request.made_at == now
        some(was) => request.chapter_id == was.chapter_id and request.made_at == was.made_at
      }
    })
}

// A stage is none for a chapter that isn't listed. A finished chapter only waits again if it's
// reopened first, and only a waiting one is ever removed.
table may_follow(was: Stage?, next: Stage?, is_wanted: Bool) -> Bool {
  none               | some(:waiting)                          | _    => true
  some(:waiting)     | some(:waiting) or none                  | _    => true
  some(:waiting)     | some(:started(_))                       | true => true
  some(:started(_))  | some(_)                                 | _    => true
  some(:finished(_)) | some(:finished(_)) or some(:started(_)) | _    => true
  _                  | _                                       | _    => false
}

pub fn stages_go_in_order(before: State, after: State) -> Bool {
  after.chapters.all_changes(before.chapters, (id, old_chapter, new_chapter) => {
    requests = after.requests.all_with_key(it => it.chapter, id).values()
    is_wanted = requests.any(it => not after.leavers.has(it.teacher_id))
    may_follow(old_chapter?.stage, new_chapter?.stage, is_wanted)
  })
}

// A chapter that's started or reopened goes behind all that are in progress, and stays there.
pub fn work_keeps_its_turn(before: State, after: State) -> Bool {
  after.chapters.all_changes(before.chapters, (_, old_chapter, new_chapter) => {
    match (old_chapter?.stage, new_chapter?.stage) {
      (some(:started(was)), some(:started(work))) => work.since == was.since
      (_, some(:started(work))) => all_started_before(before, work.since)
      else => true
    }
  })
}

fn all_started_before(db: State, moment: Moment) -> Bool {
  db.chapters.all()
    .values()
    .all(it => if it.stage is :started(work) { work.since < moment } else { true })
}

// ## How rows agree with one another
// A reference can be broken from either end, so each of these tests two tables.

pub fn chapters_have_books(before: State, after: State) -> Bool {
  State { books, chapters, .. } = after
  chapters.all_new_values(before.chapters, it => it.book_id, id => books.has(id))
    and books.all_changes(before.books, (id, _, _) => {
      books.has(id) or chapters.count_by(it => it.book, id) == 0
    })
}

pub fn requests_have_chapters(before: State, after: State) -> Bool {
  State { chapters, requests, .. } = after
  requests.all_new_values(before.requests, it => it.chapter_id, id => chapters.has(id))
    and chapters.all_changes(before.chapters, (id, _, _) => {
      chapters.has(id) or requests.count_by(it => it.chapter, id) == 0
    })
}

pub fn copies_have_requests(before: State, after: State) -> Bool {
  State { requests, sent, .. } = after
  sent.all_changes(before.sent, (ticket, _, _) => requests.has(ticket) or not sent.has(ticket))
    and requests.all_changes(before.requests, (ticket, _, _) => {
      requests.has(ticket) or not sent.has(ticket)
    })
}

pub fn copies_are_of_finished_chapters(before: State, after: State) -> Bool {
  State { chapters, requests, sent, .. } = after
  sent.all_changes(before.sent, (ticket, _, sent_at) => {
    sent_at is none or (requests.get(ticket) is some(it) and is_finished(after, it.chapter_id))
  })
    and chapters.all_changes(before.chapters, (id, _, _) => {
      // `requests_have_chapters` covers one that's removed.
      is_reopened = is_finished(before, id) and chapters.has(id) and not is_finished(after, id)
      not is_reopened
        or requests.all_with_key(it => it.chapter, id).keys().all(ticket => not sent.has(ticket))
    })
}

fn is_finished(db: State, id: Text) -> Bool { db.chapters.get(id)?.stage is some(:finished(_)) }
