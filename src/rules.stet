// What each of the store's rules tests, given the State before a change and after it. state.stet
// runs them on every change, whichever mutation or job made it.
import ./state { State }

// ## How rows may change

pub fn only_own_name_changed(before: State, after: State, user_id: Str) -> Bool {
  after.names.all_changes(before.names, (id, _, _) => id == user_id)
}

pub fn books_and_work_are_unchanged(before: State, after: State) -> Bool {
  after.books.all_changes(before.books, (_, _, _) => false)
    and after.chapters.all_changes(before.chapters, (_, _, _) => false)
    and after.sent.all_changes(before.sent, (_, _, _) => false)
}

pub fn pace_is_unchanged(before: State, after: State) -> Bool {
  after.pace == before.pace
    and after.unusual_weeks.all_changes(before.unusual_weeks, (_, _, _) => false)
}

pub fn only_own_requests_changed(before: State, after: State, user_id: Str) -> Bool {
  after.requests.all_old_rows(before.requests, it => it.teacher_id == user_id)
    and after.requests.all_new_values(before.requests, it => it.teacher_id, id => id == user_id)
}

// A new request takes a ticket above all that have been given out, and an old one keeps its
// chapter.
pub fn seniority_is_earned(before: State, after: State, now: Moment) -> Bool {
  after.last_ticket >= before.last_ticket
    and after.requests.all_changes(before.requests, (ticket, old_request, new_request) => {
      request = new_request else return true
      match old_request {
        none => before.last_ticket < ticket <= after.last_ticket and request.made_at == now
        some(was) => request.chapter_id == was.chapter_id and request.made_at == was.made_at
      }
    })
}

// ## How rows agree with one another
// A reference can be broken from either end, so each of these tests two tables.

pub fn chapters_have_books(before: State, after: State) -> Bool {
  State { books, chapters, .. } = after
  chapters.all_new_values(before.chapters, it => it.book_id, id => books.has(id))
    and books.all_changes(before.books, (id, _, _) => {
      books.has(id) or chapters.count_by(it => it.book, id) == 0
    })
}

pub fn requests_have_chapters(before: State, after: State) -> Bool {
  State { chapters, requests, .. } = after
  requests.all_new_values(before.requests, it => it.chapter_id, id => chapters.has(id))
    and chapters.all_changes(before.chapters, (id, _, _) => {
      chapters.has(id) or requests.count_by(it => it.chapter, id) == 0
    })
}

pub fn copies_have_requests(before: State, after: State) -> Bool {
  State { requests, sent, .. } = after
  sent.all_changes(before.sent, (ticket, _, _) => requests.has(ticket) or not sent.has(ticket))
    and requests.all_changes(before.requests, (ticket, _, _) => {
      requests.has(ticket) or not sent.has(ticket)
    })
}
