// What a teacher does with their requests.
import calls { Edit, Seen }
import server/scenarios { TestClient }
import ../state { Note }
import ../needs { NeedDetails }
import ../plans { WeeksBetween }
import ../requests
import ../reservations { Reservation }
import ./dates { day }
import ./listing { SceneBook }

pub const no_need = NeedDetails { needed_by: none, note: "" }

// Reserves the chapters with these numbers, or else the whole book.
pub fn ask_for(
  teacher: TestClient,
  book: SceneBook,
  numbers: [Int]? = none,
  need: NeedDetails = no_need,
  weeks_between: WeeksBetween = 0,
) {
  ids = if numbers is some(ticked) { ticked.map(it => book.chapter(it)) } else { book.chapter_ids }
  teacher.send(Server.requests.reserve(book.id, ids, need, weeks_between: weeks_between))
}

pub fn reservation(teacher: TestClient, number: Int) -> Reservation {
  found = teacher.send(Server.reservations.mine()).filter(it => it.name.number == number)
  copy found[0]
}

pub fn give_up(teacher: TestClient, number: Int) {
  teacher.send(Server.reservations.withdraw(Seen.of(reservation(teacher, number).withdrawal)))
}

// The teacher's requests by chapter number, in one book or else in all.
pub fn own_list(teacher: TestClient, book: SceneBook? = none) -> List<Reservation> {
  mine = teacher.send(Server.reservations.mine())
  mine.filter(it => book is none or it.name.book_id == book?.id).sorted_by(it => it.name.number)
}

pub fn tickets_of(teacher: TestClient, book: SceneBook? = none) -> List<Int> {
  own_list(teacher, book).map(it => it.withdrawal.ticket)
}

pub fn set_need(teacher: TestClient, number: Int, needed_by: Str, note: Note = "") {
  own = reservation(teacher, number)
  change = Edit.of(own.need, NeedDetails { ..own.need, needed_by: day(needed_by), note })
  _ = teacher.send(Server.needs.update(own.withdrawal.ticket, change))
}

pub fn let_wait(teacher: TestClient, number: Int, monday: Str) {
  own = reservation(teacher, number)
  change = Edit.of(own.need, NeedDetails { ..own.need, can_wait_until: day(monday) })
  _ = teacher.send(Server.needs.update(own.withdrawal.ticket, change))
}

pub fn needed_sooner(number: Int) -> Text {
  "Chapter {number} can't wait until after the date that it's needed by."
}
