// What a teacher does with their requests.
import calls { Edit, Seen }
import server/scenarios { TestClient }
import ../state { Note }
import ../books { BookDetails }
import ../chapters { ChapterDetails }
import ../needs { NeedDetails }
import ../requests
import ../reservations { Reservation }
import ./dates { day }
import ./listing { book_named, first_book }

pub const no_need = NeedDetails { needed_by: none, note: "" }

pub fn ask_for(teacher: TestClient, chapter_id: Text) {
  teacher.send(Server.requests.reserve(first_book(teacher), [chapter_id], no_need))
}

pub fn reserve_in(teacher: TestClient, title: Str, ids: List<Text>, need: NeedDetails = no_need) {
  teacher.send(Server.requests.reserve(book_named(teacher, title), ids, need))
}

// Lists an edition of Biology that has one chapter, which the teacher reserves. Returns its id.
pub fn reserved_edition(tess: TestClient, teacher: TestClient, edition: Str) -> Text {
  id = tess.send(Server.books.add(BookDetails { title: "Biology", edition }))
  tess.send(Server.chapters.add(id, ChapterDetails { number: 1, title: "Cells", pages: 24 }))
  chapter_ids = teacher.send(Server.books.one(id)).chapters.map(row => row.chapter.id)
  teacher.send(Server.requests.reserve(id, chapter_ids, no_need))
  copy chapter_ids[0]
}

pub fn reservation(teacher: TestClient, number: Int) -> Reservation {
  found = teacher.send(Server.reservations.mine()).filter(it => it.name.number == number)
  copy found[0]
}

pub fn give_up(teacher: TestClient, number: Int) {
  teacher.send(Server.reservations.withdraw(Seen.of(reservation(teacher, number).withdrawal)))
}

// In the book's order.
pub fn tickets_in(teacher: TestClient, book_id: Text) -> List<Int> {
  own = teacher.send(Server.reservations.mine()).filter(it => it.name.book_id == book_id)
  own.sorted_by(it => it.name.number).map(it => it.withdrawal.ticket)
}

pub fn set_need(teacher: TestClient, number: Int, needed_by: Str, note: Note = "") {
  own = reservation(teacher, number)
  change = Edit.of(own.need, NeedDetails { ..own.need, needed_by: day(needed_by), note })
  _ = teacher.send(Server.needs.update(own.withdrawal.ticket, change))
}

pub fn let_wait(teacher: TestClient, number: Int, monday: Str) {
  own = reservation(teacher, number)
  change = Edit.of(own.need, NeedDetails { ..own.need, can_wait_until: day(monday) })
  _ = teacher.send(Server.needs.update(own.withdrawal.ticket, change))
}

pub fn needed_sooner(number: Int) -> Text {
  "Chapter {number} can't wait until after the date that it's needed by."
}
