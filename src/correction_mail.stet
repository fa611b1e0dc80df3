// The email that tells a teacher that what they reserved has a new name, since it may now be a
// different chapter or edition.
//
// A queue tries its jobs in any order, so the mail waits in `State.corrections`. A teacher who has
// any there has one job, which sends the first, and is followed by another if there are more.
import logging
import server/backend { Tx }
import server/jobs
import ../share/titles
import ./access
import ./chapter_names { ChapterName }
import ./mail_settings { Mailer }
import ./state { Book, Chapter, CorrectionNews, database, PageChange, State }
import ./teacher_mail

// The teachers who have mail waiting. A job holds one's id, and is saved under this queue's name.
data Recipients {}

Recipients is jobs.Queue { name = "correction_turns" }

// Call this in the change that corrects a book.
pub fn queue_for_book(edit db: State, edit tx: Tx, id: Text, was: Book, corrected: Book) {
  if corrected == was { return }
  correction = CorrectionNews {
    old_name: titles.with_edition(was.title, was.edition),
    new_name: titles.with_edition(corrected.title, corrected.edition),
  }

  queue_for(edit db, edit tx, db.chapters.all_with_key(it => it.book, id).keys(), correction)
}

// The same for a chapter. A new page count alone isn't mailed.
pub fn queue_for_chapter(edit db: State, edit tx: Tx, id: Text, was: Chapter, corrected: Chapter) {
  if corrected.number == was.number and corrected.title == was.title { return }
  var correction = CorrectionNews {
    old_name: ChapterName(db, was).in_full(),
    new_name: ChapterName(db, corrected).in_full(),
  }

  if corrected.pages != was.pages {
    correction.pages = PageChange { old_count: was.pages, new_count: corrected.pages }
  }

  queue_for(edit db, edit tx, [id], correction)
}

fn queue_for(edit db: State, edit tx: Tx, chapter_ids: [Text], correction: CorrectionNews) {
  for teacher_id in access.teachers_not_yet_sent(db, chapter_ids) {
    queue(edit db, edit tx, teacher_id, correction)
  }
}

pub fn queue(edit db: State, edit tx: Tx, teacher_id: Text, correction: CorrectionNews) {
  last = db.corrections.all().under(teacher_id).reversed().limit(1).keys().first()?.1 else 0
  db.corrections.insert((teacher_id, last + 1), correction)

  // If mail has come back, this one needn't wait for the next try of an earlier one. If it hasn't,
  // that one's three days start again.
  Recipients {}.retry_now_for(edit tx, teacher_id)
  if Recipients {}.count_for(tx, teacher_id) == 0 {
    Recipients {}.add(edit tx, teacher_id, teacher_id)
  }
}

// Sends the mail until the server stops. account_mail.stet logs what's wrong with the settings.
pub fn send_queued() {
  mailer = mail_settings.mailer() catch _ { return }
  Recipients {}.run(database, :one_peer, job => send_first(mailer, job), move_on)
}

// Returns the mail's number once it's sent or given up. If this fails, it's called again later.
fn send_first(mailer: Mailer, job: jobs.Job<Text>) -> Int {
  ((teacher_id, number), correction) =
    copy database.state().corrections.all().under(job.value).limit(1).to_list()[0]
  verdict = teacher_mail.try_send(mailer, teacher_id, subject, news(correction))

  // If the queue gave up on the job, nothing would send the mail that's behind this one.
  is_last_try = job.is_last_try or verdict is :give_up(_, _)
  jobs.require_sent(verdict) catch e {
    if not is_last_try { fail e }
    logging.error("gave up on a correction's mail to account {teacher_id}: {e}")
  }

  number
}

fn move_on(edit db: State, edit tx: Tx, teacher_id: Text, number: Int) {
  db.corrections.remove((teacher_id, number))
  if db.corrections.has((teacher_id, number + 1)) {
    Recipients {}.add(edit tx, teacher_id, teacher_id)
  }
}

const subject = "Something that you reserved has been corrected"

fn news(correction: CorrectionNews) -> Text {
  var text = "{correction.old_name} is now listed as {correction.new_name}.\n\n"
  if correction.pages is some(pages) {
    text += "Its page count has changed from {pages.old_count} to {pages.new_count}, so please check your weeks.\n\n"
  }

  text + "Please check that it's still what your student needs."
}
