// The email that tells a teacher that what they reserved has a new name, since it may now be a
// different chapter or edition.
//
// A queue tries its jobs in any order, so the mail waits in `State.corrections`. A teacher who has
// any there has one job, which sends the first, and is followed by another if there are more.
import logging
import server/backend { Tx }
import server/jobs
import ./access
import ./mail_settings { Mailer }
import ./state { CorrectionNews, database, State }
import ./teacher_mail

// A job holds a teacher's id.
data Turns {}

Turns is jobs.Queue { name = "correction_turns" }

// Call this in the change that renames a chapter, or a book with all of its chapters.
pub fn queue_for(edit db: State, edit tx: Tx, chapter_ids: [Text], correction: CorrectionNews) {
  for teacher_id in access.teachers_awaiting(db, chapter_ids) {
    queue(edit db, edit tx, teacher_id, correction)
  }
}

pub fn queue(edit db: State, edit tx: Tx, teacher_id: Text, correction: CorrectionNews) {
  last = db.corrections.all().under(teacher_id).reversed().limit(1).keys().first()?.1 else 0
  db.corrections.insert((teacher_id, last + 1), correction)

  // If mail has come back, this one needn't wait for the next try of an earlier one. If it hasn't,
  // that one's three days start again.
  Turns {}.retry_now_for(edit tx, teacher_id)
  if Turns {}.count_for(tx, teacher_id) == 0 { Turns {}.add(edit tx, teacher_id, teacher_id) }
}

// Sends the mail until the server stops. account_mail.stet logs what's wrong with the settings.
pub fn send_queued() {
  (mailer, site_url) = (mail_settings.mailer(), mail_settings.site_url()) catch _ { return }
  Turns {}.run(database, :one_peer, job => send_first(mailer, site_url, job), move_on)
}

// Returns the mail's number once it's sent or given up. If this fails, it's called again later.
fn send_first(mailer: Mailer, site_url: Href, job: jobs.Job<Text>) -> Int {
  ((teacher_id, number), correction) =
    copy database.state().corrections.all().under(job.value).limit(1).to_list()[0]
  verdict = teacher_mail.try_send(mailer, site_url, teacher_id, subject, news(correction))

  // If the queue gave up on the job, nothing would send the mail that's behind this one.
  is_last_try = job.is_last_try or verdict is :give_up(_, _)
  jobs.require_sent(verdict) catch e {
    if not is_last_try { fail e }
    logging.error("gave up on a correction's mail to account {teacher_id}: {e}")
  }

  number
}

fn move_on(edit db: State, edit tx: Tx, teacher_id: Text, number: Int) {
  db.corrections.remove((teacher_id, number))
  if db.corrections.has((teacher_id, number + 1)) { Turns {}.add(edit tx, teacher_id, teacher_id) }
}

const subject = "Something that you reserved has been corrected"

fn news(correction: CorrectionNews) -> Text {
  var text = "{correction.old_name} is now listed as {correction.new_name}.\n\n"
  if correction.pages is some(pages) {
    text += "Its page count has changed from {pages.old_count} to {pages.new_count}, so please check your weeks.\n\n"
  }

  text + "Please check that it's still what your student needs."
}
