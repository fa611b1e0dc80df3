// The emails that tell a teacher that their chapter is finished, or that it isn't after all.
import json { Json }
import server/backend { Tx }
import server/jobs
import ./access
import ./chapter_names { ChapterName }
import ./mail_settings { Mailer }
import ./state { database, State }
import ./teacher_mail

// A job holds ids and not names, since much can change before it's sent.
data Notice { chapter_id: Text, teacher_id: Text, is_ready: Bool = true }

Notice is Json { is_saved = true }

data Notices {}

Notices is jobs.Queue {
  name = "ready_mail"
  Value = Notice
}

// Call this in the change that finishes or reopens a chapter.
pub fn queue_for(db: State, edit tx: Tx, chapter_id: Text, is_ready: Bool) {
  for teacher_id in access.teachers_who_want(db, chapter_id) {
    Notices {}.add(edit tx, teacher_id, Notice { chapter_id, teacher_id, is_ready })
  }
}

// Sends the mail until the server stops. account_mail.stet logs what's wrong with the settings.
pub fn send_queued() {
  mailer = mail_settings.mailer() catch _ { return }

  // A teacher's mails go one at a time, or a slow one could arrive after the one that takes it
  // back.
  options = jobs.Options { max_concurrent_per_owner: 1 }
  Notices {}.run_calls(database, :one_peer, job => send(mailer, job.value), options: options)
}

// If this fails, it's called again later.
fn send(mailer: Mailer, notice: Notice) {
  name = name_if_still_true(database.state(), notice) else return
  (subject, news) = if notice.is_ready {
    ("A chapter that you reserved is ready", "is finished.")
  } else {
    (
      "A chapter that you reserved isn't ready after all",
      "isn't ready after all. You'll get another email when it's finished.",
    )
  }

  text = "{name.in_full()} {news}"
  jobs.require_sent(teacher_mail.try_send(mailer, notice.teacher_id, subject, text))
}

// Returns none if the chapter has been reopened or finished since, or the teacher no longer wants
// it.
fn name_if_still_true(db: State, notice: Notice) -> ChapterName? {
  chapter = try db.chapters.get(notice.chapter_id)
  is_wanted = access.teachers_who_want(db, notice.chapter_id).has(notice.teacher_id)
  if not is_wanted or (chapter.stage is :finished(_)) != notice.is_ready { return none }
  ChapterName(db, chapter)
}
