// The email that tells a teacher that their chapter is finished.
import error
import json { Json }
import smtp
import server/backend { Tx }
import server/jobs
import server/mail
import ../share/titles
import ./access
import ./line { ChapterName }
import ./mail_settings { Mailer }
import ./state { database, State }

// A job holds only a chapter's id and a teacher's, since much can change before it's sent.
data Notice { chapter_id: Text, teacher_id: Text }

Notice is Json { is_saved = true }

data Notices {}

Notices is jobs.Queue {
  name = "ready_mail"
  Value = Notice
}

// Call this in the change that finishes a chapter.
pub fn queue_for(db: State, edit tx: Tx, chapter_id: Text) {
  for teacher_id in access.teachers_to_tell(db, chapter_id) {
    Notices {}.add(edit tx, teacher_id, Notice { chapter_id, teacher_id })
  }
}

// Sends the mail until the server stops. account_mail.stet logs what's wrong with the settings.
pub fn send_queued() {
  (mailer, site_url) = (mail_settings.mailer(), mail_settings.site_url()) catch _ { return }
  Notices {}.run_calls(database, :one_peer, job => send(mailer, site_url, job.value))
}

// If this fails, it's called again later.
fn send(mailer: Mailer, site_url: Href, notice: Notice) {
  name = name_if_still_true(database.state(), notice) else return
  teacher = database.members().get(notice.teacher_id) else return
  if teacher.disabled { return }
  address = smtp.Address.parse_international(teacher.name)
    else fail jobs.give_up(error.other("the teacher's address can't be read"))

  book = titles.with_edition(name.book, name.edition)
  link: Href = "{site_url}/mine"
  message = smtp.Mail {
    sender: smtp.Mailbox { name: "One Place", address: mailer.sender },
    to: [smtp.Mailbox { name: "", address }],
    subject: "A chapter that you reserved is ready",
    text: "{book}, chapter {name.number} ({name.title}) is finished.\n\nYour chapters: {link}\n",
  }

  with mail.Transport = mailer.relay { jobs.require_sent(mail.try_send("", message)) }
}

// Returns none if the chapter has been reopened since, or the teacher has withdrawn.
fn name_if_still_true(db: State, notice: Notice) -> ChapterName? {
  chapter = try db.chapters.get(notice.chapter_id)
  is_wanted = access.teachers_to_tell(db, notice.chapter_id).has(notice.teacher_id)
  if not is_wanted or chapter.stage is not :finished(_) { return none }
  ChapterName(db, chapter)
}
