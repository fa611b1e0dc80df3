// The email that tells a teacher that what they reserved has a new name, since it may now be a
// different chapter or edition.
import json { Json }
import server/backend { Tx }
import server/jobs
import ./access
import ./mail_settings
import ./state { database, State }
import ./teacher_mail

// The job holds the names, since the old one isn't saved anywhere else.
data Correction { teacher_id: Text, old_name: Text, new_name: Text }

Correction is Json { is_saved = true }

data Corrections {}

Corrections is jobs.Queue {
  name = "correction_mail"
  Value = Correction
}

// Call this in the change that renames a chapter, or a book with all of its chapters.
pub fn queue_for(db: State, edit tx: Tx, chapter_ids: [Text], old_name: Str, new_name: Str) {
  for teacher_id in access.teachers_awaiting(db, chapter_ids) {
    Corrections {}.add(edit tx, teacher_id, Correction { teacher_id, old_name, new_name })
  }
}

// Sends the mail until the server stops. account_mail.stet logs what's wrong with the settings.
pub fn send_queued() {
  (mailer, site_url) = (mail_settings.mailer(), mail_settings.site_url()) catch _ { return }
  Corrections {}.run_calls(database, :one_peer, job => {
    teacher_mail.send(mailer, site_url, job.value.teacher_id, subject, job.value.news())
  })
}

const subject = "Something that you reserved has been corrected"

fn Correction.news(self) -> Text {
  """
    {@old_name} is now listed as {@new_name}.

    Nothing has moved in the line. Please check that it's still what your student needs.
    """
}
