// A one-time upgrade. Releases from before `State.corrections` had a job for each correction's
// mail, and this moves any that are still waiting into that table.
import json { Json }
import server/jobs
import server/rules
import ./correction_mail
import ./state { CorrectionNews, database }

data OldCorrection { teacher_id: Text, old_name: Text, new_name: Text }

OldCorrection is Json { is_saved = true }

data OldJobs {}

OldJobs is jobs.Queue {
  name = "correction_mail"
  Value = OldCorrection
}

// For each start, before any new correction can be made.
pub fn take_over() {
  database.change(rules.no_caller(), (db, tx) => {
    for member in tx.members.list().items {
      // These come in the order of their next tries.
      var waiting = List<jobs.Job<OldCorrection>>()
      while OldJobs {}.first_for(tx, member.id) is some(job) {
        OldJobs {}.cancel(edit tx, job)
        waiting.push(job)
      }

      for job in waiting.sorted_by(it => it.added_at) {
        OldCorrection { teacher_id, old_name, new_name } = job.value
        correction_mail.queue(edit db, edit tx, teacher_id, CorrectionNews { old_name, new_name })
      }

      OldJobs {}.remove_for(edit tx, member.id)  // Any that are left had been given up.
    }
  })
}
