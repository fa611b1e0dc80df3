// How news of their chapters is mailed to a teacher.
import error
import smtp
import server/jobs
import server/mail
import ./mail_settings { Mailer }
import ./state { database }

// Call this from a job, which is tried again later if it fails. A disabled account gets nothing.
pub fn send(mailer: Mailer, site_url: Href, teacher_id: Str, subject: Str, news: Str) {
  teacher = database.members().get(teacher_id) else return
  if teacher.disabled { return }
  address = smtp.Address.parse_international(teacher.name)
    else fail jobs.give_up(error.other("the teacher's address can't be read"))

  link: Href = "{site_url}/mine"
  message = smtp.Mail {
    sender: smtp.Mailbox { name: "One Place", address: mailer.sender },
    to: [smtp.Mailbox { name: "", address }],
    subject,
    text: "{news}\n\nYour chapters: {link}\n",
  }

  with mail.Transport = mailer.relay { jobs.require_sent(mail.try_send("", message)) }
}
