// How news of their chapters is mailed to a teacher.
import error
import smtp
import server/mail
import ./mail_settings { Mailer }
import ./state { database }

// Call this from a job, and pass the result to `jobs.require_sent`. A disabled account gets
// nothing, which counts as done.
pub fn try_send(mailer: Mailer, teacher_id: Str, subject: Str, news: Str) -> error.Verdict<Text> {
  teacher = database.members().get(teacher_id) else return :done("")
  if teacher.disabled { return :done("") }
  address = smtp.Address.parse_international(teacher.name)
    else return :give_up(error.other("the teacher's address can't be read"), none)

  link: Href = "{mailer.site_url}/mine"
  message = smtp.Mail {
    sender: smtp.Mailbox { name: "One Place", address: mailer.sender },
    to: [smtp.Mailbox { name: "", address }],
    subject,
    text: "{news}\n\nYour chapters: {link}\n",
  }

  with mail.Transport = mailer.relay { mail.try_send("", message) }
}
