// The mail that the server has sent since a checkpoint.
import server/scenarios { Checkpoint, becomes_true, last_as_reply, wait }

// The newest mail to them starts with a link. This returns the code that it ends in.
pub fn mailed_code(name: Str, since: Checkpoint) -> Text {
  code_mailed_to("{name.lower_ascii()}@example.com", since)
}

pub fn code_mailed_to(email: Str, since: Checkpoint) -> Text {
  to_them: Text = "MAIL {email}"
  expect becomes_true(20s, () => not since.outgoing_calls(to_them).is_empty())
  line = copy last_as_reply(since.outgoing_calls(to_them)).body.lines()[0]
  Text(line.cut('#').1 else panic("that mail has no link"))
}

// How many mails Ann, Bo and Cy have each been sent, once any that are on their way have gone.
pub fn mail_counts(since: Checkpoint) -> List<Int> {
  wait(1m)
  ["ann", "bo", "cy"].map(name => Int(since.outgoing_calls("MAIL {name}@example.com").size))
}

// The first line of each mail that a teacher has been sent.
pub fn news_for(name: Str, since: Checkpoint) -> List<Text> {
  since.outgoing_calls("MAIL {name}@example.com").map(it => Text(it.body.lines()[0]))
}

// The whole of each one.
pub fn bodies_for(name: Str, since: Checkpoint) -> List<Text> {
  wait(1m)
  since.outgoing_calls("MAIL {name}@example.com").map(it => it.body.lines().join("\n"))
}

pub const correction_closing =
  "Please check that it's still what your student needs.\n\nYour chapters: https://app.example/mine"
