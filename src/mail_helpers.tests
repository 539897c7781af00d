// How scenes read the mail that the club's players were sent.
import server/scenarios { Checkpoint, last_as_reply, wait }

// Returns how many mails Ann, Bo, Cy and Di have each been sent.
pub fn mail_counts(since: Checkpoint) -> List<Int> {
  wait(20s)
  ["Ann", "Bo", "Cy", "Di"].map(name => Int(since.outgoing_calls("MAIL {name}@example.com").size))
}

pub fn last_mail(since: Checkpoint, name: Str) -> Text {
  last_as_reply(since.outgoing_calls("MAIL {name}@example.com")).body.lines().join("\n")
}
