// Reading people's mail, and taking the relay down.
import server/scenarios { Checkpoint, checkpoint, last_as_reply, set_peer, wait }

// Gives each mail that someone has been sent, oldest first.
pub fn inbox(name: Str, since: Checkpoint) -> List<Text> {
  sent = since.outgoing_calls("MAIL {name}@example.com")
  sent.map(call => copy last_as_reply([copy call]).body)
}

// Gives the first sentence of each, in alphabetical order.
pub fn mail_to(name: Str, since: Checkpoint) -> List<Text> {
  wait(30s)
  inbox(name, since).map(text => Text(text.cut('.').0)).sorted()
}

// Makes changes while the relay is down, and returns the point at which it came back.
pub fn in_an_outage(make_changes: fn()) -> Checkpoint {
  set_peer("smtp", :down)
  make_changes()
  since = checkpoint()
  set_peer("smtp", :ok)
  wait(10m)
  since
}

// The first sentences of the mails that many scenes look for.
pub const opened_mail = "Rank the desks that you'd rather have in “Spring swap”"
pub const earlier_mail = "The closing time of “Spring swap” is now earlier"
pub const canceled_mail = "“Spring swap” was canceled, so you keep your desk"

pub const left_out_mail =
  "You were left out of “Spring swap”, because you had no desk when ranking closed"

pub const called_off_mail =
  "“Spring swap” was wrapped up before your loop began, so you keep your desk"

// Checks the mail of everyone in casts.tests, if the same four still have a desk.
pub fn expect_only_the_seated_got(mails: List<Text>, since: Checkpoint) {
  for name in ["ann", "bo", "cy", "di"] { expect mail_to(name, since) == mails }
  for name in ["xi", "yu", "admin"] { expect mail_to(name, since) == [] }
}
