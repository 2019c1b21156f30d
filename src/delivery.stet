// Sends the mail that notices.stet has queued, and tries again while the relay can't take it.
import error
import smtp
import server/jobs
import server/mail
import ./account_mail
import ./letters
import ./mail_settings { Mailer }
import ./notices { Announcements, Changes, Notice, Standings }
import ./state { database }

// These three run until the server stops. Where a notice can replace another, it isn't sent until
// that one's try is over, so the last that someone gets is the latest.
pub fn send_announcements() { send_all(Announcements {}) }
pub fn send_changes() { send_all(Changes {}, max_concurrent_per_owner: 1) }
pub fn send_standings() { send_all(Standings {}, max_concurrent_per_owner: 1) }

const keep_trying_for = 24h * 30

fn send_all<Q: jobs.Queue of Notice>(queue: Q, max_concurrent_per_owner: Int? = none) {
  // `account_mail` logs what's wrong with the settings.
  (mailer, site_url) = account_mail.read_settings() catch _ { return }
  options = jobs.Options { give_up: :after(keep_trying_for), max_concurrent_per_owner }
  queue.run_calls(database, :one_peer, job => send(mailer, site_url, job.value), options: options)
}

fn send(mailer: Mailer, site_url: Href, notice: Notice) {
  member = database.members().get(notice.person_id) else return
  if member.disabled { return }
  letter = letters.write(database.state(), notice, Clock.now()) else return
  address =
    smtp.Address.parse_international(member.name) else fail jobs.give_up(error.other("bad address"))
  message = smtp.Mail {
    sender: smtp.Mailbox { name: "Desk Reshuffle", address: mailer.sender },
    to: [smtp.Mailbox { name: "", address }],
    subject: letter.subject,
    text: "{letter.text}\n\n{site_url}\n",
  }

  // A mail that's rejected may be given up at once. One that's put off delays no other.
  sent: mail.SendResult = match mail.send(mailer.relay, message, mail.Options {}) {
    :rejected(receipt) if says_mailbox_is_full(receipt.code, receipt.message) => :retry(receipt)
    other => other
  }

  jobs.require_sent(mail.verdict(sent))
}

// The standard reply is "552 5.2.2", but some relays give only one of those codes, or just words.
fn says_mailbox_is_full(code: Int, reply: Str) -> Bool {
  words = reply.lower_ascii()
  code == 552 or words.starts_with("5.2.2") or words.contains("full") or words.contains("quota")
}
