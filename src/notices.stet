// The mail that keeps a reshuffle going. Each is written as it's sent, and dropped if it's no
// longer true by then. None says anything that isn't on everyone's screen, so none has a ranking.
import error
import json { Json }
import smtp
import system
import server/jobs
import server/mail
import server/saved_state { Tx }
import ./account_mail
import ./mail_settings { Mailer }
import ./privacy { SavedRankings }
import ./state { Plan, Reshuffle, State, database }

// `standing` tells a mover how things stand with their next move, whatever they were told before.
// `turn` and `not_yet` are only in jobs that an earlier release queued, and are read as that.
pub type News = opened | closed | standing | turn(number: Int) | not_yet(number: Int)

data Notice { reshuffle_id: Text, person_id: Text, news: News }
Notice is Json { is_saved = true }

data Notices {}

Notices is jobs.Queue {
  name = "notices"
  Value = Notice
}

// Each mover has at most one of these waiting, and it isn't sent until their last one has gone. So
// the last that they get is the latest.
data Standings {}

Standings is jobs.Queue {
  name = "standings"
  Value = Notice
}

pub fn tell_everyone(db: State, edit tx: Tx, reshuffle_id: Str, news: News) {
  for person_id in db.seats.all().values() {
    Notices {}.add(edit tx, reshuffle_id, Notice { reshuffle_id, person_id, news })
  }
}

// Tells those who have the next `count` moves where they stand. Call it once the change is made,
// for each move that has become the next one, been put back behind another, or been called off.
pub fn tell_movers(db: State, edit tx: Tx, reshuffle_id: Str, count: Size = system.no_limit) {
  (some(reshuffle), some(plan)) = (db.reshuffles.get(reshuffle_id), db.plans.get(reshuffle_id))
    else panic("its callers have closed the reshuffle, or found a move in it")
  next_moves = plan.moves[reshuffle.moves_made..].first_items(count)
  for person_id in Set.of(next_moves.map(move => move.person)) {
    Standings {}.remove_for(edit tx, person_id)
    Standings {}.add(edit tx, person_id, Notice { reshuffle_id, person_id, news: :standing })
  }
}

// These two run until the server stops. `account_mail` logs what's wrong with the settings.
pub fn send_notices() {
  (mailer, site_url) = account_mail.read_settings() catch _ { return }
  Notices {}.run_calls(database, :one_peer, job => send(mailer, site_url, job.value))
}

pub fn send_standings() {
  (mailer, site_url) = account_mail.read_settings() catch _ { return }
  options = jobs.Options { max_concurrent_per_owner: 1 }
  Standings {}.run_calls(
    database,
    :one_peer,
    job => send(mailer, site_url, job.value),
    options: options,
  )
}

fn send(mailer: Mailer, site_url: Href, notice: Notice) {
  member = database.members().get(notice.person_id) else return
  if member.disabled { return }
  letter = write(database.state(), notice) else return
  address =
    smtp.Address.parse_international(member.name) else fail jobs.give_up(error.other("bad address"))
  message = smtp.Mail {
    sender: smtp.Mailbox { name: "Desk Reshuffle", address: mailer.sender },
    to: [smtp.Mailbox { name: "", address }],
    subject: letter.subject,
    text: "{letter.text}\n\n{site_url}\n",
  }

  with mail.Transport = mailer.relay { jobs.require_sent(mail.try_send("", message)) }
}

data Letter { subject: Text, text: Text }

fn write(db: State, notice: Notice) -> Letter? {
  id = notice.reshuffle_id
  reshuffle = try db.reshuffles.get(id)
  match notice.news {
    :opened => opened(reshuffle)
    :closed if db.latest()?.0 != id => none
    :closed => closed(reshuffle, try db.plans.get(id), notice.person_id)
    :standing | :turn(_) | :not_yet(_) =>
      standing(reshuffle, try db.plans.get(id), notice.person_id)
  }
}

// Nothing calls this. It proves that a letter is the same whatever the saved rankings are.
pub fn no_mail_has_a_ranking(
  db: State,
  others: SavedRankings,
  reshuffle_id: Text,
  person_id: Text,
  news: News,
) -> ProofOnly<Bool> fails nothing {
  claim result

  notice = Notice { reshuffle_id, person_id, news }
  privacy.reply_alike(db, privacy.with_rankings(db, others), it => write(it, notice))
}

fn opened(reshuffle: Reshuffle) -> Letter? {
  if reshuffle.phase != :open { return none }
  Letter {
    subject: "Ranking is open",
    text: "Rank the desks that you'd rather have in “{reshuffle.schedule.title}”. You'll get one of them or keep your own, and nobody else sees your list. The closing time is at the top of the page.",
  }
}

fn closed(reshuffle: Reshuffle, plan: Plan, person_id: Str) -> Letter? {
  subject: Text = "Ranking has closed"
  arrival = plan.moves.last_where(move => move.person == person_id)
    else return Letter { subject, text: "You keep your desk." }
  if reshuffle.phase != :moving { return none }

  // This may arrive after the mail about their turn, so it mustn't tell them to wait.
  Letter {
    subject,
    text: "Your new desk is {plan.desk_names[arrival.to]}. People move one at a time, and a separate email says when to go.",
  }
}

// Gives none once they've made all of their moves.
fn standing(reshuffle: Reshuffle, plan: Plan, person_id: Str) -> Letter? {
  moves_left = plan.moves[reshuffle.moves_made..]
  moves_ahead = try moves_left.find_where(move => move.person == person_id)
  if reshuffle.phase != :moving {
    return Letter {
      subject: "Your move is called off",
      text: "“{reshuffle.schedule.title}” was wrapped up before your loop began, so you keep your desk. Please don't move, or go back if you already have.",
    }
  }

  if moves_ahead > 0 {
    return Letter {
      subject: "Please don't move yet",
      text: "It isn't your turn now, whatever we wrote before. We'll write again when it is.",
    }
  }

  (from, to) = (plan.desk_names[moves_left[0].from], plan.desk_names[moves_left[0].to])
  Letter {
    subject: "It's your turn to move",
    text: "Move from {from} to {to}, which is empty now. Then tick that off, so that the next person can go.",
  }
}
