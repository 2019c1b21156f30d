// The mail that keeps a reshuffle going. Each is written as it's sent, and dropped if it's no
// longer true by then. None says anything that isn't on everyone's screen, so none has a ranking.
import error
import json { Json }
import smtp
import server/jobs
import server/mail
import server/saved_state { Tx }
import ./account_mail
import ./mail_settings { Mailer }
import ./privacy { SavedRankings }
import ./state { Plan, Reshuffle, State, database }

// `not_yet` takes back a `turn`, when the move before it is undone.
pub type News = opened | closed | turn(number: Int) | not_yet(number: Int)

data Notice { reshuffle_id: Text, person_id: Text, news: News }
Notice is Json { is_saved = true }

data Notices {}

Notices is jobs.Queue {
  name = "notices"
  Value = Notice
}

pub fn tell_everyone(db: State, edit tx: Tx, reshuffle_id: Str, news: News) {
  for person_id in db.seats.all().values() {
    Notices {}.add(edit tx, reshuffle_id, Notice { reshuffle_id, person_id, news })
  }
}

// Tells whoever has the move that the news is about, if there is such a move.
pub fn tell_mover(db: State, edit tx: Tx, reshuffle_id: Str, news: News) {
  :turn(number) | :not_yet(number) = news else panic("that news is for everyone")
  plan = db.plans.get(reshuffle_id) else return
  move = plan.moves.get(number - 1) else return
  Notices {}.add(edit tx, move.person, Notice { reshuffle_id, person_id: move.person, news })
}

// Tells each person who has a move left after the first `moves_made`.
pub fn tell_called_off(db: State, edit tx: Tx, reshuffle_id: Str, moves_made: Size) {
  plan = db.plans.get(reshuffle_id) else return
  var told = Set<Text>()
  for index, move in plan.moves {
    if index < moves_made or told.has(move.person) { continue }
    told.add(move.person)
    notice = Notice { reshuffle_id, person_id: move.person, news: :turn(index + 1) }
    Notices {}.add(edit tx, move.person, notice)
  }
}

// Sends the notices until the server stops. `account_mail` logs what's wrong with the settings.
pub fn send_all() {
  (mailer, site_url) = account_mail.read_settings() catch _ { return }
  Notices {}.run_calls(database, :one_peer, job => send(mailer, site_url, job.value))
}

fn send(mailer: Mailer, site_url: Href, notice: Notice) {
  member = database.members().get(notice.person_id) else return
  if member.disabled { return }
  letter = write(database.state(), notice) else return
  address =
    smtp.Address.parse_international(member.name) else fail jobs.give_up(error.other("bad address"))
  message = smtp.Mail {
    sender: smtp.Mailbox { name: "Desk Reshuffle", address: mailer.sender },
    to: [smtp.Mailbox { name: "", address }],
    subject: letter.subject,
    text: "{letter.text}\n\n{site_url}\n",
  }

  with mail.Transport = mailer.relay { jobs.require_sent(mail.try_send("", message)) }
}

data Letter { subject: Text, text: Text }

fn write(db: State, notice: Notice) -> Letter? {
  id = notice.reshuffle_id
  reshuffle = try db.reshuffles.get(id)

  // This stays true once the next reshuffle has opened, and the others don't.
  if notice.news is :turn(number)
      and reshuffle.phase is :finished
      and number > reshuffle.moves_made {
    return called_off(reshuffle)
  }

  if db.latest()?.0 != id { return none }
  match notice.news {
    :opened => opened(reshuffle)
    :closed => closed(reshuffle, try db.plans.get(id), notice.person_id)
    :turn(number) => turn(reshuffle, try db.plans.get(id), number)
    :not_yet(number) => not_yet(reshuffle, number)
  }
}

// Nothing calls this. It proves that a letter is the same whatever the saved rankings are.
pub fn no_mail_has_a_ranking(
  db: State,
  others: SavedRankings,
  reshuffle_id: Text,
  person_id: Text,
  news: News,
) -> ProofOnly<Bool> fails nothing {
  claim result

  notice = Notice { reshuffle_id, person_id, news }
  privacy.reply_alike(db, privacy.with_rankings(db, others), it => write(it, notice))
}

fn opened(reshuffle: Reshuffle) -> Letter? {
  if reshuffle.phase != :open { return none }
  Letter {
    subject: "Ranking is open",
    text: "Rank the desks that you'd rather have in “{reshuffle.schedule.title}”. You'll get one of them or keep your own, and nobody else sees your list. The closing time is at the top of the page.",
  }
}

fn closed(reshuffle: Reshuffle, plan: Plan, person_id: Str) -> Letter? {
  subject: Text = "Ranking has closed"
  arrival = plan.moves.last_where(move => move.person == person_id)
    else return Letter { subject, text: "You keep your desk." }
  if reshuffle.phase != :moving { return none }
  Letter {
    subject,
    text: "Your new desk is {plan.desk_names[arrival.to]}. People move one at a time, so please wait for your turn.",
  }
}

fn turn(reshuffle: Reshuffle, plan: Plan, number: Int) -> Letter? {
  if reshuffle.phase != :moving or reshuffle.moves_made != number - 1 { return none }
  move = plan.moves[number - 1]
  (from, to) = (plan.desk_names[move.from], plan.desk_names[move.to])
  Letter {
    subject: "It's your turn to move",
    text: "Move from {from} to {to}, which is empty now. Then tick that off, so that the next person can go.",
  }
}

fn not_yet(reshuffle: Reshuffle, number: Int) -> Letter? {
  if reshuffle.phase != :moving or reshuffle.moves_made >= number - 1 { return none }
  Letter {
    subject: "Please don't move yet",
    text: "The move before yours was undone, so it isn't your turn after all. We'll write again when it is.",
  }
}

fn called_off(reshuffle: Reshuffle) -> Letter {
  Letter {
    subject: "Your move is called off",
    text: "“{reshuffle.schedule.title}” was wrapped up before your loop began, so you keep your desk. Please don't move, or go back if you already have.",
  }
}
