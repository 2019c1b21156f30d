// The mail that keeps a reshuffle going. Each is written as it's sent, and dropped if it's no
// longer true by then. None says anything that isn't on everyone's screen, so none has a ranking.
import error
import json { Json }
import smtp
import system
import server/jobs
import server/mail
import server/saved_state { Tx }
import ./account_mail
import ./mail_settings { Mailer }
import ./privacy { SavedRankings }
import ./state { Plan, Reshuffle, State, database }

// `standing` tells a mover how things stand with their next move, whatever they were told before.
// That's on the latest list that has them, which may be later than the notice's.
//
// Only earlier releases queued `turn` and `not_yet`, which are read as `standing`, and `canceled`,
// which doesn't have the desk that they were at.
pub type News =
  | opened
  | closed
  | standing
  | turn(number: Int)
  | not_yet(number: Int)
  | earlier(than: Moment)
  | seated
  | canceled
  | left_out
  | canceled_at(desk_id: Text)

data Notice { reshuffle_id: Text, person_id: Text, news: News }
Notice is Json { is_saved = true }

data Notices {}

Notices is jobs.Queue {
  name = "notices"
  Value = Notice
}

// Each mover has at most one of these waiting, and it isn't sent until their last one has gone. So
// the last that they get is the latest.
data Standings {}

Standings is jobs.Queue {
  name = "standings"
  Value = Notice
}

// What has changed while ranking was open. A job's owner is a person and a topic, so that a change
// that's repeated can replace the mail that's waiting.
data Changes {}

Changes is jobs.Queue {
  name = "changes"
  Value = Notice
}

pub fn tell_everyone(db: State, edit tx: Tx, reshuffle_id: Str, news: News) {
  for person_id in db.seats.all().values() {
    Notices {}.add(edit tx, reshuffle_id, Notice { reshuffle_id, person_id, news })
  }
}

// Call it at the closing. It goes by the desks alone, since who gets it mustn't show who ranked.
pub fn tell_left_out(db: State, edit tx: Tx, reshuffle_id: Str) {
  for person_id in Set.of(db.freed_desks.all().under(reshuffle_id).values()) {
    if db.desk_of(person_id) is not none { continue }
    Notices {}.add(edit tx, reshuffle_id, Notice { reshuffle_id, person_id, news: :left_out })
  }
}

// Tells those who have the next `count` moves where they stand. Call it once the change is made,
// for each move that has become the next one, been put back behind another, or been called off.
pub fn tell_movers(db: State, edit tx: Tx, reshuffle_id: Str, count: Size = system.no_limit) {
  (some(reshuffle), some(plan)) = (db.reshuffles.get(reshuffle_id), db.plans.get(reshuffle_id))
    else panic("its callers have closed the reshuffle, or found a move in it")
  next_moves = plan.moves[reshuffle.moves_made..].first_items(count)
  for person_id in Set.of(next_moves.map(move => move.person)) {
    // One that's waiting from an earlier list keeps its id, since it has to be answered for even if
    // they make all of these moves. As in `tell_earlier`, one that can't be read is just replaced.
    waiting = Standings {}.first_for(tx, person_id) catch _ { none }
    notice = Notice {
      reshuffle_id: waiting?.value.reshuffle_id else reshuffle_id,
      person_id,
      news: :standing,
    }

    Standings {}.remove_for(edit tx, person_id)
    Standings {}.add(edit tx, person_id, notice)
  }
}

pub fn tell_seated(edit tx: Tx, reshuffle_id: Str, person_id: Str) {
  replace_waiting(edit tx, "{person_id} seated", Notice { reshuffle_id, person_id, news: :seated })
}

// `was` is the closing time before it was brought forward.
pub fn tell_earlier(db: State, edit tx: Tx, reshuffle_id: Str, was: Moment) {
  for person_id in db.seats.all().values() {
    owner: Text = "{person_id} earlier {reshuffle_id}"

    // Someone whose last mail is still waiting goes by the time before that. Reading it only fails
    // if a later release queued it, and then it's just replaced.
    waiting = Changes {}.first_for(tx, owner) catch _ { none }
    than = if waiting?.value.news is some(:earlier(first)) { max(first, was) } else { was }
    replace_waiting(edit tx, owner, Notice { reshuffle_id, person_id, news: :earlier(than) })
  }
}

// A cancellation only replaces the mail about another if they have the same title.
pub fn tell_canceled(db: State, edit tx: Tx, reshuffle_id: Str, title: Str) {
  for (desk_id, person_id) in db.seats.all().to_list() {
    notice = Notice { reshuffle_id, person_id, news: :canceled_at(desk_id) }
    replace_waiting(edit tx, "{person_id} canceled {title}", notice)
  }
}

fn replace_waiting(edit tx: Tx, owner: Str, notice: Notice) {
  Changes {}.remove_for(edit tx, owner)
  Changes {}.add(edit tx, owner, notice)
}

// These three run until the server stops. `account_mail` logs what's wrong with the settings.
pub fn send_notices() { send_all(Notices {}) }
pub fn send_standings() { send_all(Standings {}, max_concurrent_per_owner: 1) }
pub fn send_changes() { send_all(Changes {}, max_concurrent_per_owner: 1) }

const keep_trying_for = 24h * 30

fn send_all<Q: jobs.Queue of Notice>(queue: Q, max_concurrent_per_owner: Int? = none) {
  (mailer, site_url) = account_mail.read_settings() catch _ { return }
  options = jobs.Options { give_up: :after(keep_trying_for), max_concurrent_per_owner }
  queue.run_calls(database, :one_peer, job => send(mailer, site_url, job.value), options: options)
}

fn send(mailer: Mailer, site_url: Href, notice: Notice) {
  member = database.members().get(notice.person_id) else return
  if member.disabled { return }
  letter = write(database.state(), notice, Clock.now()) else return
  address =
    smtp.Address.parse_international(member.name) else fail jobs.give_up(error.other("bad address"))
  message = smtp.Mail {
    sender: smtp.Mailbox { name: "Desk Reshuffle", address: mailer.sender },
    to: [smtp.Mailbox { name: "", address }],
    subject: letter.subject,
    text: "{letter.text}\n\n{site_url}\n",
  }

  // A mail that's rejected may be given up at once. One that's put off delays no other.
  sent: mail.SendResult = match mail.send(mailer.relay, message, mail.Options {}) {
    :rejected(receipt) if says_mailbox_is_full(receipt.code, receipt.message) => :retry(receipt)
    other => other
  }

  jobs.require_sent(mail.verdict(sent))
}

// The standard reply is "552 5.2.2", but some relays give only one of those codes, or just words.
fn says_mailbox_is_full(code: Int, reply: Str) -> Bool {
  words = reply.lower_ascii()
  code == 552 or words.starts_with("5.2.2") or words.contains("full") or words.contains("quota")
}

data Letter { subject: Text, text: Text }

fn write(db: State, notice: Notice, now: Moment) -> Letter? {
  (id, person_id) = (notice.reshuffle_id, notice.person_id)
  reshuffle = try db.reshuffles.get(id)
  is_open = reshuffle.phase is :open and now < reshuffle.schedule.closes_at
  own_desk_id = db.desk_of(person_id)
  match notice.news {
    :closed | :left_out if db.latest()?.0 != id => none
    :left_out => left_out(reshuffle)
    :standing | :turn(_) | :not_yet(_) => match later_list_with(db, id, person_id) {
      none => standing(reshuffle, try db.plans.get(id), person_id, own_desk_id)
      some((later, plan)) => standing(later, plan, person_id, own_desk_id) else no_move_left(later)
    }

    // The rest are only for someone who has a desk.
    _ if own_desk_id is none => none
    :closed => closed(reshuffle, try db.plans.get(id), person_id, try own_desk_id)
    :opened | :earlier(_) | :seated if not is_open => none
    :opened => opened(reshuffle, db.offers.read(id, it => it.size) else 0)
    :earlier(than) => earlier(reshuffle, than)
    :seated => seated(reshuffle, db.desk_name(try own_desk_id))
    :canceled | :canceled_at(_) if later_list_with(db, id, person_id) is not none => none
    :canceled_at(desk_id) => canceled(reshuffle, own_desk_id == desk_id)
    :canceled => canceled(reshuffle, false)
  }
}

// The latest reshuffle after this one that moves someone. It overtakes what this one did with them.
fn later_list_with(db: State, reshuffle_id: Str, person_id: Str) -> (Reshuffle, Plan)? {
  (id, plan) = try db.plans.all()
    .after(reshuffle_id)
    .to_list()
    .last_where(((_, later)) => later.moves.any(move => move.person == person_id))
  (try db.reshuffles.get(id), plan)
}

// Nothing calls this. It proves that a letter is the same whatever the saved rankings are.
pub fn no_mail_has_a_ranking(
  db: State,
  others: SavedRankings,
  reshuffle_id: Text,
  person_id: Text,
  news: News,
  now: Moment,
) -> ProofOnly<Bool> fails nothing {
  claim result

  notice = Notice { reshuffle_id, person_id, news }
  privacy.reply_alike(db, privacy.with_rankings(db, others), it => write(it, notice, now))
}

fn opened(reshuffle: Reshuffle, on_offer: Size) -> Letter {
  offer: Text = if on_offer == 0 {
    ""
  } else {
    " {on_offer.with_noun("empty desk is", "empty desks are")} on offer."
  }

  Letter {
    subject: "Ranking is open",
    text: "Rank the desks that you'd rather have in “{reshuffle.schedule.title}”. You'll get one of them or keep your own, and nobody else sees your list.{offer} The closing time is at the top of the page.",
  }
}

fn earlier(reshuffle: Reshuffle, than: Moment) -> Letter? {
  if reshuffle.schedule.closes_at >= than { return none }
  Letter {
    subject: "Ranking now closes earlier",
    text: "The closing time of “{reshuffle.schedule.title}” is now earlier. The new time is at the top of the page.",
  }
}

fn seated(reshuffle: Reshuffle, desk_name: Str) -> Letter {
  Letter {
    subject: "You've been given a desk, and ranking is open",
    text: "Your desk is now {desk_name}. Ranking is open in “{reshuffle.schedule.title}”. If you made a ranking at another desk, you may need to confirm it before it counts. The closing time is at the top of the page.",
  }
}

fn canceled(reshuffle: Reshuffle, has_same_desk: Bool) -> Letter {
  outcome = if has_same_desk { ", so you keep your desk" } else { "" }
  Letter {
    subject: "A reshuffle was canceled",
    text: "“{reshuffle.schedule.title}” was canceled{outcome}. Rankings made in it won't count.",
  }
}

fn closed(reshuffle: Reshuffle, plan: Plan, person_id: Str, own_desk_id: Str) -> Letter? {
  subject: Text = "Ranking has closed"
  arrival = plan.moves.last_where(move => move.person == person_id) else {
    if plan.seats.get(own_desk_id) != person_id { return none }
    return Letter { subject, text: "You keep your desk." }
  }

  if reshuffle.phase != :moving { return none }

  // This may arrive after the mail about their turn, so it mustn't tell them to wait.
  Letter {
    subject,
    text: "Your new desk is {plan.desk_names[arrival.to]}. People move one at a time, and a separate email says when to go.",
  }
}

fn left_out(reshuffle: Reshuffle) -> Letter {
  Letter {
    subject: "Ranking has closed, and you were left out",
    text: "You were left out of “{reshuffle.schedule.title}”, because you had no desk when ranking closed.",
  }
}

// Gives none once they've made all of their moves.
fn standing(reshuffle: Reshuffle, plan: Plan, person_id: Str, own_desk_id: Text?) -> Letter? {
  moves_left = plan.moves[reshuffle.moves_made..]
  moves_ahead = try moves_left.find_where(move => move.person == person_id)
  if reshuffle.phase != :moving {
    // The loops come first, and each ends with a move from the spare.
    is_in_a_loop = moves_left[moves_ahead..].any(move => move.from == reshuffle.spare_id)
    when = if is_in_a_loop { "before your loop began" } else { "before your move was ticked off" }
    outcome = if own_desk_id == moves_left[moves_ahead].from {
      "you keep your desk. Please don't move, or go back if you already have"
    } else {
      "your move is called off"
    }

    return Letter {
      subject: "Your move is called off",
      text: "“{reshuffle.schedule.title}” was wrapped up {when}, so {outcome}.",
    }
  }

  if moves_ahead > 0 {
    return Letter {
      subject: "Please don't move yet",
      text: "It isn't your turn now, whatever we wrote before. We'll write again when it is.",
    }
  }

  (from, to) = (plan.desk_names[moves_left[0].from], plan.desk_names[moves_left[0].to])
  Letter {
    subject: "It's your turn to move",
    text: "Move from {from} to {to}, which is empty now. Then tick that off, so that the next person can go.",
  }
}

// Without this, their last word could be an earlier list's "It's your turn".
fn no_move_left(reshuffle: Reshuffle) -> Letter {
  Letter {
    subject: "You have no move left to make",
    text: "You have no move left to make in “{reshuffle.schedule.title}”, whatever we wrote before.",
  }
}
