// Queues the mail that keeps a reshuffle going. A notice only says who is to be told of what.
// delivery.stet takes each from its queue, and letters.stet words it from what's true by then.
import json { Json }
import system
import server/jobs
import server/saved_state { Tx }
import ./state { State }

pub type News =
  | opened
  | earlier(than: Moment)
  | seated
  | cancellation(desk_id: Text)  // The desk that they were at.
  | closed
  | left_out

  // How things stand with a mover's next move, whatever they were told before. That's on the latest
  // list that has them, which may be later than the notice's.
  | standing

  // Never queue these. Earlier releases did, and theirs may still be waiting.
  | retired_turn(number: Int)
  | retired_not_yet(number: Int)
  | retired_canceled

// A case is saved under the name that it first had.
pub News is Json {
  cancellation as "canceled_at"
  retired_turn as "turn"
  retired_not_yet as "not_yet"
  retired_canceled as "canceled"
}

pub data Notice { reshuffle_id: Text, person_id: Text, news: News }
pub Notice is Json { is_saved = true }

// ## The queues
// They differ in what owns a job, which decides what a new notice can replace. The names and the
// owners are saved, so a change to either would strand the mail that's waiting.

// The opening and the closing. Each happens once, so none is replaced, and the reshuffle owns them.
pub data Announcements {}

pub Announcements is jobs.Queue {
  name = "notices"
  Value = Notice
}

// What a manager has changed while ranking was open. A job's owner is a person and a topic, so a
// change that's repeated replaces the mail that's waiting.
pub data Changes {}

pub Changes is jobs.Queue {
  name = "changes"
  Value = Notice
}

// Where each mover stands. A job's owner is the mover, so each has at most one waiting.
pub data Standings {}

pub Standings is jobs.Queue {
  name = "standings"
  Value = Notice
}

// Reading a notice only fails if a later release queued it, and then it's just replaced.
fn waiting_in<Q: jobs.Queue of Notice>(queue: Q, tx: Tx, owner: Str) -> Notice? {
  job = queue.first_for(tx, owner) catch _ { none }
  job?.value
}

fn replace_waiting<Q: jobs.Queue of Notice>(queue: Q, edit tx: Tx, owner: Str, notice: Notice) {
  queue.remove_for(edit tx, owner)
  queue.add(edit tx, owner, notice)
}

// ## Announcements

pub fn tell_opened(db: State, edit tx: Tx, reshuffle_id: Str) {
  announce(edit tx, reshuffle_id, db.seats.all().values(), :opened)
}

// Who is left out goes by the desks alone, since who gets a mail mustn't show who ranked.
pub fn tell_closed(db: State, edit tx: Tx, reshuffle_id: Str) {
  announce(edit tx, reshuffle_id, db.seats.all().values(), :closed)
  freed = Set.of(db.freed_desks.all().under(reshuffle_id).values()).into_list()
  announce(edit tx, reshuffle_id, freed.filter(id => db.desk_of(id) is none), :left_out)
}

fn announce(edit tx: Tx, reshuffle_id: Str, person_ids: [Text], news: News) {
  for person_id in person_ids {
    Announcements {}.add(edit tx, reshuffle_id, Notice { reshuffle_id, person_id, news })
  }
}

// ## Changes

pub fn tell_seated(edit tx: Tx, reshuffle_id: Str, person_id: Str) {
  notice = Notice { reshuffle_id, person_id, news: :seated }
  replace_waiting(Changes {}, edit tx, "{person_id} seated", notice)
}

// `was` is the closing time before it was brought forward.
pub fn tell_earlier(db: State, edit tx: Tx, reshuffle_id: Str, was: Moment) {
  for person_id in db.seats.all().values() {
    owner: Text = "{person_id} earlier {reshuffle_id}"

    // Someone whose last mail is still waiting goes by the time before that.
    waiting = waiting_in(Changes {}, tx, owner)
    than = if waiting?.news is some(:earlier(first)) { max(first, was) } else { was }
    notice = Notice { reshuffle_id, person_id, news: :earlier(than) }
    replace_waiting(Changes {}, edit tx, owner, notice)
  }
}

// A cancellation only replaces the mail about another if they have the same title.
pub fn tell_canceled(db: State, edit tx: Tx, reshuffle_id: Str, title: Str) {
  for (desk_id, person_id) in db.seats.all().to_list() {
    notice = Notice { reshuffle_id, person_id, news: :cancellation(desk_id) }
    replace_waiting(Changes {}, edit tx, "{person_id} canceled {title}", notice)
  }
}

// ## Standings

// What can change whose turn it is, and how many of the moves that are left it concerns.
pub table TurnChange | moves_affected: Size {
  closing            | 1  // The first move is due.
  tick               | 1  // The next one is.
  undo               | 2  // The undone move is due again, and the one after it no longer is.
  wrap_up            | system.no_limit  // All that are left are called off.
}

// Call it once the change is made.
pub fn tell_movers(db: State, edit tx: Tx, reshuffle_id: Str, after: TurnChange) {
  (some(reshuffle), some(plan)) = (db.reshuffles.get(reshuffle_id), db.plans.get(reshuffle_id))
    else panic("its callers have closed the reshuffle, or found a move in it")
  affected = plan.moves[reshuffle.moves_made..].first_items(after.moves_affected)
  for person_id in Set.of(affected.map(move => move.person)) {
    // One that's waiting from an earlier list keeps its id, since it has to be answered for even if
    // they make all of these moves.
    earliest_id = waiting_in(Standings {}, tx, person_id)?.reshuffle_id else reshuffle_id
    notice = Notice { reshuffle_id: earliest_id, person_id, news: :standing }
    replace_waiting(Standings {}, edit tx, person_id, notice)
  }
}
