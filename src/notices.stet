// Queues the mail that keeps a reshuffle going. A notice only says who is to be told of what.
// delivery.stet takes each from its queue, and letters.stet words it from what's true by then.
import json { Json }
import system
import server/jobs
import server/saved_state { Tx }
import ./state { State }

// `standing` tells a mover how things stand with their next move, whatever they were told before.
// That's on the latest list that has them, which may be later than the notice's.
//
// Only earlier releases queued `turn` and `not_yet`, which are read as `standing`, and `canceled`,
// which doesn't have the desk that they were at.
pub type News =
  | opened
  | closed
  | standing
  | turn(number: Int)
  | not_yet(number: Int)
  | earlier(than: Moment)
  | seated
  | canceled
  | left_out
  | canceled_at(desk_id: Text)

pub data Notice { reshuffle_id: Text, person_id: Text, news: News }
pub Notice is Json { is_saved = true }

pub data Notices {}

pub Notices is jobs.Queue {
  name = "notices"
  Value = Notice
}

// Each mover has at most one of these waiting, and it isn't sent until their last one has gone. So
// the last that they get is the latest.
pub data Standings {}

pub Standings is jobs.Queue {
  name = "standings"
  Value = Notice
}

// What has changed while ranking was open. A job's owner is a person and a topic, so that a change
// that's repeated can replace the mail that's waiting.
pub data Changes {}

pub Changes is jobs.Queue {
  name = "changes"
  Value = Notice
}

pub fn tell_everyone(db: State, edit tx: Tx, reshuffle_id: Str, news: News) {
  for person_id in db.seats.all().values() {
    Notices {}.add(edit tx, reshuffle_id, Notice { reshuffle_id, person_id, news })
  }
}

// Call it at the closing. It goes by the desks alone, since who gets it mustn't show who ranked.
pub fn tell_left_out(db: State, edit tx: Tx, reshuffle_id: Str) {
  for person_id in Set.of(db.freed_desks.all().under(reshuffle_id).values()) {
    if db.desk_of(person_id) is not none { continue }
    Notices {}.add(edit tx, reshuffle_id, Notice { reshuffle_id, person_id, news: :left_out })
  }
}

// Tells those who have the next `count` moves where they stand. Call it once the change is made,
// for each move that has become the next one, been put back behind another, or been called off.
pub fn tell_movers(db: State, edit tx: Tx, reshuffle_id: Str, count: Size = system.no_limit) {
  (some(reshuffle), some(plan)) = (db.reshuffles.get(reshuffle_id), db.plans.get(reshuffle_id))
    else panic("its callers have closed the reshuffle, or found a move in it")
  next_moves = plan.moves[reshuffle.moves_made..].first_items(count)
  for person_id in Set.of(next_moves.map(move => move.person)) {
    // One that's waiting from an earlier list keeps its id, since it has to be answered for even if
    // they make all of these moves. As in `tell_earlier`, one that can't be read is just replaced.
    waiting = Standings {}.first_for(tx, person_id) catch _ { none }
    notice = Notice {
      reshuffle_id: waiting?.value.reshuffle_id else reshuffle_id,
      person_id,
      news: :standing,
    }

    Standings {}.remove_for(edit tx, person_id)
    Standings {}.add(edit tx, person_id, notice)
  }
}

pub fn tell_seated(edit tx: Tx, reshuffle_id: Str, person_id: Str) {
  replace_waiting(edit tx, "{person_id} seated", Notice { reshuffle_id, person_id, news: :seated })
}

// `was` is the closing time before it was brought forward.
pub fn tell_earlier(db: State, edit tx: Tx, reshuffle_id: Str, was: Moment) {
  for person_id in db.seats.all().values() {
    owner: Text = "{person_id} earlier {reshuffle_id}"

    // Someone whose last mail is still waiting goes by the time before that. Reading it only fails
    // if a later release queued it, and then it's just replaced.
    waiting = Changes {}.first_for(tx, owner) catch _ { none }
    than = if waiting?.value.news is some(:earlier(first)) { max(first, was) } else { was }
    replace_waiting(edit tx, owner, Notice { reshuffle_id, person_id, news: :earlier(than) })
  }
}

// A cancellation only replaces the mail about another if they have the same title.
pub fn tell_canceled(db: State, edit tx: Tx, reshuffle_id: Str, title: Str) {
  for (desk_id, person_id) in db.seats.all().to_list() {
    notice = Notice { reshuffle_id, person_id, news: :canceled_at(desk_id) }
    replace_waiting(edit tx, "{person_id} canceled {title}", notice)
  }
}

fn replace_waiting(edit tx: Tx, owner: Str, notice: Notice) {
  Changes {}.remove_for(edit tx, owner)
  Changes {}.add(edit tx, owner, notice)
}
