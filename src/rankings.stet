// Each person's own ranking. No export here takes a person's id, so none can reach anyone else's.
import calls
import server/backend { Tx, User }
import server/private_rows { Private }
import ../share/ranking { Change }
import ./access
import ./desks
import ./reshuffles
import ./state { Ranking, State }

// `choices` are the desks that its author would rather have than `own_desk_id`, best first.
pub data MyRanking { own_desk_id: Text, choices: List<Text> }

// Gives the user's ranking in the reshuffle that's open.
export query mine(user: User, db: State) -> MyRanking? {
  access.check_may_see_office(db, user)
  (id, reshuffle) = try db.under_way()
  if reshuffle.phase != :open { return none }
  saved = try access.own_ranking(db, user, id)
  choices = above(saved.choices, try db.desk_of(user.id))
  if choices.is_empty() { none } else { MyRanking { own_desk_id: saved.own_desk_id, choices } }
}

// `own_desk_id` is the desk that the screen showed as the user's, and so the one that they're
// comparing the others with.
export mutation change(
  user: User,
  edit db: State,
  edit tx: Tx,
  reshuffle_id: Text,
  own_desk_id: Text,
  step: Change,
) {
  // A desk only gets into a ranking by being added from the desk that the ranking is about.
  claim if succeeds and tx.user_id == user.id and saved_by(db, user, reshuffle_id) is some(now) {
    every desk_id in now.choices {
      if step == :add(desk_id) {
        db.seats.row(now.own_desk_id) == user.id
      } else {
        saved_by(old db, user, reshuffle_id) is some(was)
          and was.own_desk_id == now.own_desk_id
          and was.choices.has(desk_id)
      }
    }
  }

  // One that's removed is gone, so its author can't be sent there. One that's added is there.
  claim if succeeds and tx.user_id == user.id {
    choices = saved_by(db, user, reshuffle_id)?.choices else []
    (if step is :remove(desk_id) { not choices.has(desk_id) })
      and if step is :add(desk_id) { choices.has(desk_id) }
  }

  var mine = to_edit(db, user, tx.now, reshuffle_id, own_desk_id)
  if step is :add(desk_id) {
    // Otherwise it would mix desks that are better than the old one with some that may not be.
    if mine.own_desk_id != own_desk_id {
      fail calls.invalid("First confirm or remove the desks that you ranked from your old one.")
    }

    check_can_be_had(db, desk_id, own_desk_id)
  }

  ranking.apply(edit mine.choices, step)
  save(edit db, tx, reshuffle_id, mine)
}

// Takes a ranking off hold, for someone who has been reseated since they made it.
export mutation confirm(
  user: User,
  edit db: State,
  edit tx: Tx,
  reshuffle_id: Text,
  own_desk_id: Text,
) {
  // It's now about the desk that they have, and has nothing that they had put below that one.
  claim if succeeds and tx.user_id == user.id and saved_by(db, user, reshuffle_id) is some(now) {
    db.seats.row(now.own_desk_id) == user.id
      and not now.choices.has(now.own_desk_id)
      and saved_by(old db, user, reshuffle_id) is some(was)
      and now.choices.size <= was.choices.size
      and now.choices == was.choices[..now.choices.size]
  }

  mine = to_edit(db, user, tx.now, reshuffle_id, own_desk_id)
  save(edit db, tx, reshuffle_id, Ranking { ..mine, own_desk_id })
}

fn to_edit(db: State, user: User, now: Moment, reshuffle_id: Str, own_desk_id: Str) -> Ranking {
  access.check_may_rank(db, user)
  _ = reshuffles.still_open(db, reshuffle_id, now)
  if db.desk_of(user.id) != own_desk_id {
    fail calls.invalid("You've just been given another desk. Please look at your ranking again.")
  }

  fresh = Ranking { own_desk_id, choices: [] }
  saved = access.own_ranking(db, user, reshuffle_id) else return fresh
  choices = above(saved.choices, own_desk_id)
  if choices.is_empty() { fresh } else { Ranking { ..saved, choices } }
}

// Someone who is reseated at a desk that they ranked has said that the ones below it are worse.
pub fn above(choices: [Text], desk_id: Str) -> List<Text> {
  choices[..choices.find(desk_id) else choices.size].list()
}

fn check_can_be_had(db: State, desk_id: Str, own_desk_id: Str) {
  name = desks.saved(db, desk_id).details.name
  if desk_id == own_desk_id { fail calls.invalid("{name} is already yours.") }
  if not db.seats.has(desk_id) and not db.current_offer().has(desk_id) {
    fail calls.invalid("{name} is empty, and isn't on offer.")
  }
}

fn save(edit db: State, tx: Tx, reshuffle_id: Str, mine: Ranking) {
  key: (Text, Text) = (reshuffle_id, tx.user_id)
  if mine.choices.is_empty() {
    db.rankings.remove(key)
  } else {
    db.rankings.put(key, Private(tx.user_id, mine))
  }
}

spec fn saved_by(db: State, user: User, reshuffle_id: Text) -> Ranking? {
  access.own_ranking(db, user, reshuffle_id)
}
