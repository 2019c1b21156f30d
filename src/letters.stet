// The words of a reshuffle's mail. Each letter is written as it's sent, which may be weeks late,
// and there's none if it's no longer true by then. privacy.stet proves that none depends on a
// ranking.
import ./notices { Notice }
import ./state { Plan, Reshuffle, State }

pub data Letter { subject: Text, text: Text }

pub fn write(db: State, notice: Notice, now: Moment) -> Letter? {
  (id, person_id) = (notice.reshuffle_id, notice.person_id)
  reshuffle = try db.reshuffles.get(id)
  is_open = reshuffle.phase is :open and now < reshuffle.schedule.closes_at
  own_desk_id = db.desk_of(person_id)
  match notice.news {
    :closed | :left_out if db.latest()?.0 != id => none
    :left_out => left_out(reshuffle)
    :standing | :retired_turn(_) | :retired_not_yet(_) => match later_list_with(db, id, person_id) {
      none => standing(reshuffle, try db.plans.get(id), person_id, own_desk_id)
      some((later, plan)) => standing(later, plan, person_id, own_desk_id) else no_move_left(later)
    }

    // The rest are only for someone who has a desk.
    _ if own_desk_id is none => none
    :closed => closed(reshuffle, try db.plans.get(id), person_id, try own_desk_id)
    :opened | :earlier(_) | :seated if not is_open => none
    :opened => opened(reshuffle, db.offers.read(id, it => it.size) else 0)
    :earlier(than) => earlier(reshuffle, than)
    :seated => seated(reshuffle, db.desk_name(try own_desk_id))
    :cancellation(_) | :retired_canceled if later_list_with(db, id, person_id) is not none => none
    :cancellation(desk_id) => canceled(reshuffle, own_desk_id == desk_id)
    :retired_canceled => canceled(reshuffle, false)
  }
}

// The latest reshuffle after this one that moves someone. It overtakes what this one did with them.
fn later_list_with(db: State, reshuffle_id: Str, person_id: Str) -> (Reshuffle, Plan)? {
  (id, plan) = try db.plans.all()
    .after(reshuffle_id)
    .to_list()
    .last_where(((_, later)) => later.moves.any(move => move.person == person_id))
  (try db.reshuffles.get(id), plan)
}

fn opened(reshuffle: Reshuffle, on_offer: Size) -> Letter {
  offer: Text = if on_offer == 0 {
    ""
  } else {
    " {on_offer.with_noun("empty desk is", "empty desks are")} on offer."
  }

  Letter {
    subject: "Ranking is open",
    text: "Rank the desks that you'd rather have in “{reshuffle.schedule.title}”. You'll get one of them or keep your own, and nobody else sees your list.{offer} The closing time is at the top of the page.",
  }
}

fn earlier(reshuffle: Reshuffle, than: Moment) -> Letter? {
  if reshuffle.schedule.closes_at >= than { return none }
  Letter {
    subject: "Ranking now closes earlier",
    text: "The closing time of “{reshuffle.schedule.title}” is now earlier. The new time is at the top of the page.",
  }
}

fn seated(reshuffle: Reshuffle, desk_name: Str) -> Letter {
  Letter {
    subject: "You've been given a desk, and ranking is open",
    text: "Your desk is now {desk_name}. Ranking is open in “{reshuffle.schedule.title}”. If you made a ranking at another desk, you may need to confirm it before it counts. The closing time is at the top of the page.",
  }
}

fn canceled(reshuffle: Reshuffle, has_same_desk: Bool) -> Letter {
  outcome = if has_same_desk { ", so you keep your desk" } else { "" }
  Letter {
    subject: "A reshuffle was canceled",
    text: "“{reshuffle.schedule.title}” was canceled{outcome}. Rankings made in it won't count.",
  }
}

fn closed(reshuffle: Reshuffle, plan: Plan, person_id: Str, own_desk_id: Str) -> Letter? {
  subject: Text = "Ranking has closed"
  arrival = plan.moves.last_where(move => move.person == person_id) else {
    if plan.seats.get(own_desk_id) != person_id { return none }
    return Letter { subject, text: "You keep your desk." }
  }

  if reshuffle.phase != :moving { return none }

  // This may arrive after the mail about their turn, so it mustn't tell them to wait.
  Letter {
    subject,
    text: "Your new desk is {plan.desk_names[arrival.to]}. People move one at a time, and a separate email says when to go.",
  }
}

fn left_out(reshuffle: Reshuffle) -> Letter {
  Letter {
    subject: "Ranking has closed, and you were left out",
    text: "You were left out of “{reshuffle.schedule.title}”, because you had no desk when ranking closed.",
  }
}

// Gives none once they've made all of their moves.
fn standing(reshuffle: Reshuffle, plan: Plan, person_id: Str, own_desk_id: Text?) -> Letter? {
  moves_left = plan.moves[reshuffle.moves_made..]
  moves_ahead = try moves_left.find_where(move => move.person == person_id)
  if reshuffle.phase != :moving {
    // The loops come first, and each ends with a move from the spare.
    is_in_a_loop = moves_left[moves_ahead..].any(move => move.from == reshuffle.spare_id)
    when = if is_in_a_loop { "before your loop began" } else { "before your move was ticked off" }
    outcome = if own_desk_id == moves_left[moves_ahead].from {
      "you keep your desk. Please don't move, or go back if you already have"
    } else {
      "your move is called off"
    }

    return Letter {
      subject: "Your move is called off",
      text: "“{reshuffle.schedule.title}” was wrapped up {when}, so {outcome}.",
    }
  }

  if moves_ahead > 0 {
    return Letter {
      subject: "Please don't move yet",
      text: "It isn't your turn now, whatever we wrote before. We'll write again when it is.",
    }
  }

  (from, to) = (plan.desk_names[moves_left[0].from], plan.desk_names[moves_left[0].to])
  Letter {
    subject: "It's your turn to move",
    text: "Move from {from} to {to}, which is empty now. Then tick that off, so that the next person can go.",
  }
}

// Without this, their last word could be an earlier list's "It's your turn".
fn no_move_left(reshuffle: Reshuffle) -> Letter {
  Letter {
    subject: "You have no move left to make",
    text: "You have no move left to make in “{reshuffle.schedule.title}”, whatever we wrote before.",
  }
}
