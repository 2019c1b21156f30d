// The words of a reshuffle's mail. Each letter is written as it's sent, which may be weeks late,
// and there's none if it's no longer true by then. privacy.stet proves that none depends on a
// ranking.
import ./notices { Notice }
import ./state { Plan, Reshuffle, State }

pub data Letter { subject: Text, text: Text }

pub fn write(db: State, notice: Notice, now: Moment) -> Letter? {
  facts = Facts {
    db,
    now,
    reshuffle_id: notice.reshuffle_id,
    reshuffle: try db.reshuffles.get(notice.reshuffle_id),
    person_id: notice.person_id,
    own_desk_id: db.desk_of(notice.person_id),
  }

  match notice.news {
    :opened => facts.opened()
    :earlier(than) => facts.earlier(than)
    :seated => facts.seated()
    :cancellation(desk_id) => facts.canceled(desk_then: desk_id)
    :closed => facts.closed()
    :left_out => facts.left_out()
    :standing => facts.standing()
    :retired_turn(_) | :retired_not_yet(_) => facts.standing()
    :retired_canceled => facts.canceled(desk_then: none)
  }
}

// How things are for a notice's reader, as it's sent.
data Facts {
  db: read State,
  now: Moment,
  reshuffle_id: Str,
  reshuffle: Reshuffle,
  person_id: Str,
  own_desk_id: Text?,
}

// This looks at the time as well as the phase, since the closing may run late.
fn Facts.can_rank(self) -> Bool {
  @own_desk_id is not none and @reshuffle.phase is :open and @now < @reshuffle.schedule.closes_at
}

fn Facts.has_later_reshuffle(self) -> Bool { @db.latest()?.0 != @reshuffle_id }

// The latest reshuffle after this one that moves them. It overtakes what this one did with them.
fn Facts.later_list(self) -> (Reshuffle, Plan)? {
  (id, plan) = try @db.plans.all()
    .after(@reshuffle_id)
    .to_list()
    .last_where(((_, later)) => later.moves.any(move => move.person == @person_id))
  (try @db.reshuffles.get(id), plan)
}

// ## The letters
// Each makes its own check of whether it's still true, and gives none if it isn't.

fn Facts.opened(self) -> Letter? {
  if not @can_rank() { return none }
  on_offer = @db.offers.read(@reshuffle_id, it => it.size) else 0
  offer: Text = if on_offer == 0 {
    ""
  } else {
    " {on_offer.with_noun("empty desk is", "empty desks are")} on offer."
  }

  Letter {
    subject: "Ranking is open",
    text: "Rank the desks that you'd rather have in “{@reshuffle.schedule.title}”. You'll get one of them or keep your own, and nobody else sees your list.{offer} The closing time is at the top of the page.",
  }
}

fn Facts.earlier(self, than: Moment) -> Letter? {
  if not @can_rank() or @reshuffle.schedule.closes_at >= than { return none }
  Letter {
    subject: "Ranking now closes earlier",
    text: "The closing time of “{@reshuffle.schedule.title}” is now earlier. The new time is at the top of the page.",
  }
}

fn Facts.seated(self) -> Letter? {
  if not @can_rank() { return none }
  desk_name = @db.desk_name(try @own_desk_id)
  Letter {
    subject: "You've been given a desk, and ranking is open",
    text: "Your desk is now {desk_name}. Ranking is open in “{@reshuffle.schedule.title}”. If you made a ranking at another desk, you may need to confirm it before it counts. The closing time is at the top of the page.",
  }
}

// `desk_then` is none if the notice didn't record the desk that they had at the cancellation.
fn Facts.canceled(self, desk_then: Text?) -> Letter? {
  if @own_desk_id is none or @later_list() is not none { return none }
  outcome = if @own_desk_id == desk_then { ", so you keep your desk" } else { "" }
  Letter {
    subject: "A reshuffle was canceled",
    text: "“{@reshuffle.schedule.title}” was canceled{outcome}. Rankings made in it won't count.",
  }
}

fn Facts.closed(self) -> Letter? {
  if @has_later_reshuffle() { return none }
  own_desk_id = try @own_desk_id
  plan = try @db.plans.get(@reshuffle_id)
  subject: Text = "Ranking has closed"
  arrival = plan.moves.last_where(move => move.person == @person_id) else {
    if plan.seats.get(own_desk_id) != @person_id { return none }
    return Letter { subject, text: "You keep your desk." }
  }

  if @reshuffle.phase != :moving { return none }

  // This may arrive after the mail about their turn, so it mustn't tell them to wait.
  Letter {
    subject,
    text: "Your new desk is {plan.desk_names[arrival.to]}. People move one at a time, and a separate email says when to go.",
  }
}

fn Facts.left_out(self) -> Letter? {
  if @has_later_reshuffle() { return none }
  Letter {
    subject: "Ranking has closed, and you were left out",
    text: "You were left out of “{@reshuffle.schedule.title}”, because you had no desk when ranking closed.",
  }
}

fn Facts.standing(self) -> Letter? {
  match @later_list() {
    none => next_move(@reshuffle, try @db.plans.get(@reshuffle_id), @person_id, @own_desk_id)
    some((later, plan)) => next_move(later, plan, @person_id, @own_desk_id) else no_move_left(later)
  }
}

// Gives none once they've made all of their moves.
fn next_move(reshuffle: Reshuffle, plan: Plan, person_id: Str, own_desk_id: Text?) -> Letter? {
  moves_left = plan.moves[reshuffle.moves_made..]
  moves_ahead = try moves_left.find_where(move => move.person == person_id)
  if reshuffle.phase != :moving {
    // The loops come first, and each ends with a move from the spare.
    is_in_a_loop = moves_left[moves_ahead..].any(move => move.from == reshuffle.spare_id)
    when = if is_in_a_loop { "before your loop began" } else { "before your move was ticked off" }
    outcome = if own_desk_id == moves_left[moves_ahead].from {
      "you keep your desk. Please don't move, or go back if you already have"
    } else {
      "your move is called off"
    }

    return Letter {
      subject: "Your move is called off",
      text: "“{reshuffle.schedule.title}” was wrapped up {when}, so {outcome}.",
    }
  }

  if moves_ahead > 0 {
    return Letter {
      subject: "Please don't move yet",
      text: "It isn't your turn now, whatever we wrote before. We'll write again when it is.",
    }
  }

  (from, to) = (plan.desk_names[moves_left[0].from], plan.desk_names[moves_left[0].to])
  Letter {
    subject: "It's your turn to move",
    text: "Move from {from} to {to}, which is empty now. Then tick that off, so that the next person can go.",
  }
}

// Without this, their last word could be an earlier list's "It's your turn".
fn no_move_left(reshuffle: Reshuffle) -> Letter {
  Letter {
    subject: "You have no move left to make",
    text: "You have no move left to make in “{reshuffle.schedule.title}”, whatever we wrote before.",
  }
}
