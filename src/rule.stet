// The checks behind `State.rules`, in its order. Each compares the data before a change with the
// data after it. They don't call the mutations' helpers, so that one slip is unlikely to get past
// both.
import server/private_rows
import server/saved_state { Tx }
import ../share/schedule { Phase }
import ./moves { Move }
import ./state { Plan, Reshuffle, State }

// ## Names

pub fn only_own_name_changes(before: State, after: State, user_id: Str) -> Bool {
  after.names.all_changes(before.names, (id, _, _) => id == user_id)
}

pub fn names_go_with_accounts(before: State, after: State, tx: Tx) -> Bool {
  after.names.all_changes(
    before.names,
    (id, _, now) => now is not none or tx.members.get(id) is none,
  )
}

// ## Desks

pub fn desks_are_unchanged(before: State, after: State) -> Bool {
  after.desks.all_changes(before.desks, (_, _, _) => false)
}

pub fn desks_stay_as_ranked(before: State, after: State) -> Bool {
  before.under_way() is none or after.desks.all_old_rows(before.desks, _ => false)
}

// ## Seating

// `seats_follow_the_moves` says what such a change does to the seating.
pub fn is_a_move_or_an_undo(before: State, after: State) -> Bool {
  (id, was) = before.under_way() else return false
  was.phase is :moving and after.reshuffles.get(id)?.moves_made != was.moves_made
}

pub fn seats_are_unchanged(before: State, after: State) -> Bool {
  after.seats.all_changes(before.seats, (_, _, _) => false)
}

pub fn only_empty_desks_are_given(before: State, after: State) -> Bool {
  after.seats.all_changes(before.seats, (_, was, now) => was is none or now is none or was == now)
}

pub fn desks_stay_kept(before: State, after: State) -> Bool {
  id = before.open_id() else return true
  after.seats.all_changes(before.seats, (desk_id, _, _) => stays_kept(before, after, id, desk_id))
    and after.freed_desks.all_changes(
      before.freed_desks,
      (key, _, _) => stays_kept(before, after, id, key.1),
    )
}

// Only withdrawing an invitation removes an account, and so a name.
fn stays_kept(before: State, after: State, reshuffle_id: Str, desk_id: Str) -> Bool {
  person_id = latest_owner(before, reshuffle_id, desk_id) else return true
  latest_owner(after, reshuffle_id, desk_id) == person_id or not after.names.has(person_id)
}

fn latest_owner(db: State, reshuffle_id: Str, desk_id: Str) -> Text? {
  db.seats.get(desk_id) else db.freed_desks.get((reshuffle_id, desk_id))
}

// The move list is made for, and checked against, the seating before the change.
pub fn closings_leave_the_seats(before: State, after: State) -> Bool {
  seats_are_unchanged(before, after)
    or after.reshuffles.all_changes(
      before.reshuffles,
      (id, _, _) => not is_closing(before, after, id),
    )
}

pub fn seats_follow_the_moves(before: State, after: State) -> Bool {
  (id, was) = before.under_way() else return true
  if was.phase != :moving { return true }
  changed = after.reshuffles.get(id) else return false
  if changed.phase != :moving and after.seats.has(was.spare_id) { return false }
  if changed.moves_made == was.moves_made {
    return seats_are_unchanged(before, after)
      or (changed.phase is :moving and only_newcomers_change(before, after, id, was.spare_id))
  }

  move = recorded_move(before, id, was.moves_made, changed.moves_made) else return false
  before.seats.get(move.from) == move.person
    and after.seats.get(move.to) == move.person
    and not after.seats.has(move.from)
    and after.seats.all_changes(
      before.seats,
      (desk_id, _, _) => desk_id == move.from or desk_id == move.to,
    )
}

// Whoever gets or loses a desk had none at the closing, and isn't put in the way of a move, an undo
// or the wrap-up.
fn only_newcomers_change(before: State, after: State, reshuffle_id: Str, spare_id: Str) -> Bool {
  plan = before.plans.get(reshuffle_id) else return false
  after.seats.all_changes(before.seats, (desk_id, was, now) => {
    is_needed = desk_id == spare_id or plan.moves.any(it => it.from == desk_id or it.to == desk_id)
    plan.seats.all((_, person_id) => was != person_id and now != person_id)
      and (now is none or not is_needed)
  })
}

// ## Running a reshuffle

// A reshuffle may close once it's due, and someone may tick off or undo their own move.
pub fn needs_no_manager(before: State, after: State, user_id: Str, now: Moment) -> Bool {
  after.reshuffles.all_changes(before.reshuffles, (id, old_row, new_row) => {
    (some(was), some(changed)) = (old_row, new_row) else return false
    if was.phase is :open { return was.schedule.closes_at <= now and after.plans.has(id) }
    changed == Reshuffle { ..was, moves_made: changed.moves_made }
      and recorded_move(before, id, was.moves_made, changed.moves_made)?.person == user_id
  })
}

pub fn reshuffles_only_go_forward(before: State, after: State) -> Bool {
  after.reshuffles.all_changes(
    before.reshuffles,
    (_, was, now) => may_follow(was?.phase, now?.phase),
  )
}

table may_follow(was: Phase?, now: Phase?) -> Bool {
  none          | some(:open)                      => true
  some(:open)   | some(_)                          => true
  some(:moving) | some(:moving) or some(:finished) => true
  _             | _                                => false
}

// The closing may run late, and a later time meanwhile would let rankings change again.
pub fn schedule_changes_in_time(before: State, after: State, now: Moment) -> Bool {
  after.reshuffles.all_changes(before.reshuffles, (_, old_row, new_row) => {
    was = old_row else return true
    new_row?.schedule == was.schedule or (was.phase is :open and now < was.schedule.closes_at)
  })
}

// ## The spare and the offer

pub fn spare_stays_the_same(before: State, after: State) -> Bool {
  after.reshuffles.all_changes(
    before.reshuffles,
    (_, was, now) => was is none or now?.spare_id == was?.spare_id,
  )
}

pub fn spare_is_empty_while_open(after: State) -> Bool {
  (_, reshuffle) = after.under_way() else return true
  reshuffle.phase != :open or not after.seats.has(reshuffle.spare_id)
}

pub fn offers_come_from_openings(before: State, after: State) -> Bool {
  after.offers.all_changes(
    before.offers,
    (id, _, _) => not before.reshuffles.has(id) and after.reshuffles.has(id),
  )
}

pub fn offer_is_empty_while_open(before: State, after: State) -> Bool {
  (id, reshuffle) = after.under_way() else return true
  if reshuffle.phase != :open { return true }
  if before.reshuffles.has(id) and seats_are_unchanged(before, after) { return true }
  offered = after.offers.get(id) else return true
  offered.all(it => after.desks.has(it) and it != reshuffle.spare_id and not after.seats.has(it))
}

// ## Rankings

pub fn only_own_rankings_change(before: State, after: State, user_id: Str) -> Bool {
  after.rankings.all_changes(
    before.rankings,
    (key, _, now) => key.1 == user_id and (now is none or now?.owner == user_id),
  )
}

pub fn rankings_change_in_time(before: State, after: State, now: Moment) -> Bool {
  after.rankings.all_changes(before.rankings, (key, _, _) => {
    before.reshuffles.get(key.0) is some(reshuffle)
      and reshuffle.phase is :open
      and now < reshuffle.schedule.closes_at
  })
}

// ## Move lists

pub fn plans_never_change(before: State, after: State) -> Bool {
  after.plans.all_old_rows(before.plans, _ => false)
}

pub fn closings_start_a_move_list(before: State, after: State) -> Bool {
  after.reshuffles.all_changes(before.reshuffles, (id, _, new_row) => {
    if not is_closing(before, after, id) { return true }
    (some(closed), some(plan)) = (new_row, after.plans.get(id)) else return false
    closed.moves_made == 0 and (closed.phase is :finished) == plan.moves.is_empty()
  })
}

pub fn plans_come_from_closings(before: State, after: State) -> Bool {
  after.plans.all_changes(before.plans, (id, _, _) => is_closing(before, after, id))
}

pub fn new_plans_are_sound(before: State, after: State) -> Bool {
  after.plans.all_changes(
    before.plans,
    (id, _, now) => now is some(plan) and is_sound(before, id, plan),
  )
}

// Plays the moves through. Each has to go to the spare, or to a desk that its mover ranked and
// that's occupied or on offer, since a manager may wrap up whenever the spare is empty.
fn is_sound(db: State, reshuffle_id: Str, plan: Plan) -> Bool {
  spare_id = db.reshuffles.get(reshuffle_id)?.spare_id else return false
  var seats = db.seats.all().to_map()
  if plan.seats != seats { return false }
  offered = db.offers.get(reshuffle_id) else Set()
  for move in plan.moves {
    if seats.swap_remove(move.from) != move.person or seats.has(move.to) { return false }
    can_be_had = db.seats.has(move.to) or offered.has(move.to)
    is_a_gain = can_be_had and prefers(db, reshuffle_id, move.person, move.to)
    if move.to != spare_id and not is_a_gain { return false }
    seats[move.to] = move.person
  }

  not seats.has(spare_id)
}

fn prefers(db: State, reshuffle_id: Str, person_id: Str, desk_id: Str) -> Bool {
  stored = db.rankings.get((reshuffle_id, person_id)) else return false
  ranking = stored.read(private_rows.read_as(person_id)) else return false
  db.seats.get(ranking.own_desk_id) == person_id and ranking.choices.has(desk_id)
}

// ## Used under several headings

fn is_closing(before: State, after: State, id: Str) -> Bool {
  before.reshuffles.get(id)?.phase == :open
    and after.reshuffles.get(id)?.phase is some(:moving | :finished)
}

// The one move that takes the count of those made from `was` to `now`. An undo goes backward.
fn recorded_move(db: State, reshuffle_id: Str, was: Size, now: Size) -> Move? {
  plan = try db.plans.get(reshuffle_id)
  move = try plan.moves.get(min(was, now))
  if now == was + 1 { return move }
  if now == was - 1 { Move { person: move.person, from: move.to, to: move.from } } else { none }
}
