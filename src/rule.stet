// The tests behind `State.rules`. Each compares the data before a change with the data after it.
// They share no code with the mutations, so that one slip can't get past both.
import ../share/schedule { Phase }
import ./state { State }

pub fn desks_are_unchanged(before: State, after: State) -> Bool {
  after.desks.all_changes(before.desks, (_, _, _) => false)
}

pub fn desks_stay_as_ranked(before: State, after: State) -> Bool {
  before.under_way() is none or after.desks.all_old_rows(before.desks, _ => false)
}

pub fn seats_are_unchanged(before: State, after: State) -> Bool {
  after.seats.all_changes(before.seats, (_, _, _) => false)
}

pub fn only_empty_desks_are_given(before: State, after: State) -> Bool {
  after.seats.all_changes(before.seats, (_, was, now) => was is none or now is none or was == now)
}

pub fn spare_is_empty_while_open(after: State) -> Bool {
  (_, reshuffle) = after.under_way() else return true
  reshuffle.phase != :open or not after.seats.has(reshuffle.spare_id)
}

pub fn reshuffles_are_unchanged(before: State, after: State) -> Bool {
  after.reshuffles.all_changes(before.reshuffles, (_, _, _) => false)
}

pub fn reshuffles_only_go_forward(before: State, after: State) -> Bool {
  after.reshuffles.all_changes(
    before.reshuffles,
    (_, was, now) => may_follow(was?.phase, now?.phase),
  )
}

table may_follow(was: Phase?, now: Phase?) -> Bool {
  none          | some(:open)                      => true
  some(:open)   | some(_)                          => true
  some(:moving) | some(:moving) or some(:finished) => true
  _             | _                                => false
}

pub fn only_own_rankings_change(before: State, after: State, user_id: Str) -> Bool {
  after.rankings.all_changes(
    before.rankings,
    (key, _, now) => key.1 == user_id and (now is none or now?.owner == user_id),
  )
}

pub fn rankings_change_in_time(before: State, after: State, now: Moment) -> Bool {
  after.rankings.all_changes(before.rankings, (key, _, _) => {
    before.reshuffles.get(key.0) is some(reshuffle)
      and reshuffle.phase is :open
      and now < reshuffle.schedule.closes_at
  })
}
