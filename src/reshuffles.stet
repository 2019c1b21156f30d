// Opening a reshuffle, changing its schedule and calling it off.
import calls { Edit }
import server/backend { Staff, Tx, User }
import ../share/schedule { Phase, Schedule }
import ./access
import ./desks
import ./notices
import ./state { Reshuffle, State }

// `entered` is the number of rankings. If it left out those who no longer have a desk, a manager
// could free someone's to see whether they had entered.
pub data Summary { key id: Text, schedule: Schedule, phase: Phase, spare_id: Text, entered: Int }

export query latest(user: User, db: State) -> Summary? {
  access.check_may_see_office(db, user)
  (id, reshuffle) = try db.latest()
  Summary {
    id,
    schedule: reshuffle.schedule,
    phase: reshuffle.phase,
    spare_id: reshuffle.spare_id,
    entered: db.rankings.count_under(id),
  }
}

export mutation open(
  _: Staff,
  edit db: State,
  edit tx: Tx,
  schedule: Schedule,
  spare_id: Text,
  offered_ids: Set<Text> = Set(),
) {
  if db.under_way() is some((_, other)) {
    fail calls.invalid("“{other.schedule.title}” is still under way.")
  }

  check_is_ahead(schedule, tx.now)
  name = desks.saved(db, spare_id).details.name
  if db.seats.has(spare_id) {
    fail calls.invalid("The spare has to be empty, and someone sits at {name}.", field: "spare_id")
  }

  check_may_offer(db, offered_ids.keys(), spare_id)
  id = tx.new_id()
  db.reshuffles.insert(id, Reshuffle { schedule, spare_id })
  db.offers.put(id, offered_ids)
  notices.tell_opened(db, edit tx, id)
}

fn check_may_offer(db: State, desk_ids: [Text], spare_id: Str) {
  wrong_id = desk_ids.first_where(id => id == spare_id or db.seats.has(id) or not db.desks.has(id))
    else return
  reason: Text = match db.desks.get(wrong_id)?.details.name {
    none => "One of the desks to offer has been removed."
    some(name) if wrong_id == spare_id => "{name} is the spare, so it can't be offered."
    some(name) => "Only an empty desk can be offered, and someone sits at {name}."
  }

  fail calls.invalid(reason, field: "offered_ids")
}

export mutation reschedule(
  _: Staff,
  edit db: State,
  edit tx: Tx,
  id: Text,
  change: Edit<Schedule>,
) -> Schedule {
  reshuffle = still_open(db, id, tx.now)
  schedule = change.over(reshuffle.schedule)
  check_is_ahead(schedule, tx.now)
  db.reshuffles.put(id, Reshuffle { ..reshuffle, schedule })
  was = reshuffle.schedule.closes_at
  if schedule.closes_at < was { notices.tell_earlier(db, edit tx, id, was) }
  schedule
}

export mutation cancel(_: Staff, edit db: State, edit tx: Tx, id: Text) {
  reshuffle = still_open(db, id, tx.now)
  db.reshuffles.put(id, Reshuffle { ..reshuffle, phase: :canceled })
  notices.tell_canceled(db, edit tx, id, reshuffle.schedule.title)
}

// Returns the reshuffle, or else says what has become of it.
pub fn in_phase(db: State, id: Str, wanted: Phase) -> Reshuffle {
  reshuffle = db.reshuffles.get(id) else fail calls.not_found("There's no such reshuffle.")
  if reshuffle.phase != wanted { fail calls.invalid(why_not(wanted, reshuffle.phase)) }
  reshuffle
}

table why_not(wanted: Phase, actual: Phase) -> Str {
  _     | :canceled => "This reshuffle has been canceled."
  :open | _         => "Ranking has closed."
  _     | :open     => "Ranking is still open."
  _     | _         => "This reshuffle has been wrapped up."
}

// This looks at the time as well as the phase, since the closing may run a little late.
pub fn still_open(db: State, id: Str, now: Moment) -> Reshuffle {
  reshuffle = in_phase(db, id, :open)
  if now >= reshuffle.schedule.closes_at { fail calls.invalid("Ranking has closed.") }
  reshuffle
}

fn check_is_ahead(schedule: Schedule, now: Moment) {
  if schedule.closes_at <= now {
    fail calls.invalid("Choose a time that's still ahead.", field: "closes_at")
  }
}
