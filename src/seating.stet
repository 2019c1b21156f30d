// Who sits where, as a manager sets it.
import calls { Seen }
import server/backend { Staff, Tx }
import server/store
import ./account
import ./desks { Owner }
import ./notices
import ./state { FreedDeskIndexes, State }

type FreedDesks = store.Table<(Text, Text), Text, store.InMemory, FreedDeskIndexes>

// `from` is the desk that the manager saw this person at, in case their screen is out of date.
export mutation seat(
  _: Staff,
  edit db: State,
  edit tx: Tx,
  desk_id: Text,
  person_id: Text,
  from: Text?,
) {
  claim only_reseats(old db, db, person_id)

  member = tx.members.get(person_id) else fail calls.not_found("That person has been removed.")
  name = account.name_of(db, person_id)
  if member.disabled { fail calls.invalid("{name}'s account is disabled.") }
  if db.desk_of(person_id) != from {
    fail calls.invalid("Someone has just changed {name}'s desk.")
  }

  put(edit db, edit tx, desk_id, person_id)
}

export mutation free(_: Staff, edit db: State, desk_id: Text, seen: Seen<Owner>) {
  claim only_reseats(old db, db, (old db).seats.row(desk_id) else "")

  owner = desks.owner_of(db, desk_id) else return
  seen.check_unchanged(owner, message: "{owner.name} sits there now.")
  release(edit db, owner.id)
}

// Moves someone to an empty desk, and frees the one that they had.
pub fn put(edit db: State, edit tx: Tx, desk_id: Str, person_id: Str) {
  claim only_reseats(old db, db, person_id)

  check_is_not_locked(db, person_id)
  name = desks.saved(db, desk_id).details.name
  if db.seats.get(desk_id) is some(owner_id) {
    if owner_id == person_id { return }
    fail calls.invalid("{account.name_of(db, owner_id)} already sits at {name}.")
  }

  if db.under_way()?.1.spare_id == desk_id {
    fail calls.invalid("{name} is the spare, so it has to stay empty.")
  }

  if db.locked().desks.has(desk_id) {
    fail calls.invalid("{name} is on the move list, so it can't be given out until the wrap-up.")
  }

  if db.open_id() is not none and db.current_offer().has(desk_id) {
    fail calls.invalid("{name} is on offer, so it has to stay empty while ranking is open.")
  }

  if db.kept_for(desk_id) is some(first_id) and first_id != person_id {
    fail calls.invalid(
      "{name} is kept for {account.name_of(db, first_id)}, since a desk can't change hands while ranking is open."
    )
  }

  if db.open_id() is some(id) { notices.tell_seated(edit tx, id, person_id) }
  release(edit db, person_id)
  db.seats.put(desk_id, person_id)
}

pub fn release(edit db: State, person_id: Str) {
  desk_id = db.desk_of(person_id) else return
  check_is_not_locked(db, person_id)
  db.seats.remove(desk_id)
  if db.open_id() is some(id) { db.freed_desks.put((id, desk_id), person_id) }
}

// For someone whose invitation is withdrawn. Frees their desk, and stops keeping any for them.
pub fn forget(edit db: State, person_id: Str) {
  release(edit db, person_id)
  stop_keeping(edit db.freed_desks, person_id)
}

// privacy.stet couldn't follow this loop if it had the whole State.
fn stop_keeping(edit freed: FreedDesks, person_id: Str) {
  claim every key: (Text, Text) {
    freed.row(key) == (old freed).row(key)
      or ((old freed).row(key) == person_id and freed.row(key) is none)
  }

  for key in freed.all_with_key(it => it.owner, person_id).keys() { freed.remove(key) }
}

// The move list is only safe to follow while those whom it was made for are where it has them.
fn check_is_not_locked(db: State, person_id: Str) {
  if db.locked().people.has(person_id) {
    name = account.name_of(db, person_id)
    fail calls.invalid(
      "People are moving, and {name} had a desk when ranking closed, so their seat is locked until the wrap-up."
    )
  }
}

// ## What the claims mean

// Nobody else gets or loses a desk, and the move lists and the counts of moves made stay as they
// are.
pub spec fn only_reseats(before: State, after: State, person_id: Str) -> Bool {
  identical(after.plans, before.plans)
    and identical(after.reshuffles, before.reshuffles)
    and every desk_id: Text {
      (was, now) = (before.seats.row(desk_id), after.seats.row(desk_id))
      was == now or (was is none and now == person_id) or (was == person_id and now is none)
    }
}
