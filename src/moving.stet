// Moving day. Each move is ticked off in turn, which keeps the seating true as people go.
import calls { Seen }
import server/backend { Staff, Tx, User }
import ./access
import ./account
import ./moves { Move }
import ./notices
import ./reshuffles
import ./state { Reshuffle, State }

// It's no mistake if the mover and a manager both tick the same move. The number is a `Seen` so
// that the page stops a press if the next move has just taken that one's place on the screen.
export mutation tick(user: User, edit db: State, edit tx: Tx, id: Text, seen: Seen<Int>) {
  number = seen.value
  move = access.move_to_record(db, user, id, number)
  reshuffle = reshuffles.in_phase(db, id, :moving)
  if number <= reshuffle.moves_made { return }
  if number > reshuffle.moves_made + 1 {
    fail calls.invalid(
      "It isn't time for that move yet. Move {reshuffle.moves_made + 1} comes first."
    )
  }

  make(edit db, move)
  db.reshuffles.put(id, Reshuffle { ..reshuffle, moves_made: number })
  notices.tell_movers(db, edit tx, id, after: :tick)
}

export mutation undo(user: User, edit db: State, edit tx: Tx, id: Text, number: Int) {
  move = access.move_to_record(db, user, id, number)
  reshuffle = reshuffles.in_phase(db, id, :moving)
  if number > reshuffle.moves_made { return }
  if number < reshuffle.moves_made {
    fail calls.invalid("Only the latest move can be undone, and someone has moved since.")
  }

  make(edit db, Move { person: move.person, from: move.to, to: move.from })
  db.reshuffles.put(id, Reshuffle { ..reshuffle, moves_made: number - 1 })
  notices.tell_movers(db, edit tx, id, after: :undo)
}

// Ends the reshuffle, and calls off the moves that are left. A chain is safe to stop partway.
export mutation wrap_up(_: Staff, edit db: State, edit tx: Tx, id: Text, moves_made: Seen<Int>) {
  reshuffle = reshuffles.in_phase(db, id, :moving)
  moves_made.check_unchanged(reshuffle.moves_made)
  if db.seats.get(reshuffle.spare_id) is some(person_id) {
    name = account.name_of(db, person_id)
    fail calls.invalid("{name} is still at the spare desk, so finish this loop first.")
  }

  db.reshuffles.put(id, Reshuffle { ..reshuffle, phase: :finished })
  notices.tell_movers(db, edit tx, id, after: :wrap_up)
}

fn make(edit db: State, move: Move) {
  if db.seats.get(move.from) != move.person or db.seats.has(move.to) {
    panic("the list can be followed, and nobody else is given a desk that's on it")
  }

  db.seats.remove(move.from)
  db.seats.put(move.to, move.person)
}
