// Who may see and do what. Queries and mutations ask these functions, and don't test the user
// themselves. The exception is an export that takes `Staff`, which only a manager can call.
import calls
import server/backend { User }
import server/private_rows
import ./moves { Move }
import ./roles { Role }
import ./state { Ranking, State }

pub fn is_manager(user: User) -> Bool { user.role >= Role.manager.rank() }
pub fn is_admin(user: User) -> Bool { user.role >= Role.admin.rank() }

// Anyone can join, so it's the desk from a manager that shows that someone works here.
pub fn may_see_office(db: State, user: User) -> Bool {
  is_manager(user) or db.desk_of(user.id) is not none
}

pub fn check_may_see_office(db: State, user: User) {
  if not may_see_office(db, user) {
    fail calls.forbidden("Ask your facilities manager to give you a desk.").with_code("needs_desk")
  }
}

pub fn check_may_rank(db: State, user: User) {
  if db.desk_of(user.id) is none { fail calls.forbidden("You need a desk to take part.") }
}

// There's no exception here for a manager or an admin.
pub fn own_ranking(db: State, user: User, reshuffle_id: Str) -> Ranking? {
  claim if result is not none { db.rankings.row((reshuffle_id, user.id))?.owner == user.id }

  stored = try db.rankings.get((reshuffle_id, user.id))
  stored.read(private_rows.read_as(user.id))
}

pub fn may_record(user: User, move: Move) -> Bool { is_manager(user) or move.person == user.id }

// Returns a move that the user may tick off or undo. They're numbered from 1.
pub fn move_to_record(db: State, user: User, reshuffle_id: Str, number: Int) -> Move {
  check_may_see_office(db, user)
  planned = db.plans.get(reshuffle_id)?.moves else []
  if not (1 <= number <= planned.size) { fail calls.not_found("There's no such move.") }
  if not may_record(user, planned[number - 1]) {
    fail calls.forbidden("That's someone else's move.")
  }

  planned[number - 1]
}
