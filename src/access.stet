// Who may see and do what. Queries and mutations ask these functions, and don't test the user
// themselves. The exception is an export that takes `Staff`, which only a manager can call.
import calls
import server/backend { User }
import ./roles { Role }

pub fn is_manager(user: User) -> Bool { user.role >= Role.manager.rank() }
pub fn is_admin(user: User) -> Bool { user.role >= Role.admin.rank() }

pub fn check_may_see_office(user: User) {
  if not is_manager(user) {
    fail calls.forbidden("Ask your facilities manager to give you a desk.")
  }
}
