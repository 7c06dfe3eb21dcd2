// Who may see and do what. Queries and mutations get their rows from these functions, and don't
// test the user themselves.
import calls
import server/backend { Tx, User }
import ./roles
import ./state { Ranch, State }

// What the page may offer someone.
pub data Rights { is_crew: Bool, is_manager: Bool }

pub fn rights(user: User) -> Rights {
  Rights { is_crew: roles.is_crew(user.role), is_manager: roles.is_manager(user.role) }
}

pub fn check_crew(tx: Tx) {
  if not roles.is_crew(tx.role) {
    fail calls.forbidden("Only the repair crew can change these records.")
  }
}

pub fn check_manager(tx: Tx) {
  if not roles.is_manager(tx.role) {
    fail calls.forbidden("Only a manager can change who sees a well.")
  }
}

fn may_see(user: User, ranch: Ranch) -> Bool {
  roles.is_crew(user.role) or ranch.owner_ids.has(user.id)
}

// The ranches that the user may see, with their ids.
pub fn ranches(db: State, user: User) -> List<(Text, Ranch)> {
  db.ranches.all().to_list().filter(((_, saved)) => may_see(user, saved))
}

pub fn ranch(db: State, user: User, id: Str) -> Ranch {
  if db.ranches.get(id) is some(saved) and may_see(user, saved) { return saved }
  fail calls.not_found("There's no such ranch.")
}
