// Who may see and do what. Queries and mutations get their rows from these functions, and don't
// test the user themselves.
import calls
import server/backend { User }
import ./roles { Role }
import ./state { Handover, State }

pub fn is_admin(user: User) -> Bool { user.role >= Role.admin.rank() }

// Returns a handover that the user may read. To anyone else, it doesn't exist.
pub fn handover(db: State, user: User, engineer_id: Str) -> Handover {
  if user.id != engineer_id and not is_admin(user) { fail calls.not_found(no_handover) }
  db.handovers.get(engineer_id) else fail calls.not_found(no_handover)
}

const no_handover = "There's no such handover, or you have no part in it."

pub fn own_handover(db: State, user: User) -> Handover {
  db.handovers.get(user.id) else fail calls.forbidden("You haven't started a handover of your own.")
}
