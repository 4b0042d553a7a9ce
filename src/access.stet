// Who may do what. Queries and mutations get their rows from these functions, and don't test the
// user themselves. Everyone who is signed in belongs to the group, and may read every row.
import calls
import server/backend { User }
import ./state { Core, State }

pub fn core(db: State, _: User, id: Str) -> Core {
  db.cores.get(id) else fail calls.not_found("There's no such core. It may have been deleted.")
}

pub fn owns(user: User, saved: Core) -> Bool { saved.owner_id == user.id }

pub fn own_core(db: State, user: User, id: Str) -> Core {
  saved = core(db, user, id)
  if not owns(user, saved) { fail calls.forbidden("Only a core's owner can change it.") }
  saved
}
