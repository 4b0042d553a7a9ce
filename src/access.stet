// Who may do what. Queries and mutations get their rows from these functions, and don't test the
// user themselves. Everyone who is signed in belongs to the group, and may read every row.
import calls
import server/backend { User }
import server/members { Members }
import ./membership
import ./roles { Role }
import ./state { Core, Marker, Revision, State }

fn is_curator(user: User) -> Bool { user.role >= Role.curator.rank() }

// ## Markers

pub fn marker(db: State, _: User, id: Str) -> Marker {
  db.markers.get(id) else fail calls.not_found("There's no such marker in the register.")
}

pub fn may_edit_markers(user: User) -> Bool { is_curator(user) }

pub fn marker_to_edit(db: State, user: User, id: Str) -> Marker {
  if not may_edit_markers(user) {
    fail calls.forbidden("Only a curator can correct or remove a marker's entry.")
  }

  marker(db, user, id)
}

// ## Cores

pub fn core(db: State, _: User, id: Str) -> Core {
  db.cores.get(id) else fail calls.not_found("There's no such core. It may have been deleted.")
}

pub fn owns(user: User, saved: Core) -> Bool { saved.owner_id == user.id }

pub fn own_core(db: State, user: User, id: Str) -> Core {
  saved = core(db, user, id)
  if not owns(user, saved) { fail calls.forbidden("Only a core's owner can change it.") }
  saved
}

pub fn may_hand_over(user: User, saved: Core, accounts: Members) -> Bool {
  owns(user, saved) or (is_curator(user) and membership.has_left(accounts, saved.owner_id))
}

pub fn core_to_hand_over(db: State, user: User, id: Str, accounts: Members) -> Core {
  saved = core(db, user, id)
  if not may_hand_over(user, saved, accounts) {
    fail calls.forbidden("Only a core's owner can hand it over, or a curator once they've left.")
  }

  saved
}

// ## Revisions

pub type RevisionAction = read | decide | withdraw

// Returns why `user` may not do `action` to this revision, or none if they may. The page is sent
// these answers too, so it offers only what the server would allow.
pub fn revision_refusal(user: User, saved: Revision, action: RevisionAction) -> Text? {
  if action is :read { return none }
  if action is :decide and not is_curator(user) {
    return "Only a curator can accept or decline a revision."
  }

  if action is :withdraw and saved.proposal.person_id != user.id {
    return "Only the person who proposed a revision can withdraw it."
  }

  outcome = try saved.outcome
  "This revision has already been {outcome.verdict.name}."
}

pub fn revision(db: State, user: User, id: Str, action: RevisionAction) -> Revision {
  saved = db.revisions.get(id) else fail calls.not_found("There's no such revision.")
  if revision_refusal(user, saved, action) is some(reason) { fail calls.forbidden(reason) }
  saved
}
