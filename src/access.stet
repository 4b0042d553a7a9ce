// Who may do what. Queries and mutations get their rows from these functions, and don't test the
// user themselves. Everyone who is signed in belongs to the group, and may read every row.
import calls
import time
import server/backend { User }
import server/members { Members }
import ./membership
import ./roles { Role }
import ./state { Core, Marker, Revision, State }

fn is_curator(user: User) -> Bool { user.role >= Role.curator.rank() }

// ## Markers

pub fn marker(db: State, _: User, id: Str) -> Marker {
  db.markers.get(id) else fail calls.not_found("There's no such marker in the register.")
}

pub fn may_edit_markers(user: User) -> Bool { is_curator(user) }

pub fn marker_to_edit(db: State, user: User, id: Str) -> Marker {
  if not may_edit_markers(user) {
    fail calls.forbidden("Only a curator can correct or remove a marker's entry.")
  }

  marker(db, user, id)
}

// ## Cores

pub fn core(db: State, _: User, id: Str) -> Core {
  db.cores.get(id) else fail calls.not_found("There's no such core. It may have been deleted.")
}

pub fn owns(user: User, saved: Core) -> Bool { saved.owner_id == user.id }

pub fn own_core(db: State, user: User, id: Str) -> Core {
  saved = core(db, user, id)
  if not owns(user, saved) { fail calls.forbidden("Only a core's owner can change it.") }
  saved
}

pub fn core_to_delete(db: State, user: User, id: Str) -> Core {
  saved = own_core(db, user, id)
  if saved.was_taken {
    fail calls.forbidden("This core was handed over for an absent owner, so it can't be deleted.")
  }

  saved
}

// A curator can disable a researcher, so without a wait they could take any researcher's core.
const handover_wait = 336h

// When this user may first hand over the core of an owner who is disabled. It's none if the owner
// isn't, or if the user is no curator.
pub fn wait_ends(db: State, user: User, saved: Core, accounts: Members) -> Moment? {
  if not is_curator(user) or not membership.has_left(accounts, saved.owner_id) { return none }
  db.disabled_since.get(saved.owner_id).map(since => since + handover_wait)
}

pub fn may_hand_over(db: State, user: User, saved: Core, accounts: Members, now: Moment) -> Bool {
  owns(user, saved) or (wait_ends(db, user, saved, accounts) is some(end) and now >= end)
}

pub fn core_to_hand_over(db: State, user: User, id: Str, accounts: Members, now: Moment) -> Core {
  saved = core(db, user, id)
  if may_hand_over(db, user, saved, accounts, now) { return saved }
  if wait_ends(db, user, saved, accounts) is some(end) {
    fail calls.forbidden(
      "This core can be handed over after {in_utc(end)}, if its owner is still disabled."
    )
  }

  fail calls.forbidden(
    "Only a core's owner can hand it over, or a curator once they've been disabled for 14 days."
  )
}

// The server doesn't know the reader's time zone.
fn in_utc(at: Moment) -> Text {
  (date, clock) = (time.date(at), time.time_of_day(at))
  day = "{date.day} {time.month_names[date.month - 1]} {date.year}"
  "{clock.hour.zero_pad(2)}:{clock.minute.zero_pad(2)} UTC on {day}"
}

// ## Revisions

pub type RevisionAction = read | decide | withdraw

// Returns why `user` may not do `action` to this revision, or none if they may. The page is sent
// these answers too, so it offers only what the server would allow.
pub fn revision_refusal(user: User, saved: Revision, action: RevisionAction) -> Text? {
  if action is :read { return none }
  if action is :decide and not is_curator(user) {
    return "Only a curator can accept or decline a revision."
  }

  if action is :withdraw and saved.proposal.person_id != user.id {
    return "Only the person who proposed a revision can withdraw it."
  }

  outcome = try saved.outcome
  "This revision has already been {outcome.verdict.name}."
}

pub fn revision(db: State, user: User, id: Str, action: RevisionAction) -> Revision {
  saved = db.revisions.get(id) else fail calls.not_found("There's no such revision.")
  if revision_refusal(user, saved, action) is some(reason) { fail calls.forbidden(reason) }
  saved
}
