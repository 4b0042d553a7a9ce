// Giving a core a new owner. Without this, the core of someone who has left could never be
// corrected, and might block a revision for good.
import calls
import server/backend { Now, Tx, User }
import ./access
import ./account
import ./history
import ./membership
import ./state { Core, State, database }

pub data Colleague { key id: Text, name: Text }

// The people to whom this user may hand the core. It's empty if they may not hand it over.
export query candidates(user: User, now: Now, id: Text) -> List<Colleague> {
  (db, accounts) = (database.state(), database.members())
  core = access.core(db, user, id)
  if not access.may_hand_over(db, user, core, accounts, now) { return [] }
  others = membership.possible_owners(accounts).filter(other_id => other_id != core.owner_id)
  others.map(other_id => Colleague { id: other_id, name: account.name_of(db, other_id) })
}

// When this user will be able to hand the core over, if there's only a wait in the way.
export query waits_until(user: User, now: Now, id: Text) -> Moment? {
  (db, accounts) = (database.state(), database.members())
  end = try access.wait_ends(db, user, access.core(db, user, id), accounts)
  if now < end { end } else { none }
}

export mutation hand_over(user: User, edit db: State, edit tx: Tx, id: Text, new_owner_id: Text) {
  core = access.core_to_hand_over(db, user, id, tx.members, tx.now)
  if not membership.can_own_cores(tx.members, new_owner_id) {
    fail calls.invalid("Choose someone who is in the group.", field: "new_owner_id")
  }

  if new_owner_id == core.owner_id { fail calls.invalid("They already own this core.") }
  was_taken = core.was_taken or not access.owns(user, core)
  db.cores.put(id, Core { ..core, owner_id: new_owner_id, was_taken })
  history.record(edit db, edit tx, id, :handed_over(account.name_of(db, new_owner_id)))
}
