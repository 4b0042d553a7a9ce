// Giving a core a new owner. Without this, the core of someone who has left could never be
// corrected, and might block a revision for good.
import calls
import server/backend { Tx, User }
import server/members { Member }
import ./access
import ./account
import ./history
import ./state { Core, State, database }

pub data Colleague { key id: Text, name: Text }

// Someone who is only invited can still be withdrawn, which would leave the core with no owner.
fn can_own_cores(member: Member) -> Bool { not member.disabled and not member.invited }

// The people to whom this user may hand the core. It's empty if they may not hand it over.
export query candidates(user: User, id: Text) -> List<Colleague> {
  (db, accounts) = (database.state(), database.members())
  core = access.core(db, user, id)
  if not access.may_hand_over(user, core, accounts) { return [] }
  others =
    accounts.list().items.filter(member => can_own_cores(member) and member.id != core.owner_id)
  others.map(member => Colleague { id: member.id, name: account.name_of(db, member.id) })
}

export mutation hand_over(user: User, edit db: State, edit tx: Tx, id: Text, new_owner_id: Text) {
  core = access.core_to_hand_over(db, user, id, tx.members)
  if not (tx.members.get(new_owner_id) is some(member) and can_own_cores(member)) {
    fail calls.invalid("Choose someone who is in the group.", field: "new_owner_id")
  }

  if new_owner_id == core.owner_id { fail calls.invalid("They already own this core.") }
  db.cores.put(id, Core { ..core, owner_id: new_owner_id })
  history.record(edit db, edit tx, id, :handed_over(account.name_of(db, new_owner_id)))
}
