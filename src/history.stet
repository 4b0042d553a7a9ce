// Each core's record of why its ages are what they are.
import server/backend { Tx, User }
import ../share/age_model { Tie }
import ./access
import ./account
import ./state { DepthChange, Entry, Event, State }

pub fn record(edit db: State, edit tx: Tx, core_id: Str, event: Event) {
  db.history.insert((core_id, tx.new_id()), Entry { event, person_id: tx.user_id, at: tx.now })
}

pub fn erase(edit db: State, core_id: Str) { _ = db.history.remove_range(:under(core_id)) }

// The markers that were added or moved, and then those that were removed.
pub fn depth_changes(before: [Tie], after: [Tie]) -> List<DepthChange> {
  var changes = List<DepthChange>()
  for tie in after {
    was = before.first_where(it => it.marker_id == tie.marker_id)?.depth
    if was != tie.depth {
      changes.push(DepthChange { marker_name: tie.name, was, now: tie.depth })
    }
  }

  for tie in before {
    if not after.any(it => it.marker_id == tie.marker_id) {
      changes.push(DepthChange { marker_name: tie.name, was: tie.depth, now: none })
    }
  }

  changes
}

pub data ShownEntry { key id: Text, event: Event, person: Text, at: Moment }

// Gives the newest first.
export query of_core(user: User, db: State, core_id: Text) -> List<ShownEntry> {
  _ = access.core(db, user, core_id)
  db.history.all().under(core_id).reversed().map(row => {
    Entry { event, person_id, at } = row.value()
    ShownEntry { id: row.key().1, event, person: account.name_of(db, person_id), at }
  })
}
