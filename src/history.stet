// Each core's record of why its ages are what they are.
import server/backend { Tx, User }
import ./access
import ./account
import ./state { DepthChange, Entry, Event, Pick, State }

pub fn record(edit db: State, edit tx: Tx, core_id: Str, event: Event) {
  db.history.insert((core_id, tx.new_id()), Entry { event, person_id: tx.user_id, at: tx.now })
}

pub fn erase(edit db: State, core_id: Str) { _ = db.history.remove_range(:under(core_id)) }

// The markers that were added or moved, and then those that were removed.
pub fn depth_changes(db: State, old_picks: [Pick], new_picks: [Pick]) -> List<DepthChange> {
  require db.can_date(old_picks) and db.can_date(new_picks)
  claim db.lists_moves(old_picks, new_picks, result)
  claim result.is_empty() == state.are_same_depths(old_picks, new_picks)

  (before, after) = (db.ties(old_picks), db.ties(new_picks))
  var changes = List<DepthChange>()
  for i, tie in after {
    invariant every j in 0..i {
      db.is_accounted_for(new_picks[j], old_picks, new_picks, changes)
    }

    invariant changes.all(move => db.is_real_move(move, old_picks, new_picks))

    was = before.first_where(it => it.marker_id == tie.marker_id)?.depth
    change = DepthChange { marker_name: tie.name, was, now: tie.depth }
    prove change == db.move_of(new_picks[i], old_picks, new_picks)
    prove (was == tie.depth) == old_picks.has(new_picks[i])
    if was != tie.depth { changes.push(change) }
  }

  for i, tie in before {
    invariant new_picks.all(pick => db.is_accounted_for(pick, old_picks, new_picks, changes))
    invariant every j in 0..i {
      db.is_accounted_for(old_picks[j], old_picks, new_picks, changes)
    }

    invariant changes.all(move => db.is_real_move(move, old_picks, new_picks))

    if not after.any(it => it.marker_id == tie.marker_id) {
      change = DepthChange { marker_name: tie.name, was: tie.depth, now: none }
      prove change == db.move_of(old_picks[i], old_picks, new_picks)
      changes.push(change)
    }
  }

  changes
}

pub data ShownEntry { key id: Text, event: Event, person: Text, at: Moment }

// Gives the newest first.
export query of_core(user: User, db: State, core_id: Text) -> List<ShownEntry> {
  claim if succeeds {
    every id: Text {
      if db.history.row((core_id, id)) is some(entry) {
        result.any(shown => shown.id == id and shown.event == entry.event)
      }
    }
  }

  claim if succeeds {
    every shown in result { db.history.row((core_id, shown.id))?.event == shown.event }
  }

  _ = access.core(db, user, core_id)
  db.history.all().under(core_id).reversed().map(row => {
    Entry { event, person_id, at } = row.value()
    ShownEntry { id: row.key().1, event, person: account.name_of(db, person_id), at }
  })
}
