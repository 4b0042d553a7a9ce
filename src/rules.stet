// The rules that every change to the saved data has to keep, whichever mutation makes it. A change
// that broke one would save nothing, and `stet prove` shows that none does.
part of state

pub State is saved_state.Stored {
  keeps_members = true
  keeps_jobs = true
  staff_role = Role.curator.rank()  // The lowest rank for an export that takes `Staff`.

  fn rules(before: State, after: State, edit tx: saved_state.Tx) {
    // A new table won't compile until it's listed here.
    State { names, markers, cores } = after
    is_curator = tx.role >= Role.curator.rank()

    only_own_name = names.all_changes(before.names, (member_id, _, _) => member_id == tx.user_id)
    tx.guard_rule("only a curator can set someone else's name", only_own_name or is_curator)

    registered_by_self = markers.all_changes(before.markers, (_, old_marker, new_marker) => {
      marker = new_marker else return true
      match old_marker {
        some(previous) => marker.registration == previous.registration
        none => marker.registration.person_id == tx.user_id
          and marker.registration.dating == marker.dating
      }
    })

    kept_registrations =
      tx.keeps_rule("a marker's registration is true, and stays as it is", registered_by_self)
    proved require kept_registrations

    only_own_cores = cores.all_changes(before.cores, (_, old_core, new_core) => {
      (old_core?.owner_id else new_core?.owner_id else "") == tx.user_id
    })

    kept_owners = tx.keeps_rule("only a core's owner changes it", only_own_cores)
    proved require kept_owners

    // Each mutation refuses to turn a core backward by itself, and never leaves it to the guard.
    if not tx.skips_proof {
      proved require if before.is_valid() { after.is_valid() }
    }
  }

  // This is also tested on the rows that a new release starts with. It reads every core after every
  // change, which is cheap for one group's cores.
  fn invariants(_before: State, after: State, edit checks: saved_state.Checks) {
    checks.guard_rule("every core runs forward", after.can_date_every_core())
  }
}

fn State.can_date_every_core(self) -> Bool {
  claim result == @is_valid()

  for core in @cores.all().values() {
    if not @can_date(core.picks) { return false }
  }

  true
}

// Whether these markers are all in the register, and each is deeper and older than the last.
fn State.can_date(self, picks: [Pick]) -> Bool {
  claim result == @is_in_order(picks)

  for i, pick in picks {
    marker = @markers.get(pick.marker_id) else return false
    if i == 0 { continue }
    above = @markers.get(picks[i - 1].marker_id) else return false
    if picks[i - 1].depth >= pick.depth or above.dating.age >= marker.dating.age { return false }
  }

  true
}

// In every core, every marker is in the register, and a deeper one is always older.
spec fn State.is_valid(self) -> Bool {
  every id: Text {
    if @cores.row(id) is some(core) { @is_in_order(core.picks) }
  }
}

spec fn State.is_in_order(self, picks: [Pick]) -> Bool {
  every lower in 0..picks.size {
    @markers.row(picks[lower].marker_id) is some(older) and every upper in 0..lower {
      picks[upper].depth < picks[lower].depth
        and @markers.row(picks[upper].marker_id) is some(younger)
        and younger.dating.age < older.dating.age
    }
  }
}

pub proof fn new_state_is_valid() { claim State {}.is_valid() }
