// The rules that every change to the saved data has to keep, whichever mutation makes it. A change
// that broke one would save nothing. Where there's a `proved require`, no mutation ever does.
// This file only calls them. Each subject has a *_rules.stet file of its own, and the .tests file
// beside that breaks its rules on purpose.
part of state

pub State is saved_state.Stored {
  keeps_members = true
  keeps_jobs = true
  staff_role = Role.curator.rank()  // The lowest rank for an export that takes `Staff`.

  fn rules(before: State, after: State, edit tx: saved_state.Tx) {
    // A new table won't compile until it's listed here.
    State {
      names: _,
      disabled_since: _,
      markers: _,
      renames: _,
      cores: _,
      samples: _,
      history: _,
      revisions: _,
      sample_shifts: _,
    } = after

    marker_rules(before, after, edit tx)
    ownership_rules(before, after, edit tx)
    wait_rules(before, after, edit tx)
    revision_rules(before, after, edit tx)
    history_rules(before, after, edit tx)
    name_rules(before, after, edit tx)
    reading_rules(before, after, edit tx)
    rename_rules(before, after, edit tx)
    sample_rules(before, after, edit tx)
    sample_shift_rules(before, after, edit tx)

    // Each mutation refuses to turn a core backward by itself, and never leaves it to the guard.
    if not tx.skips_proof {
      proved require if before.is_valid() { after.is_valid() }
    }
  }

  // These are also tested on the rows that a new release starts with. The first reads every core
  // after every change, which is cheap for one group's cores.
  fn invariants(before: State, after: State, edit checks: saved_state.Checks) {
    checks.guard_rule("every core runs forward", after.can_date_every_core())

    have_markers = do_revisions_keep_their_markers(before, after)
    kept_markers = checks.keeps_rule("a revision's marker exists", have_markers)
    proved require kept_markers
  }
}

fn is_curator(tx: saved_state.Tx) -> Bool { tx.role >= Role.curator.rank() }
