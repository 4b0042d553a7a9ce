// The rules of who has a core. Nobody loses one unless they gave it away, deleted it, or were
// disabled for the 14 days before, and one that was taken in that way stays for good.
part of state

fn ownership_rules(before: State, after: State, edit tx: saved_state.Tx) {
  State { cores, .. } = after

  only_own_cores = cores.all_changes(before.cores, (_, old_core, new_core) => {
    previous = old_core else return new_core?.owner_id == tx.user_id
    previous.owner_id == tx.user_id
      or (new_core?.picks == previous.picks and new_core?.details == previous.details)
  })

  kept_owners = tx.keeps_rule("only a core's owner changes it", only_own_cores)
  proved require kept_owners

  // This judges access.stet, so it doesn't share that file's figure for the wait.
  handed_over_rightly = cores.all_changes(before.cores, (_, old_core, new_core) => {
    (some(previous), some(core)) = (old_core, new_core) else return true
    if not is_taken(previous, core, tx) { return true }
    since = before.disabled_since.get(previous.owner_id) else return false
    is_curator(tx) and is_disabled(tx, previous.owner_id) and tx.now >= since + 336h
  })

  kept_handovers =
    tx.keeps_rule("a core is taken only from someone disabled for 14 days", handed_over_rightly)
  proved require kept_handovers

  marked_rightly = cores.all_changes(before.cores, (_, old_core, new_core) => {
    core = new_core else return true
    previous = old_core else return not core.was_taken
    core.was_taken == (previous.was_taken or is_taken(previous, core, tx))
  })

  kept_marks = tx.keeps_rule("a core says whether it was ever taken", marked_rightly)
  proved require kept_marks

  taken_cores_stay = cores.all_changes(before.cores, (_, old_core, new_core) => {
    old_core?.was_taken != true or new_core is not none
  })

  kept_taken_cores = tx.keeps_rule("a core that was taken is never deleted", taken_cores_stay)
  proved require kept_taken_cores
}

fn is_taken(previous: Core, core: Core, tx: saved_state.Tx) -> Bool {
  core.owner_id != previous.owner_id and previous.owner_id != tx.user_id
}

fn is_disabled(tx: saved_state.Tx, id: Str) -> Bool { tx.members.get(id)?.disabled == true }

// Between them, these make each time in `disabled_since` one since which there has been no break.
fn wait_rules(before: State, after: State, edit tx: saved_state.Tx) {
  State { disabled_since, .. } = after

  starts_now = disabled_since.all_changes(before.disabled_since, (_, old_since, new_since) => {
    new_since is none or (old_since is none and new_since == tx.now)
  })

  kept_starts = tx.keeps_rule("a wait starts now, and its start never moves", starts_now)
  proved require kept_starts

  // A rule isn't told which accounts have changed, so this looks at every wait.
  all_disabled = disabled_since.all().keys().all(id => is_disabled(tx, id))
  tx.guard_rule("a wait ends when its account is enabled", all_disabled)
}
