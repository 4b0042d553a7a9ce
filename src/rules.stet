// The rules that every change to the saved data has to keep, whichever mutation makes it. A change
// that broke one would save nothing. Where there's a `proved require`, no mutation ever does.
// More are in ownership_rules.stet, history_rules.stet, rename_rules.stet and sample_rules.stet.
part of state

pub State is saved_state.Stored {
  keeps_members = true
  keeps_jobs = true
  staff_role = Role.curator.rank()  // The lowest rank for an export that takes `Staff`.

  fn rules(before: State, after: State, edit tx: saved_state.Tx) {
    // A new table won't compile until it's listed here.
    State {
      names,
      disabled_since: _,
      markers: _,
      renames: _,
      cores: _,
      samples: _,
      history: _,
      revisions: _,
      sample_shifts: _,
    } = after

    only_own_name = names.all_changes(before.names, (member_id, _, _) => member_id == tx.user_id)
    kept_names =
      tx.keeps_rule("only a curator can set someone else's name", only_own_name or is_curator(tx))
    proved require kept_names

    marker_rules(before, after, edit tx)
    core_rules(before, after, edit tx)
    wait_rules(before, after, edit tx)
    revision_rules(before, after, edit tx)
    history_rules(before, after, edit tx)
    name_rules(before, after, edit tx)
    reading_rules(before, after, edit tx)
    rename_rules(before, after, edit tx)
    sample_rules(before, after, edit tx)
    sample_shift_rules(before, after, edit tx)

    // Each mutation refuses to turn a core backward by itself, and never leaves it to the guard.
    if not tx.skips_proof {
      proved require if before.is_valid() { after.is_valid() }
    }
  }

  // These are also tested on the rows that a new release starts with. The first reads every core
  // after every change, which is cheap for one group's cores.
  fn invariants(before: State, after: State, edit checks: saved_state.Checks) {
    checks.guard_rule("every core runs forward", after.can_date_every_core())

    State { markers, revisions, .. } = after
    has_marker = revisions.all_new_values(
      before.revisions,
      revision => revision.proposal.marker_id,
      id => markers.has(id),
    )

    keeps_marker = markers.all_changes(before.markers, (id, _, _) => {
      markers.has(id) or revisions.count_by(it => it.marker, id) == 0
    })

    kept_markers = checks.keeps_rule("a revision's marker exists", has_marker and keeps_marker)
    proved require kept_markers
  }
}

fn is_curator(tx: saved_state.Tx) -> Bool { tx.role >= Role.curator.rank() }

fn marker_rules(before: State, after: State, edit tx: saved_state.Tx) {
  State { markers, .. } = after

  registered_by_self = markers.all_changes(before.markers, (_, old_marker, new_marker) => {
    marker = new_marker else return true
    match old_marker {
      some(previous) => marker.registration == previous.registration
      none =>
        marker.registration.person_id == tx.user_id and marker.registration.dating == marker.dating
    }
  })

  kept_registrations =
    tx.keeps_rule("a marker's registration is true, and stays as it is", registered_by_self)
  proved require kept_registrations

  only_curators = is_curator(tx) or markers.all_old_rows(before.markers, _ => false)
  kept_register = tx.keeps_rule("only a curator changes or removes a marker", only_curators)
  proved require kept_register

  only_by_revision = markers.all_changes(before.markers, (id, old_marker, new_marker) => {
    (some(previous), some(marker)) = (old_marker, new_marker) else return true
    marker.dating == previous.dating or is_accepted_now(before, after, id, marker)
  })

  kept_ages = tx.keeps_rule("an age changes only by an accepted revision", only_by_revision)
  proved require kept_ages
}

// Whether this change accepts a revision that proposed just this dating, for just this marker.
fn is_accepted_now(before: State, after: State, marker_id: Str, marker: Marker) -> Bool {
  id = marker.revision_id else return false
  (some(was), some(revision)) =
    (before.revisions.get(id), after.revisions.get(id)) else return false
  was.outcome is none
    and revision.outcome?.verdict == :accepted
    and revision.proposal.marker_id == marker_id
    and revision.proposal.dating == marker.dating
}

fn revision_rules(before: State, after: State, edit tx: saved_state.Tx) {
  State { markers, revisions, .. } = after

  settled_once = revisions.all_changes(before.revisions, (_, old_revision, new_revision) => {
    revision = new_revision else return false
    previous = old_revision
      else return revision.outcome is none and revision.proposal.person_id == tx.user_id
    previous.outcome is none and revision.proposal == previous.proposal
  })

  kept_proposals =
    tx.keeps_rule("a proposal stays as it was made, and is settled once", settled_once)
  proved require kept_proposals

  settled_rightly = revisions.all_changes(before.revisions, (_, _, new_revision) => {
    some(Revision { proposal, outcome: some(outcome) }) = new_revision else return true
    outcome.person_id == tx.user_id and match outcome.verdict {
      :accepted => is_curator(tx) and markers.get(proposal.marker_id)?.dating == proposal.dating
      :declined => is_curator(tx)
      :withdrawn => proposal.person_id == tx.user_id
    }
  })

  kept_verdicts = tx.keeps_rule("a curator decides, and a proposer withdraws", settled_rightly)
  proved require kept_verdicts

  as_they_stood = revisions.all_changes(before.revisions, (_, _, new_revision) => {
    some(Revision { proposal, outcome: some(outcome) }) = new_revision else return true
    before.has_standing(proposal.marker_id, outcome.standing)
  })

  kept_standings = tx.keeps_rule("a revision is settled on the cores as they stand", as_they_stood)
  proved require kept_standings
}

// The indexes aren't unique, since older data may have two names with one key, and has to load.
fn name_rules(before: State, after: State, edit tx: saved_state.Tx) {
  State { markers, cores, .. } = after

  markers_differ = markers.all_new_values(
    before.markers,
    marker => copy marker.details.name,
    name => markers.count_by(it => it.name, names.key(name)) == 1,
  )

  cores_differ = cores.all_new_values(
    before.cores,
    core => copy core.details.name,
    name => cores.count_by(it => it.name, names.key(name)) == 1,
  )

  tx.guard_rule("a new name doesn't read the same as another", markers_differ and cores_differ)

  people_differ = after.names.all_changes(before.names, (_, _, new_name) => {
    name = new_name else return true
    after.names.count_by(it => it.name, names.key(name)) == 1
  })

  kept_people_apart = tx.keeps_rule("no change gives two people the same name", people_differ)
  proved require kept_people_apart
}

// What's already saved may stay as it is, and an older proposal may still be accepted.
fn reading_rules(before: State, after: State, edit tx: saved_state.Tx) {
  State { markers, cores, samples, revisions, .. } = after

  registered = markers.all_changes(before.markers, (_, old_marker, new_marker) => {
    marker = new_marker else return true
    old_marker is not none or names.is_readable(marker.dating.source)
  })

  proposed = revisions.all_changes(before.revisions, (_, old_revision, new_revision) => {
    revision = new_revision else return true
    old_revision is not none or names.is_readable(revision.proposal.dating.source)
  })

  kept_sources = tx.keeps_rule("a new source can be read", registered and proposed)
  proved require kept_sources

  of_people = after.names.all_new_values(before.names, name => copy name, names.is_readable)
  of_markers = markers.all_new_values(before.markers, it => copy it.details.name, names.is_readable)
  of_cores = cores.all_new_values(before.cores, it => copy it.details.name, names.is_readable)
  kept_names = tx.keeps_rule("a new name can be read", of_people and of_markers and of_cores)
  proved require kept_names

  of_samples = samples.all_changes(before.samples, (_, old_list, new_list) => {
    list = new_list else return true
    list.all(sample => {
      names.is_readable(sample.label)
        or (old_list is some(saved) and saved.any(it => it.label == sample.label))
    })
  })

  kept_labels = tx.keeps_rule("a new label can be read", of_samples)
  proved require kept_labels
}

// ## Running forward

fn State.can_date_every_core(self) -> Bool {
  claim result == @is_valid()

  for core in @cores.all().values() {
    if not @can_date(core.picks) or not @is_below_surface(core.details.year, core.picks) {
      return false
    }
  }

  true
}

// Whether these markers are all in the register, and each is deeper and older than the last.
pub fn State.can_date(self, picks: [Pick]) -> Bool {
  claim result == @is_in_order(picks)

  for i, pick in picks {
    marker = @markers.get(pick.marker_id) else return false
    if i == 0 { continue }
    above = @markers.get(picks[i - 1].marker_id) else return false
    if picks[i - 1].depth >= pick.depth or above.dating.age >= marker.dating.age { return false }
  }

  true
}

// Whether these markers are all deeper and older than the Surface that this year would give.
pub fn State.is_below_surface(self, year: Year?, picks: [Pick]) -> Bool {
  cored = year else return true
  picks.all(pick => {
    pick.depth > 0
      and @markers.get(pick.marker_id) is some(marker)
      and marker.dating.age > 1950 - cored
  })
}

// In every core, every cited marker is in the register, and a deeper one is always older. That goes
// for its Surface too.
pub spec fn State.is_valid(self) -> Bool {
  every id: Text {
    if @cores.row(id) is some(core) {
      @is_in_order(core.picks) and @is_below_surface(core.details.year, core.picks)
    }
  }
}

pub spec fn State.is_in_order(self, picks: [Pick]) -> Bool {
  every lower in 0..picks.size {
    @markers.row(picks[lower].marker_id) is some(older) and every upper in 0..lower {
      picks[upper].depth < picks[lower].depth
        and @markers.row(picks[upper].marker_id) is some(younger)
        and younger.dating.age < older.dating.age
    }
  }
}

pub proof fn new_state_is_valid() { claim State {}.is_valid() }
