// The rules of a core's history. It has every change to the core's ages, its year, its samples or
// its owner, it has nothing that didn't happen, and it's never edited.
part of state

fn history_rules(before: State, after: State, edit tx: saved_state.Tx) {
  State { cores, markers, history, .. } = after

  history_is_fixed = history.all_changes(before.history, (key, old_entry, _) => {
    old_entry is none or not cores.has(key.0)
  })

  kept_entries = tx.keeps_rule("a core's history stands as long as the core does", history_is_fixed)
  proved require kept_entries

  history_goes_too =
    cores.all_changes(before.cores, (id, _, _) => cores.has(id) or history.count_under(id) == 0)
  kept_no_leftovers = tx.keeps_rule("a deleted core leaves no history", history_goes_too)
  proved require kept_no_leftovers

  ages_are_recorded = markers.all_changes(before.markers, (id, old_marker, new_marker) => {
    (some(previous), some(marker)) = (old_marker, new_marker) else return true
    years = marker.dating.age - previous.dating.age
    if years == 0 { return true }
    revision_id = marker.revision_id else return false
    change = AgeChange { revision_id, marker_name: marker.details.name, years }
    cores.all_with_key(it => it.marker, id).keys().all(core_id => {
      has_new_entry(before, after, core_id, it => it == :age_changed(change))
    })
  })

  kept_ages =
    tx.keeps_rule("a new age is in the history of each core that it shifts", ages_are_recorded)
  proved require kept_ages

  changes_are_recorded = cores.all_changes(before.cores, (id, old_core, new_core) => {
    core = new_core else return true
    has_start = old_core is not none or has_new_entry(before, after, id, it => it is :added)
    has_owner = (old_core?.owner_id else core.owner_id) == core.owner_id
      or has_new_entry(before, after, id, it => it is :handed_over(_))
    has_depths = are_same_depths(old_core?.picks else [], core.picks)
      or has_new_entry(before, after, id, it => it is :depths_changed(_))
    has_start and has_owner and has_depths
  })

  tx.guard_rule("a core's new depths or new owner are in its history", changes_are_recorded)

  years_are_recorded = cores.all_changes(before.cores, (id, old_core, new_core) => {
    core = new_core else return true
    old_core?.details.year == core.details.year
      or has_new_entry(before, after, id, it => it is :year_changed(_))
  })

  kept_years = tx.keeps_rule("a core's new year is in its history", years_are_recorded)
  proved require kept_years

  samples_are_recorded = after.samples.all_changes(before.samples, (id, _, _) => {
    not cores.has(id) or has_new_entry(before, after, id, it => it is :samples_changed(_))
  })

  kept_samples = tx.keeps_rule("a core's new samples are in its history", samples_are_recorded)
  proved require kept_samples

  entries_are_true = history.all_changes(before.history, (key, old_entry, new_entry) => {
    (none, some(entry)) = (old_entry, new_entry) else return true
    entry.person_id == tx.user_id
      and entry.at == tx.now
      and has_happened(before, after, key.0, entry.event)
  })

  tx.guard_rule("a new entry in a history is true", entries_are_true)

  // The proofs of these two rest on no core's citing a marker twice.
  if not tx.skips_proof {
    proved require if before.is_valid() { changes_are_recorded }
    proved require if before.is_valid() { entries_are_true }
  }
}

pub fn are_same_depths(one: [Pick], other: [Pick]) -> Bool {
  one.all(pick => other.has(pick)) and other.all(pick => one.has(pick))
}

// Whether this very change did to the core what the event says.
fn has_happened(before: State, after: State, core_id: Str, event: Event) -> Bool {
  core = after.cores.get(core_id) else return false
  previous = before.cores.get(core_id) else Core { ..core, picks: [] }
  match event {
    :added => not before.cores.has(core_id)
    :depths_changed(listed) =>
      not listed.is_empty() and before.lists_moves(previous.picks, core.picks, listed)
    :age_changed(change) => {
      // `get` would copy the whole review, once for each core in it.
      marker_id =
        after.revisions.read(change.revision_id, it => copy it.proposal.marker_id) else return false
      (some(was), some(marker)) =
        (before.markers.get(marker_id), after.markers.get(marker_id)) else return false
      core.cites(marker_id)
        and marker.revision_id == change.revision_id
        and change.marker_name == marker.details.name
        and change.years == marker.dating.age - was.dating.age
        and change.years != 0
    }
    :handed_over(name) =>
      core.owner_id != previous.owner_id and name == (after.names.get(core.owner_id) else "")
    :samples_changed(changes) => not changes.is_empty()
      and changes == SampleChanges.between(before.samples_in(core_id), after.samples_in(core_id))
    :year_changed(YearChange { was, now }) =>
      was != now and was == before.cores.get(core_id)?.details.year and now == core.details.year
  }
}

// Whether `listed` has each marker that was added, moved or removed, and nothing else. This judges
// history.depth_changes, so it mustn't call that.
pub fn State.lists_moves(self, was: [Pick], now: [Pick], listed: [DepthChange]) -> Bool {
  was.all(pick => @is_accounted_for(pick, was, now, listed))
    and now.all(pick => @is_accounted_for(pick, was, now, listed))
    and listed.all(move => @is_real_move(move, was, now))
}

pub fn State.is_accounted_for(
  self,
  pick: Pick,
  was: [Pick],
  now: [Pick],
  listed: [DepthChange],
) -> Bool {
  (was.has(pick) and now.has(pick)) or listed.has(@move_of(pick, was, now))
}

pub fn State.is_real_move(self, move: DepthChange, was: [Pick], now: [Pick]) -> Bool {
  was.any(pick => not now.has(pick) and move == @move_of(pick, was, now))
    or now.any(pick => not was.has(pick) and move == @move_of(pick, was, now))
}

pub fn State.move_of(self, pick: Pick, was: [Pick], now: [Pick]) -> DepthChange {
  DepthChange {
    marker_name: @markers.get(pick.marker_id)?.details.name else "",
    was: was.first_where(it => it.marker_id == pick.marker_id)?.depth,
    now: now.first_where(it => it.marker_id == pick.marker_id)?.depth,
  }
}

// Whether this change adds such an event to the core's history.
pub spec fn is_recorded(
  before: State,
  after: State,
  core_id: Str,
  is_wanted: pure fn(Event) -> Bool,
) -> Bool {
  any key: (Text, Text) {
    key.0 == core_id
      and before.history.row(key) is none
      and after.history.row(key) is some(entry)
      and is_wanted(entry.event)
  }
}

// New entries come last, so this seldom reads more than one.
fn has_new_entry(
  before: State,
  after: State,
  core_id: Str,
  is_wanted: pure fn(Event) -> Bool,
) -> Bool {
  claim result == is_recorded(before, after, core_id, is_wanted)

  for row in after.history.all().under(core_id).reversed() {
    if is_wanted(row.value().event) and not before.history.has(row.key()) { return true }
  }

  false
}
