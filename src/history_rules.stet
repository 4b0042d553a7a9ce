// The rules of a core's history. It has every change to the core's ages or its owner, it has
// nothing that didn't happen, and it's never edited.
part of state

fn history_rules(before: State, after: State, edit tx: saved_state.Tx) {
  State { cores, markers, history, .. } = after

  history_is_fixed = history.all_changes(before.history, (key, old_entry, _) => {
    old_entry is none or not cores.has(key.0)
  })

  kept_entries = tx.keeps_rule("a core's history stands as long as the core does", history_is_fixed)
  proved require kept_entries

  history_goes_too =
    cores.all_changes(before.cores, (id, _, _) => cores.has(id) or history.count_under(id) == 0)
  kept_no_leftovers = tx.keeps_rule("a deleted core leaves no history", history_goes_too)
  proved require kept_no_leftovers

  shifts_are_recorded = markers.all_changes(before.markers, (id, old_marker, new_marker) => {
    (some(previous), some(marker)) = (old_marker, new_marker) else return true
    years = marker.dating.age - previous.dating.age
    if years == 0 { return true }
    revision_id = marker.revision_id else return false
    shift = Shift { revision_id, marker_name: marker.details.name, years }
    cores
      .all_with_key(it => it.marker, id)
      .keys()
      .all(core_id => { has_new_entry(before, after, core_id, :shifted(shift)) })
  })

  kept_shifts =
    tx.keeps_rule("a new age is in the history of each core that it shifts", shifts_are_recorded)
  proved require kept_shifts
}

// New entries come last, so this seldom reads more than one.
fn has_new_entry(before: State, after: State, core_id: Str, event: Event) -> Bool {
  claim result == is_recorded(before, after, core_id, event)

  for row in after.history.all().under(core_id).reversed() {
    if row.value().event == event and not before.history.has(row.key()) { return true }
  }

  false
}

pub spec fn is_recorded(before: State, after: State, core_id: Str, event: Event) -> Bool {
  any key: (Text, Text) {
    key.0 == core_id and before.history.row(key) is none and after.history.row(key)?.event == event
  }
}
