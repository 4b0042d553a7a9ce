// The rules of a marker's record of its names. It has every change of name, it has nothing that
// didn't happen, and it's never edited.
part of state

fn rename_rules(before: State, after: State, edit tx: saved_state.Tx) {
  State { markers, renames, .. } = after

  renames_are_fixed = renames.all_changes(before.renames, (key, old_rename, _) => {
    old_rename is none or not markers.has(key.0)
  })

  kept_renames = tx.keeps_rule("a rename stands as long as its marker does", renames_are_fixed)
  proved require kept_renames

  renames_go_too = markers.all_changes(before.markers, (id, _, _) => {
    markers.has(id) or renames.count_under(id) == 0
  })

  kept_no_leftovers = tx.keeps_rule("a removed marker leaves no renames", renames_go_too)
  proved require kept_no_leftovers

  names_are_recorded = markers.all_changes(before.markers, (id, old_marker, new_marker) => {
    (some(previous), some(marker)) = (old_marker, new_marker) else return true
    marker.details.name == previous.details.name
      or renames.count_under(id) == before.renames.count_under(id) + 1
  })

  kept_record = tx.keeps_rule("a marker's new name is on its record, once", names_are_recorded)
  proved require kept_record

  renames_are_true = renames.all_changes(before.renames, (key, old_rename, new_rename) => {
    (none, some(rename)) = (old_rename, new_rename) else return true
    rename.was == before.markers.get(key.0)?.details.name
      and rename.now == markers.get(key.0)?.details.name
      and rename.was != rename.now
      and rename.person_id == tx.user_id
      and rename.at == tx.now
  })

  kept_truth = tx.keeps_rule("a new rename is true", renames_are_true)
  proved require kept_truth
}
