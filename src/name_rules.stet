// The rules of the names of people, markers and cores: who sets them, and that they differ.
part of state

fn name_rules(before: State, after: State, edit tx: saved_state.Tx) {
  State { markers, cores, .. } = after

  only_own_name =
    after.names.all_changes(before.names, (member_id, _, _) => member_id == tx.user_id)
  kept_names =
    tx.keeps_rule("only a curator can set someone else's name", only_own_name or is_curator(tx))
  proved require kept_names

  // The indexes aren't unique, since older data may have two names with one key, and has to load.
  markers_differ = markers.all_new_values(
    before.markers,
    marker => copy marker.details.name,
    name => markers.count_by(it => it.name, names.key(name)) == 1,
  )

  cores_differ = cores.all_new_values(
    before.cores,
    core => copy core.details.name,
    name => cores.count_by(it => it.name, names.key(name)) == 1,
  )

  tx.guard_rule("a new name doesn't read the same as another", markers_differ and cores_differ)

  people_differ = after.names.all_changes(before.names, (_, _, new_name) => {
    name = new_name else return true
    after.names.count_by(it => it.name, names.key(name)) == 1
  })

  kept_people_apart = tx.keeps_rule("no change gives two people the same name", people_differ)
  proved require kept_people_apart
}
