// The rules that every new source, name and label can be read.
part of state

// What's already saved may stay as it is, and an older proposal may still be accepted.
fn reading_rules(before: State, after: State, edit tx: saved_state.Tx) {
  State { markers, cores, samples, revisions, .. } = after

  registered = markers.all_changes(before.markers, (_, old_marker, new_marker) => {
    marker = new_marker else return true
    old_marker is not none or names.is_readable(marker.dating.source)
  })

  proposed = revisions.all_changes(before.revisions, (_, old_revision, new_revision) => {
    revision = new_revision else return true
    old_revision is not none or names.is_readable(revision.proposal.dating.source)
  })

  kept_sources = tx.keeps_rule("a new source can be read", registered and proposed)
  proved require kept_sources

  of_people = after.names.all_new_values(before.names, name => copy name, names.is_readable)
  of_markers = markers.all_new_values(before.markers, it => copy it.details.name, names.is_readable)
  of_cores = cores.all_new_values(before.cores, it => copy it.details.name, names.is_readable)
  kept_names = tx.keeps_rule("a new name can be read", of_people and of_markers and of_cores)
  proved require kept_names

  of_samples = samples.all_changes(before.samples, (_, old_list, new_list) => {
    list = new_list else return true
    list.all(sample => {
      names.is_readable(sample.label)
        or (old_list is some(saved) and saved.any(it => it.label == sample.label))
    })
  })

  kept_labels = tx.keeps_rule("a new label can be read", of_samples)
  proved require kept_labels
}
