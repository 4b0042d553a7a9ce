// The rules of a marker's entry in the register. Only a curator changes it, and its age changes
// only by an accepted revision.
part of state

fn marker_rules(before: State, after: State, edit tx: saved_state.Tx) {
  State { markers, .. } = after

  registered_by_self = markers.all_changes(before.markers, (_, old_marker, new_marker) => {
    marker = new_marker else return true
    match old_marker {
      some(previous) => marker.registration == previous.registration
      none =>
        marker.registration.person_id == tx.user_id and marker.registration.dating == marker.dating
    }
  })

  kept_registrations =
    tx.keeps_rule("a marker's registration is true, and stays as it is", registered_by_self)
  proved require kept_registrations

  only_curators = is_curator(tx) or markers.all_old_rows(before.markers, _ => false)
  kept_register = tx.keeps_rule("only a curator changes or removes a marker", only_curators)
  proved require kept_register

  only_by_revision = markers.all_changes(before.markers, (id, old_marker, new_marker) => {
    (some(previous), some(marker)) = (old_marker, new_marker) else return true
    marker.dating == previous.dating or is_accepted_now(before, after, id, marker)
  })

  kept_ages = tx.keeps_rule("an age changes only by an accepted revision", only_by_revision)
  proved require kept_ages
}

// Whether this change accepts a revision that proposed just this dating, for just this marker.
fn is_accepted_now(before: State, after: State, marker_id: Str, marker: Marker) -> Bool {
  id = marker.revision_id else return false
  (some(was), some(revision)) =
    (before.revisions.get(id), after.revisions.get(id)) else return false
  was.outcome is none
    and revision.outcome?.verdict == :accepted
    and revision.proposal.marker_id == marker_id
    and revision.proposal.dating == marker.dating
}
