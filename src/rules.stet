// The rules that every change to the saved data has to keep, whichever mutation makes it. A change
// that broke one would save nothing, and `stet prove` shows that none does.
part of state

pub State is saved_state.Stored {
  keeps_members = true
  keeps_jobs = true
  staff_role = Role.curator.rank()  // The lowest rank for an export that takes `Staff`.

  fn rules(before: State, after: State, edit tx: saved_state.Tx) {
    // A new table won't compile until it's listed here.
    State { names, markers } = after
    is_curator = tx.role >= Role.curator.rank()

    only_own_name = names.all_changes(before.names, (member_id, _, _) => member_id == tx.user_id)
    tx.guard_rule("only a curator can set someone else's name", only_own_name or is_curator)

    registered_by_self = markers.all_changes(before.markers, (_, old_marker, new_marker) => {
      marker = new_marker else return true
      match old_marker {
        some(previous) => marker.registration == previous.registration
        none => marker.registration.person_id == tx.user_id
          and marker.registration.dating == marker.dating
      }
    })

    kept_registrations =
      tx.keeps_rule("a marker's registration is true, and stays as it is", registered_by_self)
    proved require kept_registrations
  }
}
