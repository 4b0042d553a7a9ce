// Refuses a name that a marker or a core can't be given, at its field.
import calls
import ../share/names
import ./readable
import ./state { State }

pub fn check_marker(db: State, id: Str, name: Str) {
  check(
    id,
    name,
    db.markers.all_with_key(it => it.name, names.key(name)).keys(),
    marker_id => db.markers.get(marker_id)?.details.name,
    taken => "{taken} is already in the register.",
  )
}

pub fn check_core(db: State, id: Str, name: Str) {
  check(
    id,
    name,
    db.cores.all_with_key(it => it.name, names.key(name)).keys(),
    core_id => db.cores.get(core_id)?.details.name,
    taken => "There's already a core called {taken}.",
  )
}

fn check(
  id: Str,
  name: Str,
  namesakes: [Text],  // The ids of those whose names read as this one does.
  saved_name: fn(Str) -> Text?,
  refusal: fn(Str) -> Text,
) {
  // Older data may have twins, or a name that shows nothing, and each may keep it as it is.
  if saved_name(id) == name { return }
  readable.check_name(name)
  other_id = namesakes.first_where(it => it != id) else return
  taken = saved_name(other_id) else panic("an index has only saved rows")
  fail calls.invalid(refusal(taken), field: "name")
}
