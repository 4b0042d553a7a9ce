// The register of marker layers.
import calls
import time
import unicode
import server/backend { Tx, User }
import ../share/dating { Dating, is_in_the_future }
import ./state { Marker, MarkerDetails, Registration, State }

pub data ListedMarker { key id: Text, details: MarkerDetails, dating: Dating }

// Gives the youngest first, as they lie in a core.
export query list(_: User, db: State) -> List<ListedMarker> {
  listed = db.markers.all().map(row => {
    marker = row.value()
    ListedMarker { id: row.key(), details: marker.details, dating: marker.dating }
  })

  listed.sorted_by(marker => marker.dating.age)
}

// Returns the new marker's id.
export mutation add(
  user: User,
  edit db: State,
  edit tx: Tx,
  details: MarkerDetails,
  dating: Dating,
) -> Text {
  id = tx.new_id()
  check_name_is_free(db, id, details.name)
  check_is_past(dating, tx.now)
  registration = Registration { dating, person_id: user.id, at: tx.now }
  db.markers.insert(id, Marker { details, dating, registration })
  id
}

fn check_name_is_free(db: State, id: Str, name: Str) {
  (holder_id, holder) = db.markers.find(it => it.name, unicode.name_key(name)) else return
  if holder_id != id {
    fail calls.invalid("{holder.details.name} is already in the register.", field: "name")
  }
}

pub fn check_is_past(dating: Dating, now: Moment) {
  if is_in_the_future(dating.age, time.date(now).year) {
    fail calls.invalid("That's in the future. Ages count back from 1950.", field: "age")
  }
}
