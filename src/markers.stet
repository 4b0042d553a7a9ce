// The register of marker layers.
import calls { Edit, Seen }
import time
import server/backend { Tx, User }
import ../share/dating { Dating, is_in_the_future }
import ../share/effects { Bracket, Citation }
import ../share/names
import ./access
import ./account
import ./naming
import ./readable
import ./state { Core, Marker, MarkerDetails, Registration, Rename, Standing, State }

pub data ListedMarker { key id: Text, details: MarkerDetails, dating: Dating, core_count: Int }

// Gives the youngest first, as they lie in a core.
export query list(_: User, db: State) -> List<ListedMarker> {
  listed = db.markers.all().map(row => {
    (id, marker) = (row.key(), row.value())
    core_count = db.cores.count_by(it => it.marker, id)
    ListedMarker { id, details: marker.details, dating: marker.dating, core_count }
  })

  listed.sorted_by(marker => marker.dating.age)
}

pub data ShownRename { key id: Text, was: Text, now: Text, person: Text, at: Moment }

pub data MarkerPage {
  details: MarkerDetails,
  standing: Standing,
  edition: Int,
  first_dating: Dating,
  registrant: Text,
  registered_at: Moment,
  renames: List<ShownRename>,  // The newest first.
  may_edit: Bool,
}

export query one(user: User, db: State, id: Text) -> MarkerPage {
  claim if succeeds {
    db.is_standing_of(id, result.standing) and result.edition == db.edition_of(id)
  }

  claim if succeeds { are_renames_of(db, id, result.renames) }

  Marker { details, registration, .. } = access.marker(db, user, id)
  MarkerPage {
    details,
    standing: standing(db, id),
    edition: db.edition_of(id),
    first_dating: registration.dating,
    registrant: account.name_of(db, registration.person_id),
    registered_at: registration.at,
    renames: renames_of(db, id),
    may_edit: access.may_edit_markers(user),
  }
}

fn renames_of(db: State, marker_id: Str) -> List<ShownRename> {
  claim are_renames_of(db, marker_id, result)

  rows = db.renames.all().under(marker_id).reversed().to_list()
  rows.map(((key, saved)) => {
    Rename { was, now, person_id, at } = saved
    ShownRename { id: key.1, was, now, person: account.name_of(db, person_id), at }
  })
}

// Whether this has every rename of the marker, as it was saved, and no other.
spec fn are_renames_of(db: State, marker_id: Str, listed: [ShownRename]) -> Bool {
  has_all = every id: Text {
    if db.renames.row((marker_id, id)) is not none { listed.any(shown => shown.id == id) }
  }

  has_all and every shown in listed {
    db.renames.row((marker_id, shown.id)) is some(saved)
      and (shown.was, shown.now, shown.at) == (saved.was, saved.now, saved.at)
      and shown.person == (db.names.row(saved.person_id) else "")
  }
}

// The marker's dating and the cores that cite it, as they are now.
pub fn standing(db: State, id: Str) -> Standing {
  claim db.is_standing_of(id, result)

  marker = db.markers.get(id) else panic("a marker that has revisions is never removed")
  citing = db.cores.all_with_key(it => it.marker, id).to_list()
  citations = citing.map(((core_id, core)) => citation(db, id, core_id, core))
  Standing {
    dating: marker.dating,
    citations: citations.sorted_by(it => names.order(it.core_name)),
  }
}

fn citation(db: State, marker_id: Str, core_id: Str, core: Core) -> Citation {
  claim result.core_id == core_id
  claim if db.cores.row(core_id) == core { db.is_citation_of(marker_id, result) }

  ties = db.ties_in(core)
  position = ties.find_where(tie => tie.marker_id == marker_id) else panic("the core cites it")
  Citation {
    core_id,
    core_name: core.details.name,
    owner: account.name_of(db, core.owner_id),
    bracket: Bracket.around(ties, position),
  }
}

// Returns the new marker's id.
export mutation add(
  user: User,
  edit db: State,
  edit tx: Tx,
  details: MarkerDetails,
  dating: Dating,
) -> Text {
  id = tx.new_id()
  naming.check_marker(db, id, details.name)
  check_dating(dating, tx.now)
  registration = Registration { dating, person_id: user.id, at: tx.now }
  db.markers.insert(id, Marker { details, dating, registration })
  id
}

// The age isn't among the details, since it changes only by a revision.
export mutation describe(
  user: User,
  edit db: State,
  edit tx: Tx,
  id: Text,
  change: Edit<MarkerDetails>,
) -> MarkerDetails {
  marker = access.marker_to_edit(db, user, id)
  details = change.over(marker.details)
  (was, now) = (marker.details.name, details.name)
  naming.check_marker(db, id, now)
  if now != was {
    db.renames.insert((id, tx.new_id()), Rename { was, now, person_id: user.id, at: tx.now })
  }

  db.markers.put(id, Marker { ..marker, details })
  details
}

// This is for an entry that was a mistake, so nothing may refer to it.
export mutation remove(user: User, edit db: State, id: Text, seen: Seen<MarkerDetails>) {
  seen.check_unchanged(access.marker_to_edit(db, user, id).details)
  for core in db.cores.all().values() {
    if core.cites(id) {
      fail calls.invalid("{core.details.name} cites this marker, so it has to stay.")
    }
  }

  if db.revisions.count_by(it => it.marker, id) > 0 {
    fail calls.invalid("This marker has revisions on record, so it has to stay.")
  }

  _ = db.renames.remove_range(:under(id))
  db.markers.remove(id)
}

pub fn check_dating(dating: Dating, now: Moment) {
  if is_in_the_future(dating.age, time.date(now).year) {
    fail calls.invalid("That's in the future. Ages count back from 1950.", field: "age")
  }

  readable.check_source(dating.source)
}
