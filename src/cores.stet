// Sediment cores, and the depths at which they contain each marker.
import calls { Edit, Seen }
import time
import server/backend { Tx, User }
import ../share/age_model { Tie, first_reversal }
import ../share/names
import ../share/sample_list { Sample }
import ../share/surface { Year, with_surface }
import ./access
import ./account
import ./history
import ./naming
import ./state { Core, CoreDetails, Pick, State, YearChange }

// A core, with its markers at their present ages. They begin with Surface if it has a year.
pub data DatedCore {
  key id: Text,
  details: CoreDetails,
  owner: Text,
  is_mine: Bool,
  ties: List<Tie>,
}

pub fn dated(db: State, user: User, id: Str, core: Core) -> DatedCore {
  claim is_dated(db, user, id, core, result)

  DatedCore {
    id,
    details: core.details,
    owner: account.name_of(db, core.owner_id),
    is_mine: access.owns(user, core),
    ties: db.ties_in(core),
  }
}

spec fn is_dated(db: State, user: User, id: Str, core: Core, shown: DatedCore) -> Bool {
  shown.id == id
    and shown.details == core.details
    and shown.is_mine == (core.owner_id == user.id)
    and db.are_ties_in(core, shown.ties)
}

// Gives them in the order of their names.
export query list(user: User, db: State) -> List<DatedCore> {
  claim succeeds and every shown in result {
    db.cores.row(shown.id) is some(core) and is_dated(db, user, shown.id, core, shown)
  }

  listed = db.cores.all().map(row => dated(db, user, row.key(), row.value()))
  listed.sorted_by(core => names.order(core.details.name))
}

// What an owner sees as they edit a core, or decide to delete it.
pub data Contents { id: Text, details: CoreDetails, picks: List<Pick>, samples: List<Sample> = [] }

fn contents(db: State, id: Str, core: Core) -> Contents {
  Contents { id, details: core.details, picks: core.picks, samples: db.samples_in(id) }
}

pub data CorePage {
  core: DatedCore,
  contents: Contents,
  sources: List<Text>,  // One for each of the core's markers.
  was_taken: Bool,
}

export query one(user: User, db: State, id: Text) -> CorePage {
  claim succeeds == (db.cores.row(id) is not none)
  claim if succeeds {
    db.cores.row(id) is some(core) and is_dated(db, user, id, core, result.core)
  }

  claim if succeeds { result.contents.samples == (db.samples.row(id) else []) }

  core = access.core(db, user, id)
  CorePage {
    core: dated(db, user, id, core),
    contents: contents(db, id, core),
    sources: sources(db, user, core),
    was_taken: core.was_taken,
  }
}

fn sources(db: State, user: User, core: Core) -> List<Text> {
  var found = List<Text>()
  if core.details.year is some(year) { found.push(surface.dating_of(year).source) }
  for pick in core.picks {
    found.push(access.marker(db, user, pick.marker_id).dating.source)
  }

  found
}

export query to_edit(user: User, db: State, id: Text) -> Contents {
  contents(db, id, access.own_core(db, user, id))
}

// Returns the new core's id.
export mutation add(user: User, edit db: State, edit tx: Tx, details: CoreDetails) -> Text {
  claim if succeeds {
    db.cores.row(result)?.details == details and has_begun(details.year, tx.now)
  }

  id = tx.new_id()
  naming.check_core(db, id, details.name)
  core = Core { owner_id: user.id, details }
  check_year(db, core, tx.now)
  db.cores.insert(id, core)
  history.record(edit db, edit tx, id, :added)
  record_year(edit db, edit tx, id, none, details.year)
  id
}

export mutation describe(
  user: User,
  edit db: State,
  edit tx: Tx,
  id: Text,
  change: Edit<CoreDetails>,
) -> CoreDetails {
  // Nothing else that an age rests on moves: no depth, no sample, no marker and no other core.
  claim if succeeds {
    (old db).cores.row(id) is some(saved)
      and change.over(saved.details) returns typed
      and db.cores.row(id) == Core { ..saved, details: typed }
      and db.cores.differs_only_at((old db).cores, id)
      and identical(db.markers, (old db).markers)
      and identical(db.samples, (old db).samples)
  }

  // A new year is one entry in the history, and any other detail is none.
  claim if succeeds {
    added = if result.year == (old db).cores.row(id)?.details.year { 0 } else { 1 }
    db.history.count_under(id) == (old db).history.count_under(id) + added
  }

  // An owner whose form is up to date, and who keeps the name, is refused only a year that's in the
  // future or that would turn the core backward.
  claim if (old db).is_valid()
      and (old db).cores.row(id) is some(saved)
      and saved.owner_id == user.id
      and change.over(saved.details) returns typed
      and typed.name == saved.details.name {
    succeeds
      == (has_begun(typed.year, tx.now) and (old db).is_below_surface(typed.year, saved.picks))
  }

  claim if succeeds { has_begun(result.year, tx.now) }

  var core = access.own_core(db, user, id)
  old_year = core.details.year
  core.details = change.over(core.details)
  naming.check_core(db, id, core.details.name)
  check_year(db, core, tx.now)
  db.cores.put(id, core)
  record_year(edit db, edit tx, id, old_year, core.details.year)
  core.details
}

spec fn has_begun(year: Year?, now: Moment) -> Bool {
  if year is some(cored) { cored <= time.date(now).year }
}

fn check_year(db: State, core: Core, now: Moment) {
  year = core.details.year else return
  if year > time.date(now).year {
    fail calls.invalid("That year is in the future.", field: "year")
  }

  if first_reversal(db.ties_in(core)) is some(reversal) {
    fail calls.invalid(reversal.problem(), field: "year")
  }
}

fn record_year(edit db: State, edit tx: Tx, id: Str, was: Year?, now: Year?) {
  if was != now {
    history.record(edit db, edit tx, id, :year_changed(YearChange { was, now }))
  }
}

// All of a core's depths are saved together, since moving them one at a time might have to pass
// through an order that runs backward. They may come in any order.
export mutation set_depths(
  user: User,
  edit db: State,
  edit tx: Tx,
  id: Text,
  change: Edit<List<Pick>>,
) -> List<Pick> {
  claim if succeeds {
    (old db).cores.row(id) is some(saved)
      and change.over(saved.picks) returns typed
      and is_permutation(result, typed)
      and db.cores.row(id)?.picks == result
  }

  // An owner whose form is up to date is refused only depths that would run backward.
  claim if (old db).cores.row(id) is some(saved)
      and saved.owner_id == user.id
      and change.over(saved.picks) returns typed {
    sorted = typed.sorted_by(pick => pick.depth)
    succeeds
      == ((old db).is_in_order(sorted) and (old db).is_below_surface(saved.details.year, sorted))
  }

  core = access.own_core(db, user, id)
  picks = change.over(core.picks).sorted_by(pick => pick.depth)
  check_depths(db, core.details.year, picks)
  changes = history.depth_changes(db, core.picks, picks)
  if not changes.is_empty() {
    history.record(edit db, edit tx, id, :depths_changed(changes))
  }

  db.cores.put(id, Core { ..core, picks })
  picks
}

fn check_depths(db: State, year: Year?, picks: [Pick]) {
  if picks.any(pick => not db.markers.has(pick.marker_id)) {
    fail calls.invalid("One of those markers is no longer in the register.")
  }

  if Set.of(picks.map(pick => pick.marker_id)).size < picks.size {
    fail calls.invalid("A marker can be at only one depth in a core.")
  }

  if first_reversal(with_surface(year, db.ties(picks))) is some(reversal) {
    fail calls.invalid(reversal.problem())
  }
}

// allow(mass-assignment): the samples in `seen` are only compared.
export mutation delete(user: User, edit db: State, seen: Seen<Contents>) {
  id = seen.value.id
  core = access.core_to_delete(db, user, id)
  seen.check_unchanged(contents(db, id, core))
  history.erase(edit db, id)
  db.samples.remove(id)
  db.cores.remove(id)
}
