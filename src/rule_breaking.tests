// What the *_rules.tests files share. They break each of the store's rules on purpose. The
// mutations never do, so nothing else would notice if a rule were weakened or removed.
import server/saved_state
import ../share/age_model { Depth, Tie }
import ../share/dating { Age, Dating }
import ../share/effects { Bracket, Citation }
import ../share/sample_list { SampleChanges, read_list }
import ../share/surface { Year }
import ./roles { Role }
import ./state {
  AgeChange, Core, CoreDetails, DepthChange, Entry, Event, Marker, MarkerDetails, Name, Outcome,
  Pick, Proposal, Registration, Rename, Revision, Standing, State, Verdict, YearChange,
}

// ## Trying a change

// Returns the name of the rule that stops this edit, if any does. Cy is the only curator.
pub fn broken_rule(user_id: Str, make_edit: fn(edit State)) -> Text? {
  broken_rule_from(base_state(), user_id, make_edit)
}

pub fn broken_rule_from(before: State, user_id: Str, make_edit: fn(edit State)) -> Text? {
  var tx = tx_of(user_id)
  broken_rule_in(edit tx, before, make_edit)
}

pub fn broken_rule_in(edit tx: saved_state.Tx, before: State, make_edit: fn(edit State)) -> Text? {
  var after = copy before
  make_edit(edit after)
  saved_state.run_rules(before, after, edit tx)
  tx.broken_rule.map(rule => "{rule.text()}")
}

pub fn tx_of(user_id: Str) -> saved_state.Tx {
  role = if user_id == "cy" { Role.curator } else { Role.researcher }
  saved_state.fake_tx(user_id, Moment.epoch(), role.rank())
}

// ## States to start from

// Ann's core "lake" has the markers "upper" and "lower", and no year or samples. Bo has proposed
// four ages for "upper", and withdrawn one.
pub fn base_state() -> State {
  var db = State {}
  db.markers.insert("upper", marker_by("ann", "Upper", 1_000))
  db.markers.insert("lower", marker_by("ann", "Lower", 2_000))
  db.cores.insert("lake", core_of("ann", 10, 20))
  db.history.insert(("lake", "1"), added_by("ann"))
  db.revisions.insert("small", proposal_by("bo", 1_500))
  db.revisions.insert("large", proposal_by("bo", 2_000))
  db.revisions.insert("same", proposal_by("bo", 1_000))
  db.revisions.insert("closed", proposal_by("bo", 1_200))
  settle(edit db, "closed", "bo", :withdrawn)
  db
}

pub fn state_with_samples() -> State {
  var db = base_state()
  paste(edit db, "ann", "A; 10\nB; 15\nC; 20")
  db
}

pub fn cored_in(year: Year) -> State {
  var db = base_state()
  set_year(edit db, "ann", year)
  db
}

// ## Markers

pub fn dated(age: Age) -> Dating { Dating { age, uncertainty: 10, source: "A paper" } }

pub fn marker_by(person_id: Str, name: Name, age: Age) -> Marker {
  registration = Registration { dating: dated(age), person_id, at: Moment.epoch() }
  Marker { details: MarkerDetails { name }, dating: dated(age), registration }
}

pub fn redate(edit db: State, marker_id: Str, age: Age, revision_id: Text?) {
  _ = db.markers.update(marker_id, marker => {
    marker.dating = dated(age)
    marker.revision_id = revision_id
  })
}

pub fn renamed_by_cy(was: Str, now: Str) -> Rename {
  Rename { was, now, person_id: "cy", at: Moment.epoch() }
}

// Gives a marker these details as Cy, and puts any new name on its record.
pub fn describe(edit db: State, id: Str, details: MarkerDetails) {
  marker = db.markers.get(id) else panic("no such marker")
  if details.name != marker.details.name {
    db.renames.insert((Text(id), "1"), renamed_by_cy(marker.details.name, details.name))
  }

  db.markers.put(id, Marker { ..marker, details })
}

// ## Cores and their histories

pub fn core_of(owner_id: Str, upper: Depth, lower: Depth) -> Core {
  picks = [Pick { marker_id: "upper", depth: upper }, Pick { marker_id: "lower", depth: lower }]
  Core { owner_id, details: CoreDetails { name: "{owner_id}'s core" }, picks }
}

pub fn added_by(person_id: Str) -> Entry { Entry { event: :added, person_id, at: Moment.epoch() } }

pub fn note(edit db: State, core_id: Str, person_id: Str, event: Event) {
  key = (Text(core_id), "{db.history.size() + 1}")
  db.history.insert(key, Entry { event, person_id, at: Moment.epoch() })
}

pub fn moved(marker_name: Str, was: Depth?, now: Depth?) -> DepthChange {
  DepthChange { marker_name, was, now }
}

pub fn age_changed(revision_id: Str, years: Int) -> Event {
  :age_changed(AgeChange { revision_id, marker_name: "Upper", years })
}

// Moves the lower marker in Ann's core, and says so in its history.
pub fn move_lower(edit db: State, person_id: Str, depth: Depth) {
  db.cores.put("lake", core_of("ann", 10, depth))
  note(edit db, "lake", person_id, :depths_changed([moved("Lower", 20, depth)]))
}

pub fn add_pond(edit db: State, person_id: Str) {
  db.cores.put("pond", Core { owner_id: person_id, details: CoreDetails { name: "Pond" } })
  note(edit db, "pond", person_id, :added)
}

pub fn hand_to_bo(edit db: State, person_id: Str) {
  _ = db.cores.update("lake", core => { core.owner_id = "bo" })
  note(edit db, "lake", person_id, :handed_over(""))
}

// Replaces the samples in Ann's core, and says so in its history.
pub fn paste(edit db: State, person_id: Str, lines: Str) {
  samples = read_list(lines) catch _ { panic("these are good lines") }
  changes = SampleChanges.between(db.samples_in("lake"), samples)
  db.samples.put("lake", samples)
  note(edit db, "lake", person_id, :samples_changed(changes))
}

pub fn put_year(edit db: State, core_id: Str, year: Year?) {
  _ = db.cores.update(core_id, core => { core.details.year = year })
}

// Gives Ann's core this year, and says so in its history.
pub fn set_year(edit db: State, person_id: Str, year: Year?) {
  was = db.cores.get("lake")?.details.year
  put_year(edit db, "lake", year)
  note(edit db, "lake", person_id, :year_changed(YearChange { was, now: year }))
}

// ## Revisions

pub fn proposal_by(person_id: Str, age: Age) -> Revision {
  Revision {
    proposal: Proposal {
      marker_id: "upper",
      dating: dated(age),
      reason: "",
      made_against: dated(1_000),
      person_id,
      at: Moment.epoch(),
    },
  }
}

// How the marker "upper" stands in `base_state`.
pub fn upper_standing() -> Standing {
  bracket = Bracket {
    above: none,
    tie: Tie { marker_id: "upper", name: "Upper", depth: 10, age: 1_000, uncertainty: 10 },
    below: Tie { marker_id: "lower", name: "Lower", depth: 20, age: 2_000, uncertainty: 10 },
  }

  citation = Citation { core_id: "lake", core_name: "ann's core", owner: "", bracket }
  Standing { dating: dated(1_000), citations: [citation] }
}

pub fn settle(edit db: State, id: Str, person_id: Str, verdict: Verdict) {
  settle_on(edit db, id, person_id, verdict, upper_standing())
}

pub fn settle_on(edit db: State, id: Str, person_id: Str, verdict: Verdict, standing: Standing) {
  outcome = Outcome { verdict, note: "", standing, person_id, at: Moment.epoch() }
  _ = db.revisions.update(id, revision => { revision.outcome = outcome })
  db.sample_shifts.put(id, [])
}

pub fn accept(edit db: State, id: Str, person_id: Str, age: Age) {
  settle(edit db, id, person_id, :accepted)
  redate(edit db, "upper", age, id)
  note(edit db, "lake", person_id, age_changed(id, age - 1_000))
}
