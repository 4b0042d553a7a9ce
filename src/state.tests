// These tests break each rule in rules.stet on purpose. The mutations never do, so nothing else
// would notice if a rule were weakened or removed.
import ../share/effects { Bracket }
import ../share/spans { Span }

fn dated(age: dating.Age) -> Dating { Dating { age, uncertainty: 10, source: "A paper" } }

fn marker_by(person_id: Str, name: Name, age: dating.Age) -> Marker {
  registration = Registration { dating: dated(age), person_id, at: Moment.epoch() }
  Marker { details: MarkerDetails { name }, dating: dated(age), registration }
}

fn core_of(owner_id: Str, upper: Depth, lower: Depth) -> Core {
  picks = [Pick { marker_id: "upper", depth: upper }, Pick { marker_id: "lower", depth: lower }]
  Core { owner_id, details: CoreDetails { name: "{owner_id}'s core" }, picks }
}

fn added_by(person_id: Str) -> Entry { Entry { event: :added, person_id, at: Moment.epoch() } }

fn proposal_by(person_id: Str, age: dating.Age) -> Revision {
  Revision {
    proposal: Proposal {
      marker_id: "upper",
      dating: dated(age),
      reason: "",
      made_against: dated(1_000),
      person_id,
      at: Moment.epoch(),
    },
  }
}

// How the marker "upper" stands in `sample_state`.
fn upper_standing() -> Standing {
  bracket = Bracket {
    above: none,
    tie: Tie { marker_id: "upper", name: "Upper", depth: 10, age: 1_000, uncertainty: 10 },
    below: Tie { marker_id: "lower", name: "Lower", depth: 20, age: 2_000, uncertainty: 10 },
  }

  citation = Citation { core_id: "lake", core_name: "ann's core", owner: "", bracket }
  Standing { dating: dated(1_000), citations: [citation] }
}

fn settle(edit db: State, id: Str, person_id: Str, verdict: Verdict) {
  settle_on(edit db, id, person_id, verdict, upper_standing())
}

fn settle_on(edit db: State, id: Str, person_id: Str, verdict: Verdict, standing: Standing) {
  outcome = Outcome { verdict, note: "", standing, person_id, at: Moment.epoch() }
  _ = db.revisions.update(id, revision => { revision.outcome = outcome })
  db.sample_shifts.put(id, [])
}

fn redate(edit db: State, marker_id: Str, age: dating.Age, revision_id: Text?) {
  _ = db.markers.update(marker_id, marker => {
    marker.dating = dated(age)
    marker.revision_id = revision_id
  })
}

fn accept(edit db: State, id: Str, person_id: Str, age: dating.Age) {
  settle(edit db, id, person_id, :accepted)
  redate(edit db, "upper", age, id)
  note(edit db, "lake", person_id, age_changed(id, age - 1_000))
}

fn age_changed(revision_id: Str, years: Int) -> Event {
  :age_changed(AgeChange { revision_id, marker_name: "Upper", years })
}

fn note(edit db: State, core_id: Str, person_id: Str, event: Event) {
  key = (Text(core_id), "{db.history.size() + 1}")
  db.history.insert(key, Entry { event, person_id, at: Moment.epoch() })
}

// Moves the lower marker in Ann's core, and says so in its history.
fn move_lower(edit db: State, person_id: Str, depth: Depth) {
  db.cores.put("lake", core_of("ann", 10, depth))
  note(edit db, "lake", person_id, :depths_changed([moved("Lower", 20, depth)]))
}

fn moved(marker_name: Str, was: Depth?, now: Depth?) -> DepthChange {
  DepthChange { marker_name, was, now }
}

fn renamed_by_cy(was: Str, now: Str) -> Rename {
  Rename { was, now, person_id: "cy", at: Moment.epoch() }
}

// Gives a marker these details as Cy, and puts any new name on its record.
fn describe(edit db: State, id: Str, details: MarkerDetails) {
  marker = db.markers.get(id) else panic("no such marker")
  if details.name != marker.details.name {
    db.renames.insert((Text(id), "1"), renamed_by_cy(marker.details.name, details.name))
  }

  db.markers.put(id, Marker { ..marker, details })
}

fn add_pond(edit db: State, person_id: Str) {
  db.cores.put("pond", Core { owner_id: person_id, details: CoreDetails { name: "Pond" } })
  note(edit db, "pond", person_id, :added)
}

fn hand_to_bo(edit db: State, person_id: Str) {
  _ = db.cores.update("lake", core => { core.owner_id = "bo" })
  note(edit db, "lake", person_id, :handed_over(""))
}

fn sample_state() -> State {
  var sample = State {}
  sample.markers.insert("upper", marker_by("ann", "Upper", 1_000))
  sample.markers.insert("lower", marker_by("ann", "Lower", 2_000))
  sample.cores.insert("lake", core_of("ann", 10, 20))
  sample.history.insert(("lake", "1"), added_by("ann"))
  sample.revisions.insert("small", proposal_by("bo", 1_500))
  sample.revisions.insert("large", proposal_by("bo", 2_000))
  sample.revisions.insert("same", proposal_by("bo", 1_000))
  sample.revisions.insert("closed", proposal_by("bo", 1_200))
  settle(edit sample, "closed", "bo", :withdrawn)
  sample
}

// Returns the name of the rule that stops this edit, if any does. Cy is the only curator.
fn broken_rule(user_id: Str, make_edit: fn(edit State)) -> Text? {
  broken_rule_from(sample_state(), user_id, make_edit)
}

fn broken_rule_from(before: State, user_id: Str, make_edit: fn(edit State)) -> Text? {
  var tx = tx_of(user_id)
  broken_rule_in(edit tx, before, make_edit)
}

fn tx_of(user_id: Str) -> saved_state.Tx {
  role = if user_id == "cy" { Role.curator } else { Role.researcher }
  saved_state.fake_tx(user_id, Moment.epoch(), role.rank())
}

fn broken_rule_in(edit tx: saved_state.Tx, before: State, make_edit: fn(edit State)) -> Text? {
  var after = copy before
  make_edit(edit after)
  saved_state.run_rules(before, after, edit tx)
  tx.broken_rule.map(rule => "{rule.text()}")
}

test "only a curator can set someone else's name" {
  expect broken_rule(each("ann", "cy"), db => db.names.put("ann", "Ann")) is none
  expect broken_rule("bo", db => db.names.put("ann", "Ann"))
    == "only a curator can set someone else's name"
}

test "no change gives two people the same name, though older twins may stay" {
  rule = "no change gives two people the same name"
  var twins = sample_state()
  for (id, name) in [("ann", Name("Ann")), ("bo", "ann"), ("cy", "Cy")] {
    twins.names.put(id, name)
  }

  expect broken_rule_from(twins, "cy", db => db.names.put(each("bo", "di"), " C\u{ad}Y")) == rule
  expect broken_rule_from(twins, "bo", db => db.names.put("bo", "Ann")) == rule
  expect broken_rule_from(twins, "bo", db => db.names.put("bo", Name(each("ann", "Bo")))) is none
  expect broken_rule_from(twins, "cy", db => db.names.put("cy", "CY")) is none
}

test "a marker's registration is true, and stays as it is" {
  rule = "a marker's registration is true, and stays as it is"
  marker = marker_by("bo", "New", 500)
  expect broken_rule("bo", db => db.markers.put("new", marker)) is none
  expect broken_rule("ann", db => db.markers.put("new", marker)) == rule
  expect broken_rule("bo", db => db.markers.put("new", Marker { ..marker, dating: dated(9) }))
    == rule
  expect broken_rule("cy", db => db.markers.put("upper", marker_by("cy", "Upper", 1_000))) == rule
}

test "a new name doesn't read the same as another" {
  rule = "a new name doesn't read the same as another"
  expect broken_rule("bo", db => db.markers.put("new", marker_by("bo", "UP\u{ad}PER", 500))) == rule
  expect broken_rule("cy", db => db.markers.put("lower", marker_by("ann", "upper", 2_000))) == rule
  expect broken_rule("cy", db => describe(edit db, "upper", MarkerDetails { name: "upper" }))
    is none
  expect broken_rule("bo", db => {
    add_pond(edit db, "bo")
    _ = db.cores.update("pond", core => { core.details.name = "Ann's  core" })
  }) == rule
}

test "of two older names that read the same, each may stay or be told apart, but no more" {
  var twins = sample_state()
  twins.markers.insert("twin", marker_by("ann", "Up\u{ad}per", 500))
  cases: List<(MarkerDetails, Text?)> = [
    (MarkerDetails { name: "Up\u{ad}per", notes: "A mistake" }, none),
    (MarkerDetails { name: "Upper 2" }, none),
    (MarkerDetails { name: "Upper" }, "a new name doesn't read the same as another"),
  ]

  for (details, verdict) in cases {
    expect broken_rule_from(twins, "cy", db => describe(edit db, "twin", details)) == verdict
  }
}

test "only a core's owner changes it" {
  rule = "only a core's owner changes it"
  expect broken_rule("ann", db => move_lower(edit db, "ann", 30)) is none
  expect broken_rule("ann", db => {
    db.cores.remove("lake")
    db.history.remove(("lake", "1"))
  }) is none

  expect broken_rule("bo", db => add_pond(edit db, "bo")) is none

  other = each("bo", "cy")
  expect broken_rule(other, db => db.cores.put("lake", core_of("ann", 10, 30))) == rule
  expect broken_rule(other, db => db.cores.put("lake", core_of(other, 10, 30))) == rule
  expect broken_rule(other, db => db.cores.put("pond", core_of("di", 1, 2))) == rule
  expect broken_rule(other, db => db.cores.remove("lake")) == rule
}

test "every core runs forward" {
  rule = "every core runs forward"
  expect broken_rule("ann", db => move_lower(edit db, "ann", each(10, 9))) == rule
  expect broken_rule("ann", db => {
    _ = db.cores.update("lake", core => { core.picks = [Pick { marker_id: "missing", depth: 1 }] })
    moves = [moved("", none, 1), moved("Upper", 10, none), moved("Lower", 20, none)]
    note(edit db, "lake", "ann", :depths_changed(moves))
  }) == rule
}

test "a cited marker stays in the register" {
  expect broken_rule("cy", db => db.markers.remove("lower")) == "every core runs forward"
}

test "not even an accepted revision can turn a core backward" {
  expect broken_rule("cy", db => accept(edit db, "large", "cy", 2_000)) == "every core runs forward"
}

test "an age changes only by an accepted revision" {
  rule = "an age changes only by an accepted revision"
  expect broken_rule("cy", db => accept(edit db, "small", "cy", 1_500)) is none
  expect broken_rule("cy", db => accept(edit db, "small", "cy", 1_501)) == rule
  expect broken_rule("cy", db => redate(edit db, "upper", 1_500, each(none, "small"))) == rule
  expect broken_rule("cy", db => {
    settle(edit db, "small", "cy", :declined)
    redate(edit db, "upper", 1_500, "small")
  }) == rule
}

test "a proposal stays as it was made, and is settled once" {
  rule = "a proposal stays as it was made, and is settled once"
  expect broken_rule("ann", db => db.revisions.put("new", proposal_by("ann", 900))) is none
  expect broken_rule("ann", db => db.revisions.put("new", proposal_by("bo", 900))) == rule
  expect broken_rule("bo", db => db.revisions.put("small", proposal_by("bo", 900))) == rule
  expect broken_rule("bo", db => db.revisions.put("closed", proposal_by("bo", 1_200))) == rule
  expect broken_rule("cy", db => settle(edit db, "closed", "cy", :declined)) == rule
  expect broken_rule("cy", db => db.revisions.remove("small")) == rule
}

test "a curator decides, and a proposer withdraws" {
  rule = "a curator decides, and a proposer withdraws"
  expect broken_rule("bo", db => settle(edit db, "small", "bo", :withdrawn)) is none
  expect broken_rule("cy", db => settle(edit db, "small", "cy", :declined)) is none
  expect broken_rule("cy", db => settle(edit db, "small", "cy", :withdrawn)) == rule
  expect broken_rule("cy", db => settle(edit db, "small", "ann", :declined)) == rule
  expect broken_rule("bo", db => settle(edit db, "small", "bo", :declined)) == rule
  expect broken_rule("bo", db => settle(edit db, "same", "bo", :accepted)) == rule

  // An acceptance has to take effect.
  expect broken_rule("cy", db => settle(edit db, "small", "cy", :accepted)) == rule
}

type Misreport =
  | dating
  | left_out
  | twice
  | made_up
  | core_name
  | owner
  | depth
  | uncertainty
  | above
  | below
  | below_age

fn misreported(mistake: Misreport) -> Standing {
  var standing = upper_standing()
  true_one = copy standing.citations[0]
  match mistake {
    :dating => standing.dating = dated(1_001)
    :left_out => standing.citations.clear()
    :twice => standing.citations.push(true_one)
    :made_up => standing.citations.push(Citation { ..true_one, core_id: "pond" })
    :core_name => standing.citations[0].core_name = "Another"
    :owner => standing.citations[0].owner = "Bo"
    :depth => standing.citations[0].bracket.tie.depth = 11
    :uncertainty => standing.citations[0].bracket.tie.uncertainty = 11
    :above => standing.citations[0].bracket.above = true_one.bracket.below
    :below => standing.citations[0].bracket.below = none
    :below_age => standing.citations[0].bracket.below =
      true_one.bracket.below.map(tie => Tie { ..tie, age: 2_001 })
  }

  standing
}

test "a revision is settled on the cores as they stand" {
  rule = "a revision is settled on the cores as they stand"
  for mistake in Misreport.all {
    standing = misreported(mistake)
    expect broken_rule("cy", db => settle_on(edit db, "small", "cy", :declined, standing)) == rule
    expect broken_rule("cy", db => {
      settle_on(edit db, "small", "cy", :accepted, standing)
      redate(edit db, "upper", 1_500, "small")
    }) == rule
  }
}

test "only a curator changes or removes a marker" {
  rule = "only a curator changes or removes a marker"
  renamed = MarkerDetails { name: "Renamed" }
  expect broken_rule("cy", db => describe(edit db, "upper", renamed)) is none
  expect broken_rule("ann", db => describe(edit db, "upper", renamed)) == rule
  expect broken_rule("bo", db => accept(edit db, "small", "bo", 1_500)) == rule
}

test "a revision's marker exists" {
  var stray = proposal_by("bo", 900)
  stray.proposal.marker_id = "missing"
  expect broken_rule("bo", db => db.revisions.put("new", stray)) == "a revision's marker exists"
}

test "a core's history stands as long as the core does" {
  rule = "a core's history stands as long as the core does"
  expect broken_rule("ann", db => move_lower(edit db, "ann", 30)) is none
  expect broken_rule("ann", db => db.history.put(("lake", "1"), added_by("bo"))) == rule
  expect broken_rule("ann", db => db.history.remove(("lake", "1"))) == rule
}

test "a new age is in the history of each core that it shifts" {
  rule = "a new age is in the history of each core that it shifts"
  expect broken_rule("cy", db => {
    accept(edit db, "small", "cy", 1_500)
    db.history.remove(("lake", "2"))
  }) == rule

  for wrong in [age_changed("small", -500), age_changed("large", 500), :added] {
    expect broken_rule("cy", db => {
      accept(edit db, "small", "cy", 1_500)
      _ = db.history.update(("lake", "2"), entry => { entry.event = wrong })
    }) == rule
  }
}

test "a core's new depths or new owner are in its history" {
  rule = "a core's new depths or new owner are in its history"
  expect broken_rule("ann", db => db.cores.put("lake", core_of("ann", 10, 30))) == rule
  expect broken_rule("ann", db => {
    hand_to_bo(edit db, "ann")
    db.history.remove(("lake", "2"))
  }) == rule

  expect broken_rule("bo", db => {
    add_pond(edit db, "bo")
    db.history.remove(("pond", "2"))
  }) == rule

  // One entry doesn't stand for two changes.
  expect broken_rule("ann", db => {
    db.cores.put("lake", core_of("ann", 10, 30))
    hand_to_bo(edit db, "ann")
  }) == rule

  expect broken_rule("bo", db => {
    db.cores.put("pond", core_of("bo", 1, 2))
    note(edit db, "pond", "bo", :added)
  }) == rule

  expect broken_rule("bo", db => {
    db.cores.put("pond", core_of("bo", 1, 2))
    note(edit db, "pond", "bo", :added)
    note(edit db, "pond", "bo", :depths_changed([moved("Upper", none, 1), moved("Lower", none, 2)]))
  }) is none
}

const untrue = "a new entry in a history is true"

test "a history has no entry for what didn't happen" {
  events = [
    Event.added,
    :depths_changed([]),
    :depths_changed([moved("Lower", 20, 30)]),
    age_changed("small", 500),
    age_changed("same", 0),
    :handed_over(""),
  ]
  for event in events {
    expect broken_rule("ann", db => note(edit db, "lake", "ann", event)) == untrue
  }

  expect broken_rule("ann", db => note(edit db, "missing", "ann", :added)) == untrue
  expect broken_rule("cy", db => {
    add_pond(edit db, "cy")
    accept(edit db, "small", "cy", 1_500)
    note(edit db, "pond", "cy", age_changed("small", 500))
  }) == untrue
}

test "an entry says who made the change, when, and just what it was" {
  expect broken_rule("ann", db => move_lower(edit db, "bo", 30)) == untrue
  expect broken_rule("ann", db => {
    move_lower(edit db, "ann", 30)
    _ = db.history.update(("lake", "2"), entry => { entry.at = Moment.epoch() + 1s })
  }) == untrue

  expect broken_rule("ann", db => {
    hand_to_bo(edit db, "ann")
    _ = db.history.update(("lake", "2"), entry => { entry.event = :handed_over("Di") })
  }) == untrue

  (upper, lower) = (moved("Upper", 10, 5), moved("Lower", 20, 30))
  cases: List<(List<DepthChange>, Text?)> = [
    ([upper, lower], none),
    ([upper], untrue),
    ([upper, moved("Lower", 30, 20)], untrue),
    ([upper, moved("Upper", 20, 30)], untrue),
    ([upper, lower, moved("Another", none, 40)], untrue),
  ]

  for (moves, verdict) in cases {
    expect broken_rule("ann", db => {
      db.cores.put("lake", core_of("ann", 5, 30))
      note(edit db, "lake", "ann", :depths_changed(moves))
    }) == verdict
  }
}

const too_soon = "a core is taken only from someone disabled for 14 days"

test "a core isn't taken from its owner" {
  expect broken_rule("ann", db => hand_to_bo(edit db, "ann")) is none
  other = each("bo", "cy")
  expect broken_rule(other, db => hand_to_bo(edit db, other)) == too_soon
}

// Returns the rule that stops `user_id` from taking Lake, if its owner's wait began that long ago.
fn broken_by_taking(user_id: Str, waited: Duration?, is_disabled: Bool, is_marked: Bool) -> Text? {
  var tx = tx_of(user_id)
  owner_id = members.add_account(edit tx, "ann@example.com", members.no_password(), database).id
  if is_disabled {
    members.disable(edit tx, owner_id, members.allowed_by_app(), database)
  }

  var before = sample_state()
  _ = before.cores.update("lake", core => { core.owner_id = owner_id })
  if waited is some(time) { before.disabled_since.put(owner_id, Moment.epoch() - time) }
  broken_rule_in(edit tx, before, db => {
    hand_to_bo(edit db, user_id)
    mark_lake(edit db, is_marked)
  })
}

fn mark_lake(edit db: State, was_taken: Bool) {
  _ = db.cores.update("lake", core => { core.was_taken = was_taken })
}

test "a core is taken only from someone disabled for 14 days" {
  expect broken_by_taking("cy", 336h, true, true) is none
  expect broken_by_taking("cy", each(none, -336h, 0s, 336h - 1ms), true, true) == too_soon
  expect broken_by_taking("cy", 336h, false, true) == too_soon
  expect broken_by_taking("bo", 336h, true, true) == too_soon
}

test "a core that was taken says so for good, and is never deleted" {
  rule = "a core says whether it was ever taken"
  expect broken_by_taking("cy", 336h, true, false) == rule
  expect broken_rule(each("ann", "cy"), db => mark_lake(edit db, true)) == rule

  var taken = sample_state()
  mark_lake(edit taken, true)
  expect broken_rule_from(taken, "ann", db => hand_to_bo(edit db, "ann")) is none
  expect broken_rule_from(taken, each("ann", "cy"), db => mark_lake(edit db, false)) == rule
  expect broken_rule_from(taken, "ann", db => {
    db.cores.remove("lake")
    db.history.remove(("lake", "1"))
  }) == "a core that was taken is never deleted"
}

test "a wait isn't backdated or moved, and doesn't outlast its account's being disabled" {
  rule = "a wait starts now, and its start never moves"
  expect broken_rule("cy", db => db.disabled_since.put("ann", Moment.epoch() - 1ms)) == rule

  var waiting = sample_state()
  waiting.disabled_since.put("ann", Moment.epoch() - 1h)
  expect broken_rule_from(waiting, "cy", db => db.disabled_since.put("ann", Moment.epoch())) == rule
  expect broken_rule_from(waiting, "cy", _ => {}) == "a wait ends when its account is enabled"
  expect broken_rule_from(waiting, "cy", db => db.disabled_since.remove("ann")) is none
}

test "a deleted core leaves no history" {
  expect broken_rule("ann", db => db.cores.remove("lake")) == "a deleted core leaves no history"
}

test "a marker's record has each change of its name, once and truly" {
  (unrecorded, false_rename) =
    ("a marker's new name is on its record, once", "a new rename is true")
  true_one = renamed_by_cy("Upper", "UPPER")
  cases: List<(Name, List<Rename>, Text?)> = [
    ("UPPER", [true_one], none),
    ("UPPER", [], unrecorded),
    ("UPPER", [true_one, true_one], unrecorded),
    ("UPPER", [Rename { ..true_one, was: "Lower" }], false_rename),
    ("UPPER", [Rename { ..true_one, now: "Other" }], false_rename),
    ("UPPER", [Rename { ..true_one, person_id: "ann" }], false_rename),
    ("UPPER", [Rename { ..true_one, at: Moment.epoch() + 1s }], false_rename),
    ("Upper", [true_one], false_rename),
    ("Upper", [renamed_by_cy("Upper", "Upper")], false_rename),
  ]

  for (name, listed, verdict) in cases {
    expect broken_rule("cy", db => {
      db.markers.put("upper", marker_by("ann", name, 1_000))
      for i, rename in listed { db.renames.insert(("upper", "{i}"), rename) }
    }) == verdict
  }
}

test "a rename stands as long as its marker does, and no longer" {
  rule = "a rename stands as long as its marker does"
  var before = sample_state()
  before.markers.insert("spare", marker_by("ann", "Spare", 500))
  describe(edit before, "spare", MarkerDetails { name: "SPARE" })
  key: (Text, Text) = ("spare", "1")
  expect broken_rule_from(before, "cy", db => db.renames.remove(key)) == rule
  expect broken_rule_from(before, "cy", db => db.renames.put(key, renamed_by_cy("A", "B"))) == rule
  expect broken_rule_from(before, "cy", db => db.markers.remove("spare"))
    == "a removed marker leaves no renames"
  expect broken_rule_from(before, "cy", db => {
    db.markers.remove("spare")
    db.renames.remove(key)
  }) is none
}

test "a pick gets its own marker's name and present dating" {
  var db = sample_state()
  _ = db.markers.update("lower", marker => {
    marker.dating = Dating { age: 2_100, uncertainty: 75, source: "A later paper" }
  })

  expect db.ties(core_of("ann", 10, 20).picks) == [
    Tie { marker_id: "upper", name: "Upper", depth: 10, age: 1_000, uncertainty: 10 },
    Tie { marker_id: "lower", name: "Lower", depth: 20, age: 2_100, uncertainty: 75 },
  ]
}

// ## Samples

// Replaces the samples in Ann's core, and says so in its history.
fn paste(edit db: State, person_id: Str, lines: Str) {
  samples = sample_list.read_list(lines) catch _ { panic("these are good lines") }
  changes = SampleChanges.between(db.samples_in("lake"), samples)
  db.samples.put("lake", samples)
  note(edit db, "lake", person_id, :samples_changed(changes))
}

fn sampled_state() -> State {
  var db = sample_state()
  paste(edit db, "ann", "A; 10\nB; 15\nC; 20")
  db
}

test "only a core's owner changes its samples" {
  rule = "only a core's owner changes its samples"
  lines = each("", "A; 11")
  expect broken_rule_from(sampled_state(), "ann", db => paste(edit db, "ann", lines)) is none
  other = each("bo", "cy")
  expect broken_rule_from(sampled_state(), other, db => paste(edit db, other, lines)) == rule
  expect broken_rule(other, db => db.samples.put("no such core", [])) == rule
}

test "a deleted core leaves no samples" {
  expect broken_rule_from(sampled_state(), "ann", db => {
    db.cores.remove("lake")
    _ = db.history.remove_range(:under("lake"))
  }) == "a deleted core leaves no samples"
}

test "a core's new samples are in its history, and are counted truly" {
  expect broken_rule_from(sampled_state(), "ann", db => db.samples.remove("lake"))
    == "a core's new samples are in its history"

  rule = "a new entry in a history is true"
  expect broken_rule_from(sampled_state(), "ann", db => {
    db.samples.remove("lake")
    note(edit db, "lake", "ann", :samples_changed(SampleChanges { added: 0, removed: 2, moved: 0 }))
  }) == rule

  expect broken_rule("ann", db => paste(edit db, "ann", "")) == rule
}

test "a revision's record of its samples never changes" {
  rule = "a revision's record of its samples never changes"
  expect broken_rule("cy", db => db.sample_shifts.remove("closed")) == rule
  expect broken_rule("cy", db => db.sample_shifts.put("closed", shifting_lake(1_500, 1_750)))
    == rule
}

test "a revision's samples are recorded as it's settled, and not before or after" {
  rule = "a revision's samples are recorded as it's settled"
  expect broken_rule("cy", db => {
    settle(edit db, "small", "cy", :declined)
    db.sample_shifts.remove("small")
  }) == rule

  var older = sample_state()
  older.sample_shifts.remove("closed")
  expect broken_rule_from(older, "cy", db => db.sample_shifts.put(each("small", "closed"), []))
    == rule
}

// A record in which the samples A and B go to these ages. C is at the lower marker, and stays.
fn shifting_lake(a: dating.Age, b: dating.Age) -> List<CoreShifts> {
  saved = sampled_state().samples_in("lake")
  samples = [
    shifts.ShiftedSample { sample: saved[0], before: 1_000, after: a },
    shifts.ShiftedSample { sample: saved[1], before: 1_500, after: b },
  ]

  [CoreShifts { core_id: "lake", core_name: "ann's core", samples }]
}

test "a revision records just the samples that it shifts" {
  rule = "a revision records just the samples that it shifts"
  right = shifting_lake(1_500, 1_750)
  cases: List<(List<CoreShifts>, Text?)> = [
    (right, none),
    ([], rule),
    (right + right, rule),
    ([CoreShifts { ..right[0], samples: right[0].samples[..1] }], rule),
    (shifting_lake(1_500, 1_751), rule),
  ]

  is_accepted = each(true, false)
  for (record, verdict) in cases {
    expect broken_rule_from(sampled_state(), "cy", db => {
      if is_accepted {
        accept(edit db, "small", "cy", 1_500)
      } else {
        settle(edit db, "small", "cy", :declined)
      }

      db.sample_shifts.put("small", record)
    }) == verdict
  }
}

// ## The year cored

fn put_year(edit db: State, core_id: Str, year: Year?) {
  _ = db.cores.update(core_id, core => { core.details.year = year })
}

// Gives Ann's core this year, and says so in its history.
fn set_year(edit db: State, person_id: Str, year: Year?) {
  was = db.cores.get("lake")?.details.year
  put_year(edit db, "lake", year)
  note(edit db, "lake", person_id, :year_changed(YearChange { was, now: year }))
}

fn cored_in(year: Year) -> State {
  var db = sample_state()
  set_year(edit db, "ann", year)
  db
}

test "only a core's owner changes its year" {
  year: Year? = each(none, some(Year(2000)))
  expect broken_rule_from(cored_in(2024), "ann", db => set_year(edit db, "ann", year)) is none
  other = each("bo", "cy")
  expect broken_rule_from(cored_in(2024), other, db => set_year(edit db, other, year))
    == "only a core's owner changes it"
}

test "a core's new year is in its history, even as the core is added" {
  rule = "a core's new year is in its history"
  expect broken_rule("ann", db => put_year(edit db, "lake", 2024)) == rule
  expect broken_rule_from(cored_in(2024), "ann", db => put_year(edit db, "lake", 2000)) == rule
  expect broken_rule_from(cored_in(2024), "ann", db => put_year(edit db, "lake", none)) == rule
  expect broken_rule("bo", db => {
    add_pond(edit db, "bo")
    put_year(edit db, "pond", 2024)
  }) == rule
}

test "an entry has the old year and the new, which differ" {
  cases: List<(Year?, YearChange, Text?)> = [
    (2000, YearChange { was: 2024, now: 2000 }, none),
    (2000, YearChange { was: none, now: 2000 }, untrue),
    (2000, YearChange { was: 2024, now: 2001 }, untrue),
    (2024, YearChange { was: 2024, now: 2024 }, untrue),
  ]

  for (year, change, verdict) in cases {
    expect broken_rule_from(cored_in(2024), "ann", db => {
      put_year(edit db, "lake", year)
      note(edit db, "lake", "ann", :year_changed(change))
    }) == verdict
  }
}

test "a core runs forward from its Surface too" {
  rule = "every core runs forward"
  var recent = sample_state()
  redate(edit recent, "upper", -50, none)
  expect broken_rule_from(recent, "ann", db => set_year(edit db, "ann", 2001)) is none
  expect broken_rule_from(recent, "ann", db => set_year(edit db, "ann", each(2000, 1999))) == rule
  expect broken_rule_from(cored_in(2024), "ann", db => {
    _ = db.cores.update("lake", core => { core.picks[0].depth = 0 })
    note(edit db, "lake", "ann", :depths_changed([moved("Upper", 10, 0)]))
  }) == rule
}

test "a revision is settled on the Surface that the core has" {
  rule = "a revision is settled on the cores as they stand"
  cases: List<(Year?, Text?)> = [(2024, none), (2000, rule), (none, rule)]
  for (year, verdict) in cases {
    var standing = upper_standing()
    standing.citations[0].bracket.above = year.map(it => surface.tie_of(it))
    expect broken_rule_from(cored_in(2024), "cy", db => {
      settle_on(edit db, "small", "cy", :declined, standing)
    }) == verdict
  }
}

// ## Text that can be read

test "a new source can be read, though an older one may stay or be accepted" {
  rule = "a new source can be read"
  unread = Dating { ..dated(1_500), source: "\u{200e}" }
  var marker = marker_by("bo", "New", 500), revision = proposal_by("bo", 1_500)
  (marker.dating, marker.registration.dating, revision.proposal.dating) = (unread, unread, unread)
  expect broken_rule("bo", db => db.markers.put("new", marker)) == rule
  expect broken_rule("bo", db => db.revisions.put("new", revision)) == rule

  var older = sample_state()
  older.revisions.put("small", revision)
  expect broken_rule_from(older, "cy", db => {
    accept(edit db, "small", "cy", 1_500)
    _ = db.markers.update("upper", upper => { upper.dating = unread })
  }) is none
}

test "a new name can be read, though an older one may stay" {
  rule = "a new name can be read"
  details = MarkerDetails { name: "\u{ad}", notes: "A mistake" }
  expect broken_rule("bo", db => db.names.put("bo", "\u{3164}")) == rule
  expect broken_rule("cy", db => describe(edit db, "upper", details)) == rule
  expect broken_rule("ann", db => {
    _ = db.cores.update("lake", core => { core.details.name = "\u{1}" })
  }) == rule

  var older = sample_state()
  older.markers.insert("unread", marker_by("ann", "\u{ad}", 500))
  expect broken_rule_from(older, "cy", db => describe(edit db, "unread", details)) is none
}

test "a new label can be read, though an older one may stay" {
  unread = Sample { label: "\u{1}", span: Span { top: 1, bottom: 1 } }
  var older = sample_state()
  older.samples.put("lake", [Sample { ..unread, span: Span { top: 2, bottom: 2 } }])
  cases: List<(State, Text?)> = [(sample_state(), "a new label can be read"), (older, none)]
  for (before, verdict) in cases {
    expect broken_rule_from(before, "ann", db => {
      changes = SampleChanges.between(db.samples_in("lake"), [unread])
      db.samples.put("lake", [unread])
      note(edit db, "lake", "ann", :samples_changed(changes))
    }) == verdict
  }
}
