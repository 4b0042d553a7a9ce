import ../share/spans { Span }
import ./rule_breaking {
  accept, base_state, broken_rule, broken_rule_from, dated, describe, marker_by, note, proposal_by,
}

test "a new source can be read, though an older one may stay or be accepted" {
  rule = "a new source can be read"
  unread = Dating { ..dated(1_500), source: "\u{200e}" }
  var marker = marker_by("bo", "New", 500), revision = proposal_by("bo", 1_500)
  (marker.dating, marker.registration.dating, revision.proposal.dating) = (unread, unread, unread)
  expect broken_rule("bo", db => db.markers.put("new", marker)) == rule
  expect broken_rule("bo", db => db.revisions.put("new", revision)) == rule

  var older = base_state()
  older.revisions.put("small", revision)
  expect broken_rule_from(older, "cy", db => {
    accept(edit db, "small", "cy", 1_500)
    _ = db.markers.update("upper", upper => { upper.dating = unread })
  }) is none
}

test "a new name can be read, though an older one may stay" {
  rule = "a new name can be read"
  details = MarkerDetails { name: "\u{ad}", notes: "A mistake" }
  expect broken_rule("bo", db => db.names.put("bo", "\u{3164}")) == rule
  expect broken_rule("cy", db => describe(edit db, "upper", details)) == rule
  expect broken_rule("ann", db => {
    _ = db.cores.update("lake", core => { core.details.name = "\u{1}" })
  }) == rule

  var older = base_state()
  older.markers.insert("unread", marker_by("ann", "\u{ad}", 500))
  expect broken_rule_from(older, "cy", db => describe(edit db, "unread", details)) is none
}

test "a new label can be read, though an older one may stay" {
  unread = Sample { label: "\u{1}", span: Span { top: 1, bottom: 1 } }
  var older = base_state()
  older.samples.put("lake", [Sample { ..unread, span: Span { top: 2, bottom: 2 } }])
  cases: List<(State, Text?)> = [(base_state(), "a new label can be read"), (older, none)]
  for (before, verdict) in cases {
    expect broken_rule_from(before, "ann", db => {
      changes = SampleChanges.between(db.samples_in("lake"), [unread])
      db.samples.put("lake", [unread])
      note(edit db, "lake", "ann", :samples_changed(changes))
    }) == verdict
  }
}
