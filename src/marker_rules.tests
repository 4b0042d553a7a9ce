import ./rule_breaking { accept, broken_rule, dated, describe, marker_by, redate, settle }

test "a marker's registration is true, and stays as it is" {
  rule = "a marker's registration is true, and stays as it is"
  marker = marker_by("bo", "New", 500)
  expect broken_rule("bo", db => db.markers.put("new", marker)) is none
  expect broken_rule("ann", db => db.markers.put("new", marker)) == rule
  expect broken_rule("bo", db => db.markers.put("new", Marker { ..marker, dating: dated(9) }))
    == rule
  expect broken_rule("cy", db => db.markers.put("upper", marker_by("cy", "Upper", 1_000))) == rule
}

test "only a curator changes or removes a marker" {
  rule = "only a curator changes or removes a marker"
  renamed = MarkerDetails { name: "Renamed" }
  expect broken_rule("cy", db => describe(edit db, "upper", renamed)) is none
  expect broken_rule("ann", db => describe(edit db, "upper", renamed)) == rule
  expect broken_rule("bo", db => accept(edit db, "small", "bo", 1_500)) == rule
}

test "an age changes only by an accepted revision" {
  rule = "an age changes only by an accepted revision"
  expect broken_rule("cy", db => accept(edit db, "small", "cy", 1_500)) is none
  expect broken_rule("cy", db => accept(edit db, "small", "cy", 1_501)) == rule
  expect broken_rule("cy", db => redate(edit db, "upper", 1_500, each(none, "small"))) == rule
  expect broken_rule("cy", db => {
    settle(edit db, "small", "cy", :declined)
    redate(edit db, "upper", 1_500, "small")
  }) == rule
}
