import ./rule_breaking { add_pond, base_state, broken_rule, broken_rule_from, describe, marker_by }

test "only a curator can set someone else's name" {
  expect broken_rule(each("ann", "cy"), db => db.names.put("ann", "Ann")) is none
  expect broken_rule("bo", db => db.names.put("ann", "Ann"))
    == "only a curator can set someone else's name"
}

test "no change gives two people the same name, though older twins may stay" {
  rule = "no change gives two people the same name"
  var twins = base_state()
  for (id, name) in [("ann", Name("Ann")), ("bo", "ann"), ("cy", "Cy")] {
    twins.names.put(id, name)
  }

  expect broken_rule_from(twins, "cy", db => db.names.put(each("bo", "di"), " C\u{ad}Y")) == rule
  expect broken_rule_from(twins, "bo", db => db.names.put("bo", "Ann")) == rule
  expect broken_rule_from(twins, "bo", db => db.names.put("bo", Name(each("ann", "Bo")))) is none
  expect broken_rule_from(twins, "cy", db => db.names.put("cy", "CY")) is none
}

test "a new name doesn't read the same as another" {
  rule = "a new name doesn't read the same as another"
  expect broken_rule("bo", db => db.markers.put("new", marker_by("bo", "UP\u{ad}PER", 500))) == rule
  expect broken_rule("cy", db => db.markers.put("lower", marker_by("ann", "upper", 2_000))) == rule
  expect broken_rule("cy", db => describe(edit db, "upper", MarkerDetails { name: "upper" }))
    is none
  expect broken_rule("bo", db => {
    add_pond(edit db, "bo")
    _ = db.cores.update("pond", core => { core.details.name = "Ann's  core" })
  }) == rule
}

test "of two older names that read the same, each may stay or be told apart, but no more" {
  var twins = base_state()
  twins.markers.insert("twin", marker_by("ann", "Up\u{ad}per", 500))
  cases: List<(MarkerDetails, Text?)> = [
    (MarkerDetails { name: "Up\u{ad}per", notes: "A mistake" }, none),
    (MarkerDetails { name: "Upper 2" }, none),
    (MarkerDetails { name: "Upper" }, "a new name doesn't read the same as another"),
  ]

  for (details, verdict) in cases {
    expect broken_rule_from(twins, "cy", db => describe(edit db, "twin", details)) == verdict
  }
}
