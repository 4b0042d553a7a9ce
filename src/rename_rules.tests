import ./rule_breaking {
  base_state, broken_rule, broken_rule_from, describe, marker_by, renamed_by_cy,
}

test "a marker's record has each change of its name, once and truly" {
  (unrecorded, false_rename) =
    ("a marker's new name is on its record, once", "a new rename is true")
  true_one = renamed_by_cy("Upper", "UPPER")
  cases: List<(Name, List<Rename>, Text?)> = [
    ("UPPER", [true_one], none),
    ("UPPER", [], unrecorded),
    ("UPPER", [true_one, true_one], unrecorded),
    ("UPPER", [Rename { ..true_one, was: "Lower" }], false_rename),
    ("UPPER", [Rename { ..true_one, now: "Other" }], false_rename),
    ("UPPER", [Rename { ..true_one, person_id: "ann" }], false_rename),
    ("UPPER", [Rename { ..true_one, at: Moment.epoch() + 1s }], false_rename),
    ("Upper", [true_one], false_rename),
    ("Upper", [renamed_by_cy("Upper", "Upper")], false_rename),
  ]

  for (name, listed, verdict) in cases {
    expect broken_rule("cy", db => {
      db.markers.put("upper", marker_by("ann", name, 1_000))
      for i, rename in listed { db.renames.insert(("upper", "{i}"), rename) }
    }) == verdict
  }
}

test "a rename stands as long as its marker does, and no longer" {
  rule = "a rename stands as long as its marker does"
  var before = base_state()
  before.markers.insert("spare", marker_by("ann", "Spare", 500))
  describe(edit before, "spare", MarkerDetails { name: "SPARE" })
  key: (Text, Text) = ("spare", "1")
  expect broken_rule_from(before, "cy", db => db.renames.remove(key)) == rule
  expect broken_rule_from(before, "cy", db => db.renames.put(key, renamed_by_cy("A", "B"))) == rule
  expect broken_rule_from(before, "cy", db => db.markers.remove("spare"))
    == "a removed marker leaves no renames"
  expect broken_rule_from(before, "cy", db => {
    db.markers.remove("spare")
    db.renames.remove(key)
  }) is none
}
