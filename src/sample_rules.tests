import ./rule_breaking { broken_rule, broken_rule_from, paste, state_with_samples }

test "only a core's owner changes its samples" {
  rule = "only a core's owner changes its samples"
  lines = each("", "A; 11")
  expect broken_rule_from(state_with_samples(), "ann", db => paste(edit db, "ann", lines)) is none
  other = each("bo", "cy")
  expect broken_rule_from(state_with_samples(), other, db => paste(edit db, other, lines)) == rule
  expect broken_rule(other, db => db.samples.put("no such core", [])) == rule
}

test "a deleted core leaves no samples" {
  expect broken_rule_from(state_with_samples(), "ann", db => {
    db.cores.remove("lake")
    _ = db.history.remove_range(:under("lake"))
  }) == "a deleted core leaves no samples"
}
