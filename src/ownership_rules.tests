import ./rule_breaking {
  add_pond, base_state, broken_rule, broken_rule_from, broken_rule_in, core_of, cored_in,
  hand_to_bo, move_lower, set_year, tx_of,
}

const too_soon = "a core is taken only from someone disabled for 14 days"

fn mark_lake(edit db: State, was_taken: Bool) {
  _ = db.cores.update("lake", core => { core.was_taken = was_taken })
}

// Returns the rule that stops `user_id` from taking Lake, if its owner's wait began that long ago.
fn broken_by_taking(user_id: Str, waited: Duration?, is_disabled: Bool, is_marked: Bool) -> Text? {
  var tx = tx_of(user_id)
  owner_id = members.add_account(edit tx, "ann@example.com", members.no_password(), database).id
  if is_disabled {
    members.disable(edit tx, owner_id, members.allowed_by_app(), database)
  }

  var before = base_state()
  _ = before.cores.update("lake", core => { core.owner_id = owner_id })
  if waited is some(time) { before.disabled_since.put(owner_id, Moment.epoch() - time) }
  broken_rule_in(edit tx, before, db => {
    hand_to_bo(edit db, user_id)
    mark_lake(edit db, is_marked)
  })
}

test "only a core's owner changes it" {
  rule = "only a core's owner changes it"
  expect broken_rule("ann", db => move_lower(edit db, "ann", 30)) is none
  expect broken_rule("ann", db => {
    db.cores.remove("lake")
    db.history.remove(("lake", "1"))
  }) is none

  expect broken_rule("bo", db => add_pond(edit db, "bo")) is none

  other = each("bo", "cy")
  expect broken_rule(other, db => db.cores.put("lake", core_of("ann", 10, 30))) == rule
  expect broken_rule(other, db => db.cores.put("lake", core_of(other, 10, 30))) == rule
  expect broken_rule(other, db => db.cores.put("pond", core_of("di", 1, 2))) == rule
  expect broken_rule(other, db => db.cores.remove("lake")) == rule
}

test "only a core's owner changes its year" {
  year: Year? = each(none, some(Year(2000)))
  expect broken_rule_from(cored_in(2024), "ann", db => set_year(edit db, "ann", year)) is none
  other = each("bo", "cy")
  expect broken_rule_from(cored_in(2024), other, db => set_year(edit db, other, year))
    == "only a core's owner changes it"
}

test "a core isn't taken from its owner" {
  expect broken_rule("ann", db => hand_to_bo(edit db, "ann")) is none
  other = each("bo", "cy")
  expect broken_rule(other, db => hand_to_bo(edit db, other)) == too_soon
}

test "a core is taken only from someone disabled for 14 days" {
  expect broken_by_taking("cy", 336h, true, true) is none
  expect broken_by_taking("cy", each(none, -336h, 0s, 336h - 1ms), true, true) == too_soon
  expect broken_by_taking("cy", 336h, false, true) == too_soon
  expect broken_by_taking("bo", 336h, true, true) == too_soon
}

test "a core that was taken says so for good, and is never deleted" {
  rule = "a core says whether it was ever taken"
  expect broken_by_taking("cy", 336h, true, false) == rule
  expect broken_rule(each("ann", "cy"), db => mark_lake(edit db, true)) == rule

  var taken = base_state()
  mark_lake(edit taken, true)
  expect broken_rule_from(taken, "ann", db => hand_to_bo(edit db, "ann")) is none
  expect broken_rule_from(taken, each("ann", "cy"), db => mark_lake(edit db, false)) == rule
  expect broken_rule_from(taken, "ann", db => {
    db.cores.remove("lake")
    db.history.remove(("lake", "1"))
  }) == "a core that was taken is never deleted"
}

test "a wait isn't backdated or moved, and doesn't outlast its account's being disabled" {
  rule = "a wait starts now, and its start never moves"
  expect broken_rule("cy", db => db.disabled_since.put("ann", Moment.epoch() - 1ms)) == rule

  var waiting = base_state()
  waiting.disabled_since.put("ann", Moment.epoch() - 1h)
  expect broken_rule_from(waiting, "cy", db => db.disabled_since.put("ann", Moment.epoch())) == rule
  expect broken_rule_from(waiting, "cy", _ => {}) == "a wait ends when its account is enabled"
  expect broken_rule_from(waiting, "cy", db => db.disabled_since.remove("ann")) is none
}
