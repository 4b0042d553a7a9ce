import ./rule_breaking {
  accept, base_state, broken_rule, broken_rule_from, cored_in, move_lower, moved, note, redate,
  set_year,
}

test "every core runs forward" {
  rule = "every core runs forward"
  expect broken_rule("ann", db => move_lower(edit db, "ann", each(10, 9))) == rule
  expect broken_rule("ann", db => {
    _ = db.cores.update("lake", core => { core.picks = [Pick { marker_id: "missing", depth: 1 }] })
    moves = [moved("", none, 1), moved("Upper", 10, none), moved("Lower", 20, none)]
    note(edit db, "lake", "ann", :depths_changed(moves))
  }) == rule
}

test "a cited marker stays in the register" {
  expect broken_rule("cy", db => db.markers.remove("lower")) == "every core runs forward"
}

test "not even an accepted revision can turn a core backward" {
  expect broken_rule("cy", db => accept(edit db, "large", "cy", 2_000)) == "every core runs forward"
}

test "a core runs forward from its Surface too" {
  rule = "every core runs forward"
  var recent = base_state()
  redate(edit recent, "upper", -50, none)
  expect broken_rule_from(recent, "ann", db => set_year(edit db, "ann", 2001)) is none
  expect broken_rule_from(recent, "ann", db => set_year(edit db, "ann", each(2000, 1999))) == rule
  expect broken_rule_from(cored_in(2024), "ann", db => {
    _ = db.cores.update("lake", core => { core.picks[0].depth = 0 })
    note(edit db, "lake", "ann", :depths_changed([moved("Upper", 10, 0)]))
  }) == rule
}
