import ./rule_breaking { base_state, core_of }

test "a pick gets its own marker's name and present dating" {
  var db = base_state()
  _ = db.markers.update("lower", marker => {
    marker.dating = Dating { age: 2_100, uncertainty: 75, source: "A later paper" }
  })

  expect db.ties(core_of("ann", 10, 20).picks) == [
    Tie { marker_id: "upper", name: "Upper", depth: 10, age: 1_000, uncertainty: 10 },
    Tie { marker_id: "lower", name: "Lower", depth: 20, age: 2_100, uncertainty: 75 },
  ]
}
