import ./rule_breaking {
  accept, add_pond, added_by, age_changed, broken_rule, broken_rule_from, core_of, cored_in,
  hand_to_bo, move_lower, moved, note, paste, put_year, state_with_samples,
}

const untrue = "a new entry in a history is true"

test "a core's history stands as long as the core does" {
  rule = "a core's history stands as long as the core does"
  expect broken_rule("ann", db => move_lower(edit db, "ann", 30)) is none
  expect broken_rule("ann", db => db.history.put(("lake", "1"), added_by("bo"))) == rule
  expect broken_rule("ann", db => db.history.remove(("lake", "1"))) == rule
}

test "a deleted core leaves no history" {
  expect broken_rule("ann", db => db.cores.remove("lake")) == "a deleted core leaves no history"
}

test "a new age is in the history of each core that it shifts" {
  rule = "a new age is in the history of each core that it shifts"
  expect broken_rule("cy", db => {
    accept(edit db, "small", "cy", 1_500)
    db.history.remove(("lake", "2"))
  }) == rule

  for wrong in [age_changed("small", -500), age_changed("large", 500), :added] {
    expect broken_rule("cy", db => {
      accept(edit db, "small", "cy", 1_500)
      _ = db.history.update(("lake", "2"), entry => { entry.event = wrong })
    }) == rule
  }
}

test "a core's new depths or new owner are in its history" {
  rule = "a core's new depths or new owner are in its history"
  expect broken_rule("ann", db => db.cores.put("lake", core_of("ann", 10, 30))) == rule
  expect broken_rule("ann", db => {
    hand_to_bo(edit db, "ann")
    db.history.remove(("lake", "2"))
  }) == rule

  expect broken_rule("bo", db => {
    add_pond(edit db, "bo")
    db.history.remove(("pond", "2"))
  }) == rule

  // One entry doesn't stand for two changes.
  expect broken_rule("ann", db => {
    db.cores.put("lake", core_of("ann", 10, 30))
    hand_to_bo(edit db, "ann")
  }) == rule

  expect broken_rule("bo", db => {
    db.cores.put("pond", core_of("bo", 1, 2))
    note(edit db, "pond", "bo", :added)
  }) == rule

  expect broken_rule("bo", db => {
    db.cores.put("pond", core_of("bo", 1, 2))
    note(edit db, "pond", "bo", :added)
    note(edit db, "pond", "bo", :depths_changed([moved("Upper", none, 1), moved("Lower", none, 2)]))
  }) is none
}

test "a core's new year is in its history, even as the core is added" {
  rule = "a core's new year is in its history"
  expect broken_rule("ann", db => put_year(edit db, "lake", 2024)) == rule
  expect broken_rule_from(cored_in(2024), "ann", db => put_year(edit db, "lake", 2000)) == rule
  expect broken_rule_from(cored_in(2024), "ann", db => put_year(edit db, "lake", none)) == rule
  expect broken_rule("bo", db => {
    add_pond(edit db, "bo")
    put_year(edit db, "pond", 2024)
  }) == rule
}

test "a core's new samples are in its history, and are counted truly" {
  expect broken_rule_from(state_with_samples(), "ann", db => db.samples.remove("lake"))
    == "a core's new samples are in its history"

  expect broken_rule_from(state_with_samples(), "ann", db => {
    db.samples.remove("lake")
    note(edit db, "lake", "ann", :samples_changed(SampleChanges { added: 0, removed: 2, moved: 0 }))
  }) == untrue

  expect broken_rule("ann", db => paste(edit db, "ann", "")) == untrue
}

test "a history has no entry for what didn't happen" {
  events = [
    Event.added,
    :depths_changed([]),
    :depths_changed([moved("Lower", 20, 30)]),
    age_changed("small", 500),
    age_changed("same", 0),
    :handed_over(""),
  ]
  for event in events {
    expect broken_rule("ann", db => note(edit db, "lake", "ann", event)) == untrue
  }

  expect broken_rule("ann", db => note(edit db, "missing", "ann", :added)) == untrue
  expect broken_rule("cy", db => {
    add_pond(edit db, "cy")
    accept(edit db, "small", "cy", 1_500)
    note(edit db, "pond", "cy", age_changed("small", 500))
  }) == untrue
}

test "an entry says who made the change, when, and just what it was" {
  expect broken_rule("ann", db => move_lower(edit db, "bo", 30)) == untrue
  expect broken_rule("ann", db => {
    move_lower(edit db, "ann", 30)
    _ = db.history.update(("lake", "2"), entry => { entry.at = Moment.epoch() + 1s })
  }) == untrue

  expect broken_rule("ann", db => {
    hand_to_bo(edit db, "ann")
    _ = db.history.update(("lake", "2"), entry => { entry.event = :handed_over("Di") })
  }) == untrue

  (upper, lower) = (moved("Upper", 10, 5), moved("Lower", 20, 30))
  cases: List<(List<DepthChange>, Text?)> = [
    ([upper, lower], none),
    ([upper], untrue),
    ([upper, moved("Lower", 30, 20)], untrue),
    ([upper, moved("Upper", 20, 30)], untrue),
    ([upper, lower, moved("Another", none, 40)], untrue),
  ]

  for (moves, verdict) in cases {
    expect broken_rule("ann", db => {
      db.cores.put("lake", core_of("ann", 5, 30))
      note(edit db, "lake", "ann", :depths_changed(moves))
    }) == verdict
  }
}

test "an entry has the old year and the new, which differ" {
  cases: List<(Year?, YearChange, Text?)> = [
    (2000, YearChange { was: 2024, now: 2000 }, none),
    (2000, YearChange { was: none, now: 2000 }, untrue),
    (2000, YearChange { was: 2024, now: 2001 }, untrue),
    (2024, YearChange { was: 2024, now: 2024 }, untrue),
  ]

  for (year, change, verdict) in cases {
    expect broken_rule_from(cored_in(2024), "ann", db => {
      put_year(edit db, "lake", year)
      note(edit db, "lake", "ann", :year_changed(change))
    }) == verdict
  }
}
