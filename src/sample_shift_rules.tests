import ./rule_breaking {
  accept, base_state, broken_rule, broken_rule_from, settle, state_with_samples,
}

// A record in which the samples A and B go to these ages. C is at the lower marker, and stays.
fn shifting_lake(a: dating.Age, b: dating.Age) -> List<CoreShifts> {
  saved = state_with_samples().samples_in("lake")
  samples = [
    shifts.ShiftedSample { sample: saved[0], before: 1_000, after: a },
    shifts.ShiftedSample { sample: saved[1], before: 1_500, after: b },
  ]

  [CoreShifts { core_id: "lake", core_name: "ann's core", samples }]
}

test "a revision's record of its samples never changes" {
  rule = "a revision's record of its samples never changes"
  expect broken_rule("cy", db => db.sample_shifts.remove("closed")) == rule
  expect broken_rule("cy", db => db.sample_shifts.put("closed", shifting_lake(1_500, 1_750)))
    == rule
}

test "a revision's samples are recorded as it's settled, and not before or after" {
  rule = "a revision's samples are recorded as it's settled"
  expect broken_rule("cy", db => {
    settle(edit db, "small", "cy", :declined)
    db.sample_shifts.remove("small")
  }) == rule

  var older = base_state()
  older.sample_shifts.remove("closed")
  expect broken_rule_from(older, "cy", db => db.sample_shifts.put(each("small", "closed"), []))
    == rule
}

test "a revision records just the samples that it shifts" {
  rule = "a revision records just the samples that it shifts"
  right = shifting_lake(1_500, 1_750)
  cases: List<(List<CoreShifts>, Text?)> = [
    (right, none),
    ([], rule),
    (right + right, rule),
    ([CoreShifts { ..right[0], samples: right[0].samples[..1] }], rule),
    (shifting_lake(1_500, 1_751), rule),
  ]

  is_accepted = each(true, false)
  for (record, verdict) in cases {
    expect broken_rule_from(state_with_samples(), "cy", db => {
      if is_accepted {
        accept(edit db, "small", "cy", 1_500)
      } else {
        settle(edit db, "small", "cy", :declined)
      }

      db.sample_shifts.put("small", record)
    }) == verdict
  }
}
