pub fn tie(name: Str, depth: Depth, age: Age) -> Tie {
  Tie { marker_id: name, name, depth, age, uncertainty: 10 }
}

fn model(ties: [Tie]) -> AgeModel { AgeModel.of(ties) else panic("these run forward") }

test "each stretch has its own straight line" {
  core = model([tie("A", 10, 1_000), tie("B", 110, 3_000), tie("C", 130, 9_000)])
  expect core.age_at(10) == 1_000 and core.age_at(110) == 3_000 and core.age_at(130) == 9_000
  expect core.age_at(35) == 1_500
  expect core.age_at(110.1) == 3_030
  expect stretches(core.ties).map(stretch => stretch.years_per_cm()) == [20.0, 300.0]
}

test "no age is estimated beyond the outermost markers" {
  core = model([tie("A", 10, 1_000), tie("B", 110, 3_000)])
  expect core.age_at(each(0, 9.9, 110.1, 100_000)) is none

  lone = model([tie("A", 10, 1_000)])
  expect lone.age_at(10) == 1_000 and lone.age_at(each(9.9, 10.1)) is none
  expect model([]).age_at(0) is none
}

test "a half goes to the older year, on either side of 1950" {
  expect model([tie("A", 0, 0), tie("B", 4, 1)]).age_at(2) == 1
  expect model([tie("A", 0, 0), tie("B", 4, 1)]).age_at(1.9) == 0
  expect model([tie("A", 0, -60), tie("B", 4, -57)]).age_at(2) == -58
}

test "the longest and oldest core doesn't overflow" {
  expect model([tie("A", 0, -1_000), tie("B", 100_000, 5_000_000)]).age_at(99_999.9) == 4_999_995
}

test "a reversal is explained, and so is a tie of ages or of depths" {
  top = tie("A", 10, 1_000)
  expect first_reversal([top, tie("B", 20, 2_000), tie("C", 30.5, 1_999)])?.problem()
    == "C (1,999 BP, at 30.5 cm) would lie below B (2,000 BP, at 20.0 cm), but not be older."
  expect first_reversal([top, tie("B", 20, 1_000)]) is not none
  expect first_reversal([top, tie("B", 10, 2_000)])?.problem()
    == "A and B can't both be at 10.0 cm."
}
