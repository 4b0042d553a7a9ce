import ./age_model { tie }
import ./sample_list { read_list }

fn shifts_if_middle_is(age: Age) -> List<ShiftedSample> {
  ties = [tie("Top", 10, 1_000), tie("Middle", 110, 3_000), tie("Base", 310, 9_000)]
  samples = read_list(
    "A; 5\nB; 10.02-10.03\nC; 20.25\nD; 60-61\nE; 210\nF; 309.5-310.5\nG; 310.01"
  ) catch _ {
    panic("these are good lines")
  }

  shifted_samples(
    ties,
    revised(ties, "Middle", Dating { age, uncertainty: 1, source: "New" }),
    samples,
  )
}

fn described(age: Age) -> List<Text> {
  shifts_if_middle_is(age).map(it => "{it.sample.label} {it.before} {it.after}")
}

test "a sample shifts only if its rounded age changes" {
  expect described(3_200) == ["C 1205 1226", "D 2010 2111", "E 6000 6100"]

  // B is at 1,000.5, so the least move toward the present tips it.
  expect described(2_999) == ["B 1001 1000", "D 2010 2009"]
  expect described(3_000) == []
}

test "nothing shifts in a core that would run backward" {
  expect described(each(1_000, 9_000, 9_500)) == []
}

test "the largest shift keeps its direction" {
  tallies = [Age(3_200), 2_000].map(age => {
    Tally.of(CoreShifts { core_id: "", core_name: "", samples: shifts_if_middle_is(age) })
  })

  expect tallies.map(it => (it.count, it.largest)) == [(3, 101), (4, -505)]
}
