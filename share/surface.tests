import ./age_model { tie }

// Lake's ages at 0, 0.5, 2.5, 5, 10 and 20.25 cm.
fn lake_ages(year: Year?) -> List<Int?> {
  ties = with_surface(year, [tie("Top", 10, 1_000), tie("Middle", 110, 3_000)])
  model = AgeModel.of(ties) else panic("these run forward")
  depths: List<Level> = [0, 0.5, 2.5, 5, 10, 20.25]
  depths.map(depth => model.age_at(depth).map(age => Int(age)))
}

test lake_ages {
  2024 => [some(-74), some(-20), some(195), some(463), some(1_000), some(1_205)]
  2000 => [some(-50), some(3), some(213), some(475), some(1_000), some(1_205)]
  1950 => [some(0), some(50), some(250), some(500), some(1_000), some(1_205)]
  1900 => [some(50), some(98), some(288), some(525), some(1_000), some(1_205)]
  none => [none, none, none, none, some(1_000), some(1_205)]
}

test "Surface is exact, and its year is its source" {
  expect dating_of(2024) == Dating { age: -74, uncertainty: 0, source: "Cored in 2024" }
  expect with_surface(2024, []).map(it => it.text()) == ["Surface (-74 BP, at 0.0 cm)"]
}

test "a Surface gives its year back, and a registered marker of that name has none" (year: Year) {
  expect year_of(tie_of(year)) == Int(year)
  expect year_of(Tie { ..tie_of(year), marker_id: "registered" }) is none
}
