import ./age_model { tie }

fn citing(ties: [Tie], position: Size) -> Citation {
  Citation { core_id: "", core_name: "", owner: "", bracket: Bracket.around(ties, position) }
}

test "a marker may come close to its neighbors' ages, but not reach them" {
  ties = [tie("A", 10, 1_000), tie("B", 20, 2_000), tie("C", 30, 3_000), tie("D", 40, 4_000)]
  bracket = Bracket.around(ties, 1)
  expect bracket.ties().map(it => it.name) == ["A", "B", "C"]
  expect bracket.obstacle(each(1_001, 2_999)) is none
  expect bracket.obstacle(each(1_000, -5))?.name == "A"
  expect bracket.obstacle(each(3_000, 9_000))?.name == "C"
}

test "an outermost marker is free on its open side" {
  ties = [tie("A", 10, 1_000), tie("B", 20, 2_000)]
  expect Bracket.around(ties, 0).obstacle(-60) is none
  expect Bracket.around(ties, 1).obstacle(5_000_000) is none
  expect Bracket.around(ties[..1], 0).ties() == [ties[0]]
}

test "the room for a marker is set by the tightest core on each side" {
  marker = tie("M", 50, 5_000)
  first = citing([tie("A", 10, 4_000), marker, tie("D", 90, 9_000)], 1)
  second = citing([tie("B", 10, 1_000), marker, tie("C", 90, 6_000)], 1)
  expect room([first, second]) == Room { younger: 4_000, older: 6_000 }
  expect room([second, first]) == Room { younger: 4_000, older: 6_000 }
  expect room([citing([marker], 0)]) == Room { younger: none, older: none }
  expect room([]).has(0)
}

test "a revised marker takes the new age and uncertainty, and its neighbors keep theirs" {
  ties = [tie("A", 10, 1_000), tie("B", 20, 2_000), tie("C", 30, 3_000)]
  revised = Bracket.around(ties, 1).revised(Dating { age: 2_400, uncertainty: 75, source: "New" })
  expect revised.ties()
    == [ties[0], Tie { marker_id: "B", name: "B", depth: 20, age: 2_400, uncertainty: 75 }, ties[2]]
}

fn effect_on_b(age: Age) -> Effect {
  ties = [tie("A", 10, 1_000), tie("B", 20, 2_000), tie("C", 30, 3_000)]
  Bracket.around(ties, 1).effect(Dating { age, uncertainty: 10, source: "New" })
}

test effect_on_b {
  1_000 => :runs_backward(Stretch { upper: tie("A", 10, 1_000), lower: tie("B", 20, 1_000) })
  1_001 => :shifts(-999)
  2_000 => :no_shift
  2_999 => :shifts(999)
  3_000 => :runs_backward(Stretch { upper: tie("B", 20, 3_000), lower: tie("C", 30, 3_000) })
}
