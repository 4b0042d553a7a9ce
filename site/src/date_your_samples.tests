import ../../share/age_model { Tie }

fn model() -> AgeModel {
  ties = [
    Tie { marker_id: "1", name: "Grímsvötn", depth: 0.5, age: -61, uncertainty: 0 },
    Tie { marker_id: "2", name: "=Askja", depth: 3.5, age: 89, uncertainty: 0 },
  ]

  AgeModel.of(ties) else panic("these run forward")
}

test "pasted lines are trimmed, and one that isn't plainly a depth gets no age" {
  rows = date_lines(model(), " 2 \r\n\r\n2.50\r\n1,5\n-1\n2.255\ndepth")
  expect rows.map(row => row.age) == [some(14), some(39), none, none, none, none]
  expect rows[2..].all(row => row.basis == "Not a depth such as 12.5 or 60-61")
}

test "a slice is dated at its exact middle, and a depth may have two decimals" {
  rows = date_lines(model(), "2.25\n1-3\n0.5 – 0.51\n0.49-0.5\n3-1")
  expect rows.map(row => row.age) == [some(27), some(14), some(-61), none, none]
  expect rows.map(row => row.depth) == ["2.25", "1.0–3.0", "0.5–0.51", "0.49–0.5", "3-1"]
}

test "a depth that's pasted with a space of another kind is still dated" {
  typed = each("2\u{a0}", "\u{feff}2", "\u{2009}2\u{202f}")
  expect date_lines(model(), typed).map(row => row.age) == [some(14)]
}

test "every centimeter stays within the outermost markers" {
  expect every_centimeter(model()).map(row => row.depth) == ["1.0", "2.0", "3.0"]
}

test "a spreadsheet gets a negative age as a number, and no formula" {
  sheet = csv.rows(as_csv(date_lines(model(), "1\n3.5")), ',')
  expect sheet[1] == ["1.0", "-36", "Grímsvötn to =Askja"]
  expect sheet[2] == ["3.5", "89", "'=Askja"]
}
