fn tidied(text: Str) -> List<Text> { list_text(read_list(text)).lines().map(line => Text(line)) }

test "blank lines and spaces are ignored, and a tab does for a semicolon" {
  expect tidied("\u{feff} B 1 ; 60 – 61 \r\n\r\n\u{a0}\t\nA\u{a0}\t 20.25\t\n")
    == ["A; 20.25", "B 1; 60.0–61.0"]
  expect read_list(each("", " \n\t")) == []
}

test "samples may overlap, and go by their middles and then their labels" {
  expect tidied("S10; 30\nS2; 0-60\nA; 29-31.01\nZ; 29.99-30\nS02; 30")
    == ["Z; 29.99–30.0", "S02; 30.0", "S2; 0.0–60.0", "S10; 30.0", "A; 29.0–31.01"]
}

test "a label may have 40 characters, however many bytes they take" {
  expect read_list("{"𠀀".repeat(40)}; 1").size == 1
  expect read_list("{"x".repeat(41)}; 1") fails BadLine { number: 1, .. }
}

test "a bad line is refused with its number, and why" {
  layout = "Give a label, then one tab or semicolon, and then a depth."
  mistakes: List<(Text, Text)> = [
    ("20", layout),
    ("H 20", layout),
    ("H; 20; 21", layout),
    ("H\t20\t-28", layout),
    ("H\t20; 21", layout),
    ("H;\t20", layout),
    ("H\t; 20", layout),
    ("H\rI; 20", layout),
    ("; 20", label_rule),
    ("\t20", label_rule),
    ("\u{200b}; 20", label_rule),
    ("\u{1}; 20", label_rule),
    ("H;", spans.Misreading.not_a_depth.reason),
    ("H; 61-60", "A slice's top comes first, and has to be above its bottom."),
    ("c\u{2011}1  A; 30", "Line 1 already has the label c\u{2011}1  A."),
  ]

  for (line, reason) in mistakes {
    expect read_list("C-1 a; 5\n\n{line}\nnonsense") fails e and e == BadLine { number: 3, reason }
  }
}

test "whatever label is let through, the saved list reads back as it was" (name: Text, span: Span) {
  samples = read_list("First; 1\n{name}; {span.text()}") catch _ { return }
  expect read_list(list_text(samples)) == samples
}

test "changes are counted by exact label" {
  was = read_list("A; 1\nB; 2\nC; 3-5\nD; 6")
  expect SampleChanges.between(was, read_list("a; 1\nB; 2\nC; 4\nE; 6\nF; 7"))
    == SampleChanges { added: 3, removed: 2, moved: 1 }
  expect SampleChanges.between(was, was.reversed()).is_empty()
}

// ## Rows of a spreadsheet

table Cell | typed: Str | shown: Str | is_depth: Bool {
  empty    | ""         | ""         | false
  spaces   | " \u{a0}"  | ""         | false
  word     | " A"       | "A"        | false
  number   | "60.5 "    | "60.5"     | true
  slice    | "1.0–2.0"  | "1.0–2.0"  | true
}

type Separator = tab | semicolon
type LaterCells = List<(Separator, Cell)> where it.size <= 4

test "a row is read just if it's a label and a depth, and then only from its first two columns" (
  first: Cell,
  later: LaterCells,
) {
  var row = Text(first.typed)
  for (separator, cell) in later {
    row.add("{if separator is :tab { "\t" } else { ";" }}{cell.typed}")
  }

  text = "Z; 0\n{row}"
  unused = later.map(((separator, cell)) => separator is :tab and cell.shown == "")
  if first.shown == "" and unused.all(it => it) {
    expect tidied(text) == ["Z; 0.0"]
  } else if first.shown != ""
      and later.first() is some((_, second))
      and second.is_depth
      and unused[1..].all(it => it) {
    expect tidied(text) == ["Z; 0.0", "{first.shown}; {second.shown}"]
  } else {
    expect read_list(text) fails BadLine { number: 2, .. }
  }
}
