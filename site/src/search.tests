type Space = plain | no_break | narrow | thin | em | ideographic
type Margin = List<Space> where it.size <= 2
type Gap = List<Space> where 1 <= it.size <= 3
data Spacing { before: Margin, between: Gap, after: Margin }

fn spaced(spacing: Spacing) -> Text {
  "{spaces(spacing.before)}Hekla{spaces(spacing.between)}Ash{spaces(spacing.after)}"
}

fn spaces(run: [Space]) -> Text {
  run.map(it => [" ", "\u{a0}", "\u{202f}", "\u{2009}", "\u{2003}", "\u{3000}"][Int(it)]).join("")
}

test "a name is found however either is spaced, but not with its words run together" (
  saved: Spacing,
  typed: Spacing,
) {
  expect finds(spaced(typed), spaced(saved)) and finds(spaces(typed.between), spaced(saved))
  expect not finds("HeklaAsh", spaced(saved)) and not finds(spaced(typed), "HeklaAsh")
  expect with_plain_spaces(Query { search: spaced(typed) }).search_words() == ["hekla", "ash"]
}
