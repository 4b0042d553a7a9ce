test "a depth has up to two decimals, and a slice has a hyphen or an en dash" {
  expect read_span(" 20.25\u{a0}") == Span { top: 20.25, bottom: 20.25 }
  expect read_span(each("60-61", "60 – 61", "60.00–61.0")) == Span { top: 60, bottom: 61 }
  expect read_span("0-100000").middle() == 50_000
  expect read_span("10.02-10.03").middle() == 10.025
}

test "anything else is refused" {
  expect read_span(each("61-60", "60-60")) fails :upside_down
  expect read_span(
    each("", "20,5", "20.255", "100000.01", "-1", "5-", "1-2-3", "1—2", "0-100000.01", "20\t-28")
  ) fails :not_a_depth
}

test "a span is written with no more decimals than it needs" {
  expect ["0", "100", "20.5", "20.25", "60-61.05"].map(text => read_span(text).text())
    == ["0.0", "100.0", "20.5", "20.25", "60.0–61.05"]
}

test "what's written is read back" (span: Span) { expect read_span(span.text()) == span }
