// How depths, ages and rates are written.
import ../../share/age_model { Centimeters, Stretch, Tie }
import ../../share/effects { Room }
import ../../src/state { Verdict }

pub const no_value = "—"

// These two take a core's markers from the top down.
pub fn depth_span(ties: [Tie]) -> Text {
  (some(top), some(bottom)) = (ties.first(), ties.last()) else return no_value
  if ties.size == 1 { "{top.depth} cm" } else { "{top.depth} to {bottom.depth} cm" }
}

pub fn age_span(ties: [Tie]) -> Text {
  (some(top), some(bottom)) = (ties.first(), ties.last()) else return no_value
  if ties.size == 1 { return "{top.age.with_commas()} BP" }
  "{top.age.with_commas()} to {bottom.age.with_commas()} BP"
}

pub fn age_text(age: Int?) -> Text { age.map(years => years.with_commas()) else "No age" }

// In years per centimeter. Mud that settled fast needs more decimals, or it would read as 0.
pub fn rate(stretch: Stretch) -> Text {
  years = stretch.years_per_cm()
  years.to_fixed(if years < 1.0 { 3 } else { 1 })
}

// A depth on an axis, in centimeters, with no decimal unless it needs one.
pub fn round_depth(millimeters: Int) -> Text {
  if millimeters % 10 == 0 { return (millimeters / 10).with_commas() }
  "{Centimeters.units(millimeters)}"
}

// For a drawing, whose text can't wrap.
pub fn shortened(text: Str, most_characters: Int) -> Text {
  if text.char_count() <= most_characters { return text }
  var start = ""
  for character in text.chars {
    if start.char_count() < most_characters - 1 { start.push_char(character) }
  }

  "{start.trim()}…"
}

expect round_depth(12_000) == "1,200" and round_depth(15) == "1.5"
expect shortened("Öræfajökull", 11) == "Öræfajökull" and shortened("Öræfajökull", 5) == "Öræf…"

// How far a revision moves a marker's age.
pub fn shift(years: Int) -> Text {
  if years == 0 { return "Same age" }
  direction = if years > 0 { "older" } else { "younger" }
  "{years.abs().with_commas()} {if years.abs() == 1 { "year" } else { "years" }} {direction}"
}

expect [shift(1_200), shift(-1), shift(0)] == ["1,200 years older", "1 year younger", "Same age"]

pub table past_tense(verdict: Verdict) -> Str {
  :accepted  => "accepted"
  :declined  => "declined"
  :withdrawn => "withdrew"
}

pub fn room_text(room: Room) -> Text {
  limits = match (room.younger, room.older) {
    (some(younger), some(older)) =>
      "older than {younger.with_commas()} and younger than {older.with_commas()}"
    (some(younger), none) => "older than {younger.with_commas()}"
    (none, some(older)) => "younger than {older.with_commas()}"
    (none, none) => return "No core limits this marker's age."
  }

  "To keep every core running forward, it has to be {limits} BP."
}

test "mud that settled fast doesn't read as having taken no time" {
  upper = Tie { marker_id: "a", name: "A", depth: 0, age: 100, uncertainty: 0 }
  expect rate(Stretch { upper, lower: Tie { ..upper, depth: 250, age: 101 } }) == "0.004"
}
