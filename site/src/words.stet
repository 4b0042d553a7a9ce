// How depths, ages and rates are written.
import ../../share/age_model { Stretch, Tie }

const no_value = "—"

// These two take a core's markers from the top down.
pub fn depth_span(ties: [Tie]) -> Text {
  (some(top), some(bottom)) = (ties.first(), ties.last()) else return no_value
  if ties.size == 1 { "{top.depth} cm" } else { "{top.depth} to {bottom.depth} cm" }
}

pub fn age_span(ties: [Tie]) -> Text {
  (some(top), some(bottom)) = (ties.first(), ties.last()) else return no_value
  if ties.size == 1 { return "{top.age.with_commas()} BP" }
  "{top.age.with_commas()} to {bottom.age.with_commas()} BP"
}

// In years per centimeter. Mud that settled fast needs more decimals, or it would read as 0.
pub fn rate(stretch: Stretch) -> Text {
  years = stretch.years_per_cm()
  years.to_fixed(if years < 1.0 { 3 } else { 1 })
}
