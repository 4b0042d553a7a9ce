// The top of a core, which is dated by the year that it was cored.
import ./age_model { AgeModel, Level, Tie }
import ./dating { Age, Dating, Source, year_of_age_zero }

// Only the server knows the present year. 2950 is the last that has an Age.
pub type Year = Int where 1900 <= it <= 2950, "Enter a whole year, from 1900 to the present one."

pub fn dating_of(year: Year) -> Dating {
  Dating { age: Age(year_of_age_zero - year), uncertainty: 0, source: Source("Cored in {year}") }
}

pub fn tie_of(year: Year) -> Tie {
  claim result
    == Tie { marker_id: none, name: "Surface", depth: 0, age: 1950 - year, uncertainty: 0 }

  Tie.of(none, "Surface", dating_of(year), 0)
}

// The year cored, if this is a Surface. A settled revision keeps a core's markers and not its
// details, so the year can only come from the age.
pub fn year_of(tie: Tie) -> Int? {
  claim (result is not none) == tie.is_surface()
  claim every year: Year {
    if tie == tie_of(year) { result == Int(year) }
  }

  if tie.is_surface() { year_of_age_zero - tie.age } else { none }
}

// All of a core's markers, from the top down.
pub fn with_surface(year: Year?, registered: [Tie]) -> List<Tie> {
  claim match year {
    some(cored) => result.size == registered.size + 1
      and result[0] == tie_of(cored)
      and every i in 0..registered.size { result[i + 1] == registered[i] }
    none => result == registered
  }

  var ties = List<Tie>()
  if year is some(cored) { ties.push(tie_of(cored)) }
  ties.extend(registered)
  ties
}

// The harm that a year must never do, whether it's set, changed or cleared.
pub proof fn year_changes_no_age_from_the_first_marker_down(
  plain: AgeModel,
  dated: AgeModel,
  year: Year?,
  depth: Level,
) {
  require dated.ties == with_surface(year, plain.ties)
  require plain.ties.first() is some(first) and depth >= first.level()
  claim dated.age_at(depth) == plain.age_at(depth)
}
