// A core's age model: the markers in it, joined by straight lines. The server and the page both
// work from this.
import ./dating { Age, Dating, Uncertainty }

// Centimeters below the top of a core.
pub type Centimeters = Decimal(1)

pub type Depth = Centimeters
  where 0 <= it <= 100_000, "Enter a depth from 0 to 100,000 cm, to one decimal place."

// A depth to be dated. It has three decimals, so as to hold the exact middle of any slice.
pub type FineCentimeters = Decimal(3)
pub type Level = FineCentimeters where 0 <= it <= 100_000

pub fn level_of(depth: Depth) -> Level { Level(FineCentimeters.units(depth.units * 100)) }

// Where a marker lies in one core, and how old it is. A core's Surface isn't in the register, and
// so has no id.
pub data Tie { key marker_id: Text?, name: Text, depth: Depth, age: Age, uncertainty: Uncertainty }

pub fn Tie.of(take marker_id: Text?, name: Str, dating: Dating, depth: Depth) -> Tie {
  Tie { marker_id, name, depth, age: dating.age, uncertainty: dating.uncertainty }
}

// A registered marker may be called "Surface" too, so the name doesn't tell.
pub fn Tie.is_surface(self) -> Bool { @marker_id is none }

pub fn Tie.level(self) -> Level { level_of(@depth) }

pub fn is_forward(upper: Tie, lower: Tie) -> Bool {
  upper.depth < lower.depth and upper.age < lower.age
}

// Each marker is deeper and older than all those before it.
pub spec fn runs_forward(ties: [Tie]) -> Bool {
  every lower in 0..ties.size {
    every upper in 0..lower {
      ties[upper].depth < ties[lower].depth and ties[upper].age < ties[lower].age
    }
  }
}

// Two neighboring markers, and the mud between them.
pub data Stretch { upper: Tie, lower: Tie }

pub fn stretches(ties: [Tie]) -> List<Stretch> {
  claim result.size == max(0, ties.size - 1)
  claim every i, stretch in result { stretch.upper == ties[i] and stretch.lower == ties[i + 1] }

  var found = List<Stretch>()
  for i in 1..ties.size { found.push(Stretch { upper: ties[i - 1], lower: ties[i] }) }
  found
}

// Finds the highest stretch that doesn't run forward.
pub fn first_reversal(ties: [Tie]) -> Stretch? {
  claim (result is none) == runs_forward(ties)

  for i in 1..ties.size {
    if not is_forward(ties[i - 1], ties[i]) {
      return Stretch { upper: ties[i - 1], lower: ties[i] }
    }
  }

  none
}

// Says why a reversal can't be allowed.
pub fn Stretch.problem(self) -> Text {
  if @upper.depth == @lower.depth {
    return "{@upper.name} and {@lower.name} can't both be at {@upper.depth} cm."
  }

  "{@lower.text()} would lie below {@upper.text()}, but not be older."
}

pub fn Tie.text(self) -> Text { "{@name} ({@age.with_commas()} BP, at {@depth} cm)" }

// How long a centimeter of this mud took to settle.
pub fn Stretch.years_per_cm(self) -> F64 {
  F64(@lower.age - @upper.age) / F64(@lower.depth - @upper.depth)
}

// Whether `age` is the year nearest to the straight line between two markers, at this depth. A half
// goes to the older year. Both sides are multiplied by twice the thickness, to keep them whole.
pub spec fn is_on_line(upper: Tie, lower: Tie, depth: Level, age: Int) -> Bool {
  (top, bottom) = (upper.level().units, lower.level().units)
  thickness = bottom - top
  exact = upper.age * (bottom - depth.units) + lower.age * (depth.units - top)
  (2 * age - 1) * thickness <= 2 * exact < (2 * age + 1) * thickness
}

fn interpolate(upper: Tie, lower: Tie, depth: Level) -> Age {
  require upper.level() < depth < lower.level() and upper.age < lower.age
  claim is_on_line(upper, lower, depth, result)
  claim upper.age <= result <= lower.age

  thickness = lower.level().units - upper.level().units
  below_upper = depth.units - upper.level().units
  upper.age + (2 * (lower.age - upper.age) * below_upper + thickness) / (2 * thickness)
}

// The markers of a core that runs forward, from the top down.
pub type AgeModel { pub readonly ties: List<Tie> }
  claim runs_forward(@ties)

pub fn AgeModel.of(ties: [Tie]) -> AgeModel? {
  claim (result is not none) == runs_forward(ties)
  claim if result is some(model) { model.ties == ties }

  if first_reversal(ties) is none { AgeModel { ties: copy ties } } else { none }
}

pub fn AgeModel.age_at(self, depth: Level) -> Age? {
  // There's an age just where there's a marker at or above the depth, and one at or below it.
  claim (result is not none)
    == (@ties.any(tie => tie.level() <= depth) and @ties.any(tie => tie.level() >= depth))
  claim every tie in @ties {
    if tie.level() == depth { result == tie.age }
  }

  claim every i in 1..@ties.size {
    if @ties[i - 1].level() < depth < @ties[i].level() {
      result is some(age) and is_on_line(@ties[i - 1], @ties[i], depth, age)
    }
  }

  i = try @ties.find_where(tie => tie.level() >= depth)
  if @ties[i].level() == depth { return @ties[i].age }
  if i == 0 { return none }
  interpolate(@ties[i - 1], @ties[i], depth)
}

// The markers that the age at this depth rests on: the one that's there, or those on each side.
pub fn AgeModel.basis_at(self, depth: Level) -> List<Tie> {
  claim result.is_empty() == (@age_at(depth) is none)
  claim every tie in @ties {
    if tie.level() == depth { result == [tie] }
  }

  claim every i in 1..@ties.size {
    if @ties[i - 1].level() < depth < @ties[i].level() { result == [@ties[i - 1], @ties[i]] }
  }

  i = @ties.find_where(tie => tie.level() >= depth) else return []
  if @ties[i].level() == depth { return [@ties[i]] }
  if i == 0 { return [] }
  [@ties[i - 1], @ties[i]]
}

// The harm that an age model must never do, however it rounds.
pub proof fn deeper_mud_is_never_younger(model: AgeModel, higher: Level, deeper: Level) {
  require higher <= deeper
  claim if model.age_at(higher) is some(above) and model.age_at(deeper) is some(below) {
    above <= below
  }
}
