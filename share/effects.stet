// What a new age for one marker would do to the cores that cite it.
import ./age_model { AgeModel, Level, Stretch, Tie, first_reversal, is_on_line, runs_forward }
import ./dating { Age, Dating }

// A marker in one core, with the markers next to it. A new age for it reaches no further than them.
pub data Bracket { above: Tie?, tie: Tie, below: Tie? }

pub fn Bracket.around(ties: [Tie], position: Size) -> Bracket {
  require position < ties.size
  claim result.tie == ties[position]
  claim if position == 0 { result.above is none } else { result.above == ties[position - 1] }
  claim if position == ties.size - 1 {
    result.below is none
  } else {
    result.below == ties[position + 1]
  }

  Bracket { above: ties.get(position - 1), tie: ties[position], below: ties.get(position + 1) }
}

// From the top down.
pub fn Bracket.ties(self) -> List<Tie> {
  claim match (@above, @below) {
    (none, none) => result == [@tie]
    (some(above), none) => result == [above, @tie]
    (none, some(below)) => result == [@tie, below]
    (some(above), some(below)) => result == [above, @tie, below]
  }

  var ties = List<Tie>()
  if @above is some(above) { ties.push(above) }
  ties.push(@tie)
  if @below is some(below) { ties.push(below) }
  ties
}

pub fn Bracket.revised(self, dating: Dating) -> Bracket {
  claim result.above == @above and result.below == @below
  claim result.tie == Tie { ..@tie, age: dating.age, uncertainty: dating.uncertainty }

  Bracket { ..self, tie: Tie.of(@tie.marker_id, @tie.name, dating, @tie.depth) }
}

// The neighbor that the marker would reach or pass, so that the core ran backward.
pub fn Bracket.obstacle(self, age: Age) -> Tie? {
  if @above is some(above) and age <= above.age { return above }
  if @below is some(below) and age >= below.age { return below }
  none
}

// What a core's card says of a new dating. A shift is the marker's own, which is the largest.
pub type Effect = runs_backward(Stretch) | no_shift | shifts(years: Int)

pub fn Bracket.effect(self, dating: Dating) -> Effect {
  claim match result {
    // The two that it names are the revised marker and a neighbor, and they're out of order.
    :runs_backward(Stretch { upper, lower }) => {
      revised = @revised(dating).tie
      (upper.depth >= lower.depth or upper.age >= lower.age)
        and ((@above == upper and lower == revised) or (upper == revised and @below == lower))
    }
    :no_shift => dating.age == @tie.age
    :shifts(years) => years != 0 and @tie.age + years == dating.age
  }

  if first_reversal(@revised(dating).ties()) is some(stretch) { return :runs_backward(stretch) }
  years = dating.age - @tie.age
  if years == 0 { :no_shift } else { :shifts(years) }
}

// A core that cites a marker.
pub data Citation { key core_id: Text, core_name: Text, owner: Text, bracket: Bracket }

pub fn Citation.would_run_backward(self, age: Age) -> Bool { @bracket.obstacle(age) is not none }

// The ages that a marker has to stay strictly between. A limit is none if no core sets one.
pub data Room { younger: Int?, older: Int? }

pub fn Room.has(self, age: Age) -> Bool { (@younger else age - 1) < age < (@older else age + 1) }

pub fn room(citations: [Citation]) -> Room {
  claim every age: Age {
    result.has(age) == citations.all(citation => not citation.would_run_backward(age))
  }

  var found = Room { younger: none, older: none }
  for Citation { bracket, .. } in citations {
    if bracket.above is some(above) { found.younger = max(above.age, found.younger else above.age) }
    if bracket.below is some(below) { found.older = min(below.age, found.older else below.age) }
  }

  found
}

// ## Why a bracket is all that the curator needs to see

// The two have the same markers at the same depths, and only one marker's age may differ.
spec fn is_revision(before: [Tie], after: [Tie], position: Size) -> Bool {
  position < before.size and after.size == before.size and every i in 0..before.size {
    after[i].depth == before[i].depth and (i == position or after[i].age == before[i].age)
  }
}

pub proof fn obstacle_means_backward(before: AgeModel, after: [Tie], position: Size) {
  require is_revision(before.ties, after, position)
  claim (Bracket.around(before.ties, position).obstacle(after[position].age) is none)
    == runs_forward(after)
}

// A card is flagged just when the whole core would run backward. So it agrees with the summary and
// the Accept button, which go by `obstacle`.
pub proof fn card_is_flagged_if_backward(
  before: AgeModel,
  after: [Tie],
  position: Size,
  dating: Dating,
) {
  require is_revision(before.ties, after, position) and after[position].age == dating.age
  claim (Bracket.around(before.ties, position).effect(dating) is :runs_backward(_))
    == (not runs_forward(after))
}

pub proof fn nothing_shifts_outside_a_bracket(
  before: AgeModel,
  after: AgeModel,
  position: Size,
  depth: Level,
) {
  require is_revision(before.ties, after.ties, position)

  spec bracket = Bracket.around(before.ties, position)
  claim if (bracket.above is some(above) and depth <= above.level())
      or (bracket.below is some(below) and depth >= below.level()) {
    after.age_at(depth) == before.age_at(depth)
  }
}

// No age moves further than the marker's own, or the other way.
pub proof fn marker_shifts_most(before: AgeModel, after: AgeModel, position: Size, depth: Level) {
  require is_revision(before.ties, after.ties, position)

  spec shift = after.ties[position].age - before.ties[position].age
  claim if before.age_at(depth) is some(was) {
    after.age_at(depth) is some(now) and min(0, shift) <= now - was <= max(0, shift)
  }

  i = before.ties.find_where(tie => tie.level() >= depth) else return
  if i > 0
      and depth < before.ties[i].level()
      and before.age_at(depth) is some(was)
      and after.age_at(depth) is some(now) {
    line_shifts_with_its_ends(
      Stretch { upper: before.ties[i - 1], lower: before.ties[i] },
      Stretch { upper: after.ties[i - 1], lower: after.ties[i] },
      depth,
      was,
      now,
    )
  }
}

proof fn line_shifts_with_its_ends(
  before: Stretch,
  after: Stretch,
  depth: Level,
  was: Age,
  now: Age,
) {
  require after.upper.depth == before.upper.depth and after.lower.depth == before.lower.depth
  require before.upper.level() < depth < before.lower.level()
  require is_on_line(before.upper, before.lower, depth, was)
  require is_on_line(after.upper, after.lower, depth, now)

  spec upper_shift = after.upper.age - before.upper.age
  spec lower_shift = after.lower.age - before.lower.age
  claim min(upper_shift, lower_shift) <= now - was <= max(upper_shift, lower_shift)
}
