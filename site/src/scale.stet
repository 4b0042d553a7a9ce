// Where things go on a chart. Positions are percentages of the plot, so that a chart fills any
// width and its text stays the same size.

// An axis, with a tick at each multiple of `step`.
pub data Scale { low: Int, high: Int, step: Int } where low < high and step >= 1

// Goes from `least` to `most`, in at most this many steps of 1, 2 or 5 times a power of ten.
pub fn Scale.around(least: Int, most: Int, steps: Int) -> Scale {
  require least <= most and steps >= 1

  high = max(most, least + 1)
  Scale { low: least, high, step: round_step((high - least).ceil_div(steps)) }
}

// Widened to start and end on a tick. One that starts below zero keeps its start, or an eruption
// since 1950 would add thousands of years of the future to its chart.
pub fn Scale.rounded(self) -> Scale {
  low = if @low < 0 { @low } else { @low - @low % @step }
  Scale { low, high: @high.ceil_div(@step) * @step, step: @step }
}

fn round_step(at_least: Int) -> Int {
  var power = 1
  loop {
    for multiple in [1, 2, 5] {
      if multiple * power >= at_least { return multiple * power }
    }

    power *= 10
  }
}

pub fn Scale.ticks(self) -> List<Int> {
  (first, last) = (@low.ceil_div(@step), @high.floor_div(@step))
  List.filled_by(last - first + 1, i => (first + i) * @step)
}

// The ticks whose labels stand apart on a plot that's this many ems wide. They're evenly spaced,
// and are just the first and the last if there's no more room.
pub fn Scale.labeled_ticks(self, ems: Int) -> List<Int> {
  ticks = @ticks()
  widest = ticks.map(width_in_ems).max() else return []
  step_width = F64(ems) * F64(@step) / F64(@high - @low)
  var stride = 1
  while stride < ticks.size - 1 and F64(stride) * step_width < widest + label_gap { stride += 1 }
  ticks.chunks(stride).map(chunk => chunk[0])
}

// In a broad font, a digit takes 0.64 em and a comma half of that.
fn width_in_ems(age: Int) -> F64 {
  label = age.with_commas()
  0.64 * F64(label.size) - 0.32 * F64(label.bytes.count(it => it == ','))
}

const label_gap = 0.6

pub fn Scale.percent(self, value: Int) -> F64 { 100.0 * F64(value - @low) / F64(@high - @low) }

// The position as an attribute's value.
pub fn Scale.at(self, value: Int) -> Text { percent_text(@percent(value)) }

pub fn percent_text(percent: F64) -> Text { "{percent.to_fixed(2)}%" }

pub fn Scale.value_at(self, fraction: F64) -> Int {
  (F64(@low) + fraction * F64(@high - @low)).round().to_int_clamped(@low, @high)
}

// Moves labels, which are in order, until they're `gap` apart and none is past 100.
pub fn spread(wanted: [F64], gap: F64) -> List<F64> {
  var placed: List<F64> = copy wanted
  for i in 1..placed.size { placed[i] = max(placed[i], placed[i - 1] + gap) }

  var limit = 100.0
  for i in reverse 0..placed.size {
    placed[i] = min(placed[i], limit)
    limit = placed[i] - gap
  }

  placed
}

expect Scale.around(990, 9_010, 5).ticks() == [2_000, 4_000, 6_000, 8_000]
expect Scale.around(990, 9_010, 5).rounded().ticks() == [0, 2_000, 4_000, 6_000, 8_000, 10_000]
expect Scale.around(-60, 75, 4).rounded().ticks() == [-50, 0, 50, 100]
expect Scale.around(-60, 12_000, 5).rounded().low == -60
expect Scale.around(7, 7, 5).ticks() == [7, 8]
expect Scale.around(100, 500, 4).at(200) == "25.00%"

expect Scale.around(10_890, 15_110, 5).rounded().labeled_ticks(13)
  == [10_000, 12_000, 14_000, 16_000]

expect spread([10.0, 11.0, 50.0, 99.0, 100.0], 5.0) == [10.0, 15.0, 50.0, 95.0, 100.0]

test "a scale covers its values, with only a few ticks" (a: i32, b: i32) {
  scale = Scale.around(min(a, b), max(a, b), 5).rounded()
  expect scale.low <= min(a, b) and max(a, b) <= scale.high and 2 <= scale.ticks().size <= 7
}

type Years = Int where -5_001_000 <= it <= 10_000_000

test "at least two ticks are labeled, and any more are evenly spaced with room between" (
  a: Years,
  b: Years,
  ems: u8,
  is_rounded: Bool,
) {
  plain = Scale.around(min(a, b), max(a, b), 5)
  scale = if is_rounded { plain.rounded() } else { plain }
  labeled = scale.labeled_ticks(ems)
  expect labeled.size >= 2
  if labeled != [scale.ticks()[0], scale.ticks().last() else never] {
    for i in 1..labeled.size {
      (left, right) = (labeled[i - 1], labeled[i])
      apart = (scale.percent(right) - scale.percent(left)) / 100.0 * F64(ems)
      needed = (width_in_ems(left) + width_in_ems(right)) / 2.0
      expect right - left == labeled[1] - labeled[0] and apart - needed > 0.59
    }
  }
}
