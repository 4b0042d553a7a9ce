// The parts of an age–depth plot. Depth runs down the page, as it does in the lake, and age runs to
// the right.
import ../../share/age_model { Tie, is_forward, stretches }
import ./scale { Scale, percent_text }
import ./words { round_depth }

// Depths are in millimeters.
pub data Axes { ages: Scale, depths: Scale }

// Leaves room for each marker's uncertainty.
pub fn Axes.around(ties: [Tie]) -> Axes {
  youngest = ties.map(tie => tie.age - tie.uncertainty).min() else 0
  oldest = ties.map(tie => tie.age + tie.uncertainty).max() else 0
  depths = ties.map(tie => tie.depth.units)
  Axes {
    ages: Scale.around(youngest, oldest, 5),
    depths: Scale.around(depths.min() else 0, depths.max() else 0, 5),
  }
}

pub fn Axes.rounded(self) -> Axes { Axes { ages: @ages.rounded(), depths: @depths.rounded() } }

// A plot's width, in ems, isn't known here. So each age says at which of these it's labeled, and
// style.css, which has the same numbers, hides the others.
const plot_widths = [0, 13, 20, 28, 40]

pub view Grid(axes: Axes) {
  live labeled = plot_widths.map(width => (width, axes.ages.labeled_ticks(width)))

  <g class="grid">
    for age in axes.ages.ticks() {
      x = axes.ages.at(age)
      <line x1={x} x2={x} y1="0" y2="100%"/>
      widths = @labeled.filter(((_, ages)) => ages.has(age)).map(((width, _)) => "{width}")
      <text class="age-tick" data-widths={widths.join(" ")} x={x} y="-12">{age.with_commas()}</text>
    }
    for millimeters in axes.depths.ticks() {
      y = axes.depths.at(millimeters)
      <line x1="0" x2="100%" y1={y} y2={y}/>
      <text class="depth-tick" x="-8" y={y}>{round_depth(millimeters)}</text>
    }
  </g>
}

// Joins the markers, and stops at the outermost ones.
pub view AgeLine(axes: Axes, ties: [Tie], ...g) {
  <g ...>
    for i, stretch in stretches(ties) key i {
      <line
        class="stretch"
        class.backward={not is_forward(stretch.upper, stretch.lower)}
        x1={axes.ages.at(stretch.upper.age)}
        y1={axes.depths.at(stretch.upper.depth.units)}
        x2={axes.ages.at(stretch.lower.age)}
        y2={axes.depths.at(stretch.lower.depth.units)}
      />
    }
    for tie in ties {
      y = axes.depths.at(tie.depth.units)
      <line
        class="uncertainty"
        x1={axes.ages.at(tie.age - tie.uncertainty)}
        x2={axes.ages.at(tie.age + tie.uncertainty)}
        y1={y}
        y2={y}
      />
      <circle cx={axes.ages.at(tie.age)} cy={y} r="4"/>
    }
  </g>
}

// Names each marker to the right of the plot, which is `height` pixels tall.
pub view MarkerLabels(axes: Axes, ties: [Tie], height: Int) {
  wanted = ties.map(tie => axes.depths.percent(tie.depth.units))
  placed = scale.spread(wanted, 100.0 * F64(label_height) / F64(height))

  <svg class="labels" x="100%">
    for i, tie in ties {
      <line x1="0" y1={percent_text(wanted[i])} x2="12" y2={percent_text(placed[i])}/>
      <text x="16" y={percent_text(placed[i])}>{words.shortened(tie.name, 18)}</text>
    }
  </svg>
}

pub const label_height = 17
