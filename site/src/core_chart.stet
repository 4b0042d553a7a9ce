// A core's age–depth chart, with the column of mud beside it. Pointing at a depth gives its age.
import ../../share/age_model { AgeModel, Centimeters, Depth, Tie, level_of }
import ./plot { AgeLine, Axes, Grid, MarkerLabels, label_height }
import ./words { age_span, depth_span }

pub view CoreChart(ties: List<Tie>) {
  live axes = Axes.around(ties).rounded()
  live model = AgeModel.of(ties)
  live height = max(400, ties.size * label_height)
  var pointed: Depth? = none
  live estimate = if @pointed is some(depth) { @model?.age_at(level_of(depth)) } else { none }

  <figure class="plot core-chart">
    <p class="axis-title">"Age (years BP)"</p>
    <p class="axis-title upright">"Depth (cm)"</p>
    <svg
      role="img"
      aria-label="Age against depth, for {depth_span(ties)} and {age_span(ties)}"
      height={@height}
      on.pointermove={
        @pointed = Depth.of(Centimeters.units(@axes.depths.value_at(event.y / event.height)))
      }
      on.pointerleave={@pointed = none}
    >
      <Grid axes={@axes}/>
      <MudColumn axes={@axes} ties={ties}/>
      <MarkerLabels axes={@axes} ties={ties} height={@height}/>
      <AgeLine class="present" axes={@axes} ties={ties}/>
      if @pointed is some(depth) and @estimate is some(age) {
        (x, y) = (@axes.ages.at(age), @axes.depths.at(depth.units))
        <g class="pointer">
          <line x1="0" x2={x} y1={y} y2={y}/>
          <line x1={x} x2={x} y1="0" y2={y}/>
          <circle cx={x} cy={y} r="4"/>
        </g>
      }
    </svg>
    <figcaption>
      match (@pointed, @estimate) {
        (some(depth), some(age)) => <strong>"{depth} cm is about {age.with_commas()} BP."</strong>
        (some(depth), none) => "No age is estimated at {depth} cm."
        else => "Bars are the markers' uncertainties. Point at a depth to read its age."
      }
    </figcaption>
  </figure>
}

// The mud is pale where it lies beyond the outermost markers, and so has no age.
view MudColumn(axes: Axes, ties: [Tie]) {
  <g class="mud-column">
    <line class="undated" x1="-14" x2="-14" y1="0" y2="100%"/>
    if ties.first() is some(top) and ties.last() is some(bottom) {
      <line
        class="dated"
        x1="-14"
        x2="-14"
        y1={axes.depths.at(top.depth.units)}
        y2={axes.depths.at(bottom.depth.units)}
      />
    }
    for tie in ties {
      y = axes.depths.at(tie.depth.units)
      <line class="guide" x1="0" x2="100%" y1={y} y2={y}/>
      <rect class.surface={tie.is_surface()} x="-25" y={y} width="22" height="4"/>
    }
  </g>
}
