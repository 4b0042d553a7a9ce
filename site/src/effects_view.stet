// What a new dating would do to each core that cites its marker.
import icons { Icon }
import locale
import ../../share/age_model { Stretch }
import ../../share/dating { Dating }
import ../../share/effects { Bracket, Citation }
import ../../share/names
import ../../share/surface
import ../../src/state { Standing }
import ./plot { AgeLine, Axes, Grid, MarkerLabels }
import ./words { depth_span, rate, shift }

pub fn backward_cores(standing: Standing, dating: Dating) -> List<Citation> {
  claim every citation in standing.citations {
    result.has(citation) == (citation.bracket.obstacle(dating.age) is not none)
  }

  claim every citation in result { standing.citations.has(citation) }

  standing.citations.filter(citation => citation.would_run_backward(dating.age))
}

// What would have to change for these cores to run forward. A Surface's age comes from its year.
fn in_the_way(backward: [Citation], dating: Dating) -> Text {
  obstacles = backward.filter_map(citation => citation.bracket.obstacle(dating.age))
  years = Set.of(obstacles.filter_map(surface.year_of)).into_list().sorted().map(year => "{year}")
  if years.is_empty() { return "the depths" }
  "the depths and the {if years.size == 1 { "year" } else { "years" }} cored ({locale.list(years)})"
}

// The whole effect, in a sentence or two.
pub view EffectSummary(standing: Standing, dating: Dating) {
  backward = backward_cores(standing, dating)
  cores = standing.citations.size.with_noun("core", "cores")

  <p class="alert summary" class.danger={not backward.is_empty()} role="status">
    <Icon name={if backward.is_empty() { icons.circle_check } else { icons.triangle_alert }}/>
    <span>
      if not backward.is_empty() {
        "{locale.list(backward.map(citation => citation.core_name))} would run backward. "
        "This can't be accepted while {in_the_way(backward, dating)} stand as they are."
      } else if standing.citations.is_empty() {
        "No core cites this marker, so none would shift."
      } else if dating.age == standing.dating.age {
        "The age stays the same, so no core would shift."
      } else {
        "{cores} would shift, and none would run backward."
      }
    </span>
  </p>
}

// A card for each core, beginning with any that would run backward. A revision that was settled in
// older data has its cores in another order, so they're sorted by name here too.
pub view EffectCards(standing: Standing, dating: Dating) {
  live in_order = standing.citations.sorted_by(it => {
    (not it.would_run_backward(dating.age), names.order(it.core_name))
  })

  if not standing.citations.is_empty() {
    <p class="legend">
      <span class="former">"Before"</span>
      <span class="present">"With this revision"</span>
      <span>"Depth (cm) runs down, and age (BP) across. Bars are uncertainties."</span>
    </p>
    <ul class="effects">
      for citation in @in_order {
        <EffectCard citation={citation} dating={dating}/>
      }
    </ul>
  }
}

view EffectCard(citation: Citation, dating: Dating) {
  live before = citation.bracket
  live after = @before.revised(dating)
  live effect = @before.effect(dating)

  <li
    class="card stack"
    class.backward={@effect is :runs_backward(_)}
    aria-label={citation.core_name}
  >
    <header>
      <div class="titled">
        <a href="/cores/{citation.core_id}">{citation.core_name}</a>
        " "
        <small>{citation.owner}</small>
      </div>
      match @effect {
        :runs_backward(_) => <span class="badge danger">"Runs backward"</span>
        :no_shift => <span class="badge">"No shift"</span>
        :shifts(years) => <span class="badge primary">"Up to {shift(years)}"</span>
      }
    </header>
    <EffectChart before={@before} after={@after}/>
    if @effect is :runs_backward(stretch) {
      <p class="danger">{stretch.problem()}</p>
    } else if @effect is :shifts(_) {
      <ShiftFacts before={@before} after={@after}/>
    }
  </li>
}

view ShiftFacts(before: Bracket, after: Bracket) {
  <dl class="facts">
    <div><dt>"Depths that shift"</dt><dd>{depth_span(before.ties())}</dd></div>
    <div><dt>"Largest shift at"</dt><dd>"{before.tie.depth} cm"</dd></div>
    if before.above is some(upper) {
      was = rate(Stretch { upper, lower: before.tie })
      now = rate(Stretch { upper, lower: after.tie })
      <div><dt>"Years per cm above"</dt><dd>"{was} → {now}"</dd></div>
    }
    if before.below is some(lower) {
      was = rate(Stretch { upper: before.tie, lower })
      now = rate(Stretch { upper: after.tie, lower })
      <div><dt>"Years per cm below"</dt><dd>"{was} → {now}"</dd></div>
    }
  </dl>
}

const chart_height = 190

// Only the part that shifts is drawn, since a century wouldn't show on a whole core's chart.
view EffectChart(before: Bracket, after: Bracket) {
  live axes = Axes.around(before.ties() + after.ties())

  <figure class="plot effect-chart">
    <svg role="img" aria-label="Age against depth, before and after" height={chart_height}>
      <Grid axes={@axes}/>
      <MarkerLabels axes={@axes} ties={after.ties()} height={chart_height}/>
      <AgeLine class="former" axes={@axes} ties={before.ties()}/>
      <AgeLine class="present" axes={@axes} ties={after.ties()}/>
    </svg>
  </figure>
}
