// The cores side by side, with a line that follows each marker from one to the next.
import ../../share/age_model { Tie }
import ../../src/cores { DatedCore }
import ./scale { Scale, percent_text }
import ./search { finds }
import ./words { round_depth }

table Lineup | label: Str | axis: Str {
  by_depth   | "By depth" | "Depth (cm)"
  by_age     | "By age"   | "Age (years BP)"
}

fn Lineup.value(self, tie: Tie) -> Int {
  if self is :by_depth { tie.depth.units } else { tie.age }
}

// Where everything goes.
data Frame { lineup: Lineup, scale: Scale, column_count: Int }

fn Frame.new(cores: [DatedCore], lineup: Lineup) -> Frame {
  values = cores.flat_map(core => core.ties.map(tie => lineup.value(tie)))
  scale = Scale.around(min(0, values.min() else 0), values.max() else 0, 8).rounded()
  Frame { lineup, scale, column_count: cores.size }
}

fn Frame.x(self, column: Int) -> Text {
  percent_text(100.0 * (F64(column) + 0.5) / F64(@column_count))
}

fn Frame.y(self, tie: Tie) -> Text { @scale.at(@lineup.value(tie)) }

// A marker where it's found in one core.
data Band { key column: Int, tie: Tie }

// One marker, through all the cores that have it.
data Layer { key marker_id: Text, name: Text, age: Int, hue: Int = 0, bands: List<Band> = [] }

// Gives the youngest first.
fn layers_in(cores: [DatedCore]) -> List<Layer> {
  var layers = Map<Text, Layer>()
  for column, core in cores {
    for tie in core.ties {
      if tie.is_surface() { continue }  // It's its core's own, and so belongs to no layer.
      marker_id = tie.marker_id else panic("a registered marker has an id")
      new_layer = Layer { marker_id, name: tie.name, age: tie.age }
      layers.get_or_insert(marker_id, new_layer).bands.push(Band { column, tie })
    }
  }

  layers.values().sorted_by(layer => layer.age)
}

// The layers in the cores that are shown. They're colored by their places among all the cores'
// layers, so that a search changes no color.
fn colored_layers(shown: [DatedCore], cores: [DatedCore]) -> List<Layer> {
  var hues = Map<Text, Int>()
  for position, layer in layers_in(cores) { hues[layer.marker_id] = hue(position) }
  layers_in(shown).map(layer => Layer {
    ..layer,
    hue: hues.get(layer.marker_id) else panic("a shown core is one of the cores"),
  })
}

// Steps of the golden angle keep layers that lie close together far apart in color.
fn hue(position: Int) -> Int { (40 + position * 137) % 360 }

fn matches(core: DatedCore, typed: Str) -> Bool {
  finds(typed, core.details.name) or finds(typed, core.details.lake) or finds(typed, core.owner)
}

// Each of the cores has at least one marker.
pub view Correlation(cores: List<DatedCore>, edit search: Text) {
  var lineup = Lineup.by_depth
  var picked: Text? = none
  live shown = cores.filter(core => matches(core, @search))
  live frame = Frame(@shown, @lineup)
  live layers = colored_layers(@shown, cores)

  // Someone may take the marker out of the last core that has it, or a search may hide that core.
  live followed = @layers.first_where(layer => layer.marker_id == @picked)?.marker_id

  <section class="card stack correlation">
    <header>
      <hgroup>
        <h2>"The cores side by side"</h2>
        <p>"Pick a marker to follow it from lake to lake."</p>
      </hgroup>
      <div class="segmented" role="group" aria-label="Line the cores up">
        for choice in Lineup.all {
          <button aria-pressed={choice == @lineup} on.click={@lineup = choice}>
            {choice.label}
          </button>
        }
      </div>
    </header>
    <input
      type="search"
      aria-label="Search the cores"
      placeholder="Search by core, lake or owner"
      value={edit @search}
    />
    if @shown.is_empty() {
      <p class="empty" role="status">"No core matches “{@search}”."</p>
    } else {
      <Drawing cores={@shown} layers={@layers} frame={@frame} followed={@followed}/>
    }
    <div class="layer-keys">
      for layer in @layers {
        is_followed = @followed == layer.marker_id
        <button
          class="ghost small"
          aria-pressed={is_followed}
          on.click={@picked = if is_followed { none } else { layer.marker_id }}
        >
          <span class="swatch" style.background-color="hsl({layer.hue} 55% 60%)"></span>
          {layer.name}
        </button>
      }
    </div>
  </section>
}

view Drawing(cores: [DatedCore], layers: [Layer], frame: Frame, followed: Text?) {
  <div class="scroller" tabindex="0" role="group" aria-label="Drawing of the cores">
    <figure class="plot" style.min-width="{6 + 6 * cores.size}rem">
      <p class="axis-title upright">{frame.lineup.axis}</p>
      <div class="core-names">
        for core in cores {
          <div class="titled">
            <a href="/cores/{core.id}">{core.details.name}</a>
            " "
            <small>{core.details.lake}</small>
          </div>
        }
      </div>
      <svg role="img" aria-label="{frame.lineup.axis} of each marker in each core" height="320">
        <Rulings frame={frame}/>
        for layer in layers {
          is_faded = followed is some(id) and id != layer.marker_id
          <Links layer={layer} frame={frame} class.faded={is_faded}/>
        }
        <g class="mud-column">
          for column, core in cores {
            <Mud ties={core.ties} x={frame.x(column)} frame={frame}/>
          }
        </g>
        for layer in layers {
          is_followed = followed == layer.marker_id
          <Bands
            layer={layer}
            frame={frame}
            is_labeled={is_followed}
            class.faded={followed is not none and not is_followed}
          />
        }
      </svg>
    </figure>
  </div>
}

view Rulings(frame: Frame) {
  <g class="grid">
    for tick in frame.scale.ticks() {
      y = frame.scale.at(tick)
      <line x1="0" x2="100%" y1={y} y2={y}/>
      <text class="depth-tick" x="-8" y={y}>
        if frame.lineup is :by_depth { "{round_depth(tick)}" } else { "{tick.with_commas()}" }
      </text>
    }
  </g>
}

// The mud above the top marker has a depth but no age, so it's only drawn by depth.
view Mud(ties: [Tie], x: Text, frame: Frame) {
  (some(top), some(bottom)) = (ties.first(), ties.last()) else return

  if frame.lineup is :by_depth {
    <line class="undated" x1={x} x2={x} y1="0" y2={frame.y(top)}/>
  }
  <line class="dated" x1={x} x2={x} y1={frame.y(top)} y2={frame.y(bottom)}/>
  if top.is_surface() {
    <rect class="surface" x={x} y={frame.y(top)} width="32" height="5">
      <title>{top.text()}</title>
    </rect>
  }
}

// A link is dashed where it passes cores that don't have the marker.
view Links(layer: Layer, frame: Frame, ...g) {
  <g class="links" stroke="hsl({layer.hue} 45% 50%)" ...>
    for i in 1..layer.bands.size {
      (left, right) = (layer.bands[i - 1], layer.bands[i])
      <line
        class.skipping={right.column - left.column > 1}
        x1={frame.x(left.column)}
        y1={frame.y(left.tie)}
        x2={frame.x(right.column)}
        y2={frame.y(right.tie)}
      />
    }
  </g>
}

view Bands(layer: Layer, frame: Frame, is_labeled: Bool, ...g) {
  <g class="bands" fill="hsl({layer.hue} 55% 60%)" ...>
    for band in layer.bands {
      (x, y) = (frame.x(band.column), frame.y(band.tie))
      <rect x={x} y={y} width="32" height="5"><title>{band.tie.text()}</title></rect>
      if is_labeled {
        <text x={x} y={y} dx="20" dy="-7">"{band.tie.depth} cm"</text>
      }
    }
  </g>
}
