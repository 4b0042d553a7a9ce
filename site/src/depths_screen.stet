// Where an owner records a core's depths, and sees its chart change as they type.
import drafts
import editing { Draft }
import icons { Icon }
import router
import unicode
import widgets/combobox
import widgets/toasts
import ../../share/age_model { Centimeters, Depth, Tie, first_reversal }
import ../../share/surface { with_surface }
import ../../src/cores { Contents }
import ../../src/markers { ListedMarker }
import ../../src/state { Pick }
import ./core_chart { CoreChart }
import ./layout { Shell }
import ./parts { Empty, FormButtons }
import ./search

view DepthsScreen(id: Text) at "/cores/{id}/depths" in Shell {
  live contents = await Server.cores.to_edit(id)
  live register = await Server.markers.list()

  <title>"Depths in {@contents.details.name}"</title>
  <header>
    <hgroup>
      <h1>"Depths in {@contents.details.name}"</h1>
      <p>"Centimeters below the top of the core. A deeper marker has to be older."</p>
    </hgroup>
  </header>
  if @register.is_empty() {
    <Empty icon={icons.mountain} title="There are no markers to cite yet">
      <a class="button" href="/markers">"Open the register"</a>
    </Empty>
  } else {
    <DepthsForm contents={@contents} register={@register}/>
  }
}

view DepthsForm(contents: Contents, register: List<ListedMarker>) {
  var draft = Draft.of(contents.picks)
  live placed = preview(@draft.filter_map(row => row.value()), register)
  live ties = with_surface(contents.details.year, @placed)
  live cited = @draft.map(row => row.marker_id.text())

  // The rows stay in order of age, which is the order that their depths have to be in.
  fn add_row(marker: ListedMarker) {
    younger =
      register.count(other => @cited.has(other.id) and other.dating.age <= marker.dating.age)
    var row = Draft<Pick>.blank()
    row.marker_id.set(marker.id)
    @draft.insert(younger, row)
    Window.focus("depth-{younger}")
  }

  <div class="beside">
    <form
      class="card"
      edits={edit @draft}
      key={contents.id}
      on.submit={
        await Server.cores.set_depths(contents.id, form)
        toasts.show("The depths were saved.", kind: :success)
        router.push("/cores/{contents.id}")
      }
    >
      <MarkerPicker
        markers={register.filter(marker => not @cited.has(marker.id))}
        on.pick={add_row(value)}
      />
      <ul class="picks">
        for i, row in @draft {
          <PickRow
            pick={edit @draft[i]}
            position={i}
            marker={register.first_where(marker => marker.id == row.marker_id.text())}
            on.remove={_ = @draft.remove(i)}
          />
        }
      </ul>
      <drafts.Autosave name="depths"/>
      <FormButtons submit="Save depths" has_draft on.cancel={router.push("/cores/{contents.id}")}/>
    </form>
    <div class="card stack">
      if @placed.is_empty() {
        <p class="muted">"Add a marker and enter its depth, and the chart will appear here."</p>
      } else {
        <CoreChart ties={@ties}/>
      }
      if first_reversal(@ties) is some(reversal) {
        <p class="alert danger">{reversal.problem()}</p>
      }
    </div>
  </div>
}

// The markers that the core would cite, from the top down.
fn preview(picks: [Pick], register: [ListedMarker]) -> List<Tie> {
  ties = picks.filter_map(pick => {
    marker = try register.first_where(it => it.id == pick.marker_id)
    some(Tie.of(marker.id, marker.details.name, marker.dating, pick.depth))
  })

  ties.sorted_by(tie => tie.depth)
}

view MarkerPicker(markers: List<ListedMarker>, on.pick: ListedMarker) {
  var typed = ""

  <label>
    "Add a marker"
    <combobox.Combobox
      placeholder="Search the register"
      mode={:auto_highlight}
      text={@typed}
      options={markers.filter(marker => search.finds(@typed, marker.details.name))}
      on.input={@typed = value}
      on.pick={
        @typed = ""
        on.pick(value)
      }
    >
      view row(marker) {
        "{marker.details.name}, {marker.dating.age.with_commas()} BP"
      }
    </combobox.Combobox>
  </label>
}

view PickRow(edit pick: Draft<Pick>, position: Int, marker: ListedMarker?, on.remove) {
  live name = marker?.details.name else "A removed marker"

  <li>
    <div class="titled">{@name} " " <small>{marker?.dating.text() else ""}</small></div>
    <span class="input">
      <input
        id="depth-{position}"
        aria-label="Depth of {@name}"
        inputmode="decimal"
        autocomplete="off"
        value={edit @pick.depth}
        on.input={allow_spare_zeros(edit @pick.depth)}
        required
      />
      <span>"cm"</span>
    </span>
    <button type="button" class="ghost icon" aria-label="Remove {@name}" on.click={on.remove()}>
      <Icon name={icons.x}/>
    </button>
  </li>
}

// A field counts decimals as they're written, and so turns down 310.50. This reads that by its
// value, as a sample's depth is read, and leaves the text as it was typed.
fn allow_spare_zeros(edit depth: Draft<Depth>) {
  if depth.value() is not none { return }
  typed = Text(depth.text())
  plain = unicode.trim(typed)
  number = Centimeters.read(plain) else return

  // In some languages 1.500 is a depth of 1,500 cm, so that stays refused.
  could_be_thousands = plain.cut('.').1?.size == 3 and 1 <= number <= 100
  if not could_be_thousands { editing.enter(edit depth, "{number}", typed) }
}
