// One core, and its age model.
import calls
import fields
import icons { Icon }
import locale
import router
import extra/data_table { column }
import widgets/dialog
import ../../share/age_model { AgeModel, Centimeters, Stretch, Tie }
import ../../src/cores { Contents }
import ../../src/handover
import ../../src/history
import ../../src/revision_lists
import ./core_chart { CoreChart }
import ./core_forms { CoreDetailsDialog, HandOverButton }
import ./date_your_samples { DateYourSamples }
import ./history_view { History }
import ./layout { Shell }
import ./parts { Empty, Stat, one_page }
import ./revision_list { RevisionList }
import ./saved_samples { SavedSamples }
import ./words { age_span, depth_span, no_value, rate }

view CoreScreen(id: Text) at "/cores/{id}" in Shell {
  live found = await Server.cores.one(id)
  live entries = await Server.history.of_core(id)
  live waiting = await Server.revision_lists.open()
  live wait_ends = await Server.handover.waits_until(id)
  live core = @found.core
  live pending = @waiting.filter(revision => {
    revision.status is :waiting(shifted) and shifted.any(it => it.id == id)
  })

  <title>{@core.details.name}</title>
  <header>
    <hgroup>
      <h1>{@core.details.name}</h1>
      <p>
        if not @core.details.lake.is_blank() { "{@core.details.lake} · " }
        if @core.details.year is some(year) { "Cored in {year} · " }
        if @core.is_mine { "Your core" } else { "{@core.owner}'s core" }
      </p>
    </hgroup>
    <div class="row">
      <HandOverButton id={id} is_mine={@core.is_mine}/>
      if @core.is_mine {
        <OwnerButtons contents={@found.contents} may_delete={not @found.was_taken}/>
      }
    </div>
  </header>
  if @wait_ends is some(end) {
    <p class="alert handover-wait">
      "{@core.owner}'s account is disabled. If it stays so, this core can be handed over after {locale.date_time(end, time_style: :long)}."
    </p>
  }
  if @found.was_taken {
    <p class="muted taken">
      "A curator handed this core over while its owner's account was disabled. It can't be deleted, so that its history stays on record."
    </p>
  }
  if not @core.details.notes.is_blank() { <p class="notes">{@core.details.notes}</p> }
  if @core.ties.is_empty() {
    <Empty icon={icons.ruler} title="No markers are recorded in this core">
      <p>"With two or more, the mud between them gets ages."</p>
    </Empty>
  } else {
    <dl class="stats">
      <Stat label="Markers" figure="{@core.ties.size}"/>
      <Stat label="Dated depths" figure={depth_span(@core.ties)}/>
      <Stat label="Ages" figure={age_span(@core.ties)}/>
    </dl>
    <div class="card"><CoreChart ties={@core.ties}/></div>
    if not @pending.is_empty() {
      <section>
        <h2>"Waiting revisions that would shift it"</h2>
        <RevisionList revisions={@pending}/>
      </section>
    }
    <section>
      <h2>"Markers in this core"</h2>
      <TieTable ties={@core.ties}/>
    </section>
  }
  if AgeModel.of(@core.ties) is some(model) {
    <SavedSamples found={@found} model={model}/>
    if not @core.ties.is_empty() {
      <DateYourSamples core_name={@core.details.name} model={model}/>
    }
  }
  <History entries={@entries}/>
}

view OwnerButtons(contents: Contents, may_delete: Bool) {
  live decision = calls.deciding_on(contents)
  var is_describing = false

  if may_delete {
    <button
      class="ghost"
      on.click={
        question = "Delete {contents.details.name}?"
        detail = "This can't be undone. Settled revisions will still show their effect on it."
        if await dialog.confirm(question, detail, accept: "Delete core", is_destructive: true) {
          await Server.cores.delete(@decision.seen)
          router.push("/cores")
        }
      }
    >
      "Delete"
    </button>
  }
  <button class="ghost" on.click={@is_describing = true}>"Edit details"</button>
  <a class="button primary" href="/cores/{contents.id}/depths">
    <Icon name={icons.ruler}/>
    if contents.picks.is_empty() { "Record depths" } else { "Edit depths" }
  </a>
  if @is_describing {
    <CoreDetailsDialog
      id={contents.id}
      details={contents.details}
      on.close={@is_describing = false}
    />
  }
}

data Row { marker_id: Text?, name: Text, depth: Centimeters, age: Text, rate: Text }

Row is fields.Fields

fn rows_of(ties: [Tie]) -> List<Row> {
  var rows = List<Row>()
  for i, tie in ties {
    rows.push(Row {
      marker_id: tie.marker_id,
      name: tie.name,
      depth: tie.depth,
      age: "{tie.age.with_commas()} ± {tie.uncertainty.with_commas()}",
      rate: if ties.get(i + 1) is some(lower) {
        rate(Stretch { upper: tie, lower })
      } else {
        no_value
      },
    })
  }

  rows
}

// The rows stay in the core's order, since each rate is for the mud down to the next one.
view TieTable(ties: List<Tie>) {
  live columns = [
    column("name", "Marker", sortable: false),
    column("depth", "Depth (cm)", sortable: false),
    column("age", "Age (BP)", sortable: false, numeric: true),
    column("rate", "Years per cm below", sortable: false, numeric: true),
  ]

  live table = data_table.table(rows_of(ties), row => "{row.depth}", @columns, one_page(ties.size))

  <data_table.Table table={@table} label="Markers in this core">
    view cell(row, field) {
      match field {
        "name" if row.marker_id is some(id) => <a class="row-link" href="/markers/{id}">
          {row.name}
        </a>
        else => "{@table.cell_text(row, field)}"
      }
    }
  </data_table.Table>
}
