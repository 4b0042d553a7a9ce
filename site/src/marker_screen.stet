// One marker: its age, the cores that cite it, and how its age and its name have changed.
import calls
import fields
import icons { Icon }
import locale
import router
import extra/data_table { column }
import widgets/dialog
import ../../share/age_model { Centimeters, Tie }
import ../../share/effects { Citation, room }
import ../../src/markers { ShownRename }
import ../../src/revision_lists
import ../../src/state { MarkerDetails }
import ./layout { Shell }
import ./marker_forms { MarkerDetailsDialog }
import ./parts { Stat, one_page }
import ./revision_list { RevisionList }
import ./words { room_text }

view MarkerScreen(id: Text) at "/markers/{id}" in Shell {
  live marker = await Server.markers.one(id)
  live revisions = await Server.revision_lists.of_marker(id)
  live citations = @marker.standing.citations

  <title>{@marker.details.name}</title>
  <header>
    <hgroup>
      <h1>{@marker.details.name}</h1>
      if not @marker.details.volcano.is_blank() { <p>{@marker.details.volcano}</p> }
    </hgroup>
    <div class="row">
      if @marker.may_edit {
        is_unused = @citations.is_empty() and @revisions.is_empty()
        <CuratorButtons id={id} details={@marker.details} is_unused={is_unused}/>
      }
      <a class="button primary" href="/markers/{id}/revise">
        <Icon name={icons.git_compare_arrows}/>
        "Propose a revision"
      </a>
    </div>
  </header>
  <dl class="stats">
    <Stat label="Age" figure={@marker.standing.dating.text()}/>
    <Stat label="Cited by" figure={@citations.size.with_noun("core", "cores")}/>
  </dl>
  <dl class="evidence">
    <div><dt>"Source"</dt><dd>{@marker.standing.dating.source}</dd></div>
    if not @marker.details.notes.is_blank() {
      <div><dt>"Notes"</dt><dd class="notes">{@marker.details.notes}</dd></div>
    }
  </dl>
  <section>
    <h2>"Cores that cite it"</h2>
    if @citations.is_empty() {
      <p class="muted">"Nobody has recorded this marker in a core yet."</p>
    } else {
      <p class="muted room">{room_text(room(@citations))}</p>
      <CitationTable rows={@citations.map(row_of)}/>
    }
  </section>
  <section>
    <h2>"History of its age"</h2>
    if not @revisions.is_empty() { <RevisionList revisions={@revisions}/> }
    <p class="muted registration">
      "{@marker.registrant} registered it on {locale.moment_date(@marker.registered_at)}, at {@marker.first_dating.text()}. "
      "Source: {@marker.first_dating.source}"
    </p>
  </section>
  if not @marker.renames.is_empty() { <Renames renames={@marker.renames}/> }
}

view Renames(renames: List<ShownRename>) {
  <section>
    <h2>"History of its name"</h2>
    <ul class="list history renames">
      for rename in renames {
        <li>
          <div><p>"{rename.person} renamed it from “{rename.was}” to “{rename.now}”."</p></div>
          <span class="muted">{locale.moment_date(rename.at)}</span>
        </li>
      }
    </ul>
  </section>
}

view CuratorButtons(id: Text, details: MarkerDetails, is_unused: Bool) {
  live decision = calls.deciding_on(details)
  var is_describing = false

  if is_unused {
    <button
      class="ghost"
      on.click={
        if await dialog.confirm(
          "Remove {details.name}?",
          accept: "Remove it",
          is_destructive: true,
        ) {
          await Server.markers.remove(id, @decision.seen)
          router.push("/markers")
        }
      }
    >
      "Remove"
    </button>
  }
  <button class="ghost" on.click={@is_describing = true}>"Edit details"</button>
  if @is_describing {
    <MarkerDetailsDialog id={id} details={details} on.close={@is_describing = false}/>
  }
}

data Row { id: Text, core: Text, owner: Text, depth: Centimeters, above: Text, below: Text }

Row is fields.Fields

fn row_of(citation: Citation) -> Row {
  Row {
    id: citation.core_id,
    core: citation.core_name,
    owner: citation.owner,
    depth: citation.bracket.tie.depth,
    above: neighbor(citation.bracket.above),
    below: neighbor(citation.bracket.below),
  }
}

fn neighbor(tie: Tie?) -> Text {
  tie.map(it => "{it.name}, {it.age.with_commas()} BP") else words.no_value
}

view CitationTable(rows: List<Row>) {
  live columns = [
    column("core", "Core", sortable: false),
    column("owner", "Owner", sortable: false),
    column("above", "Marker above", sortable: false),
    column("below", "Marker below", sortable: false),
    column("depth", "Depth (cm)", sortable: false),
  ]

  live table = data_table.table(rows, row => row.id, @columns, one_page(rows.size))

  <data_table.Table table={@table} label="Cores that cite it">
    view cell(row, field) {
      match field {
        "core" => <a class="row-link" href="/cores/{row.id}">{row.core}</a>
        else => "{@table.cell_text(row, field)}"
      }
    }
  </data_table.Table>
}
