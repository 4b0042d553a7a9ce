// Every core in the group.
import fields
import icons { Icon }
import extra/data_table { DataTable, column }
import ../../share/age_model { Centimeters }
import ../../src/cores { DatedCore }
import ./core_forms { NewCoreDialog }
import ./layout { Shell }
import ./parts { Empty }
import ./search
import ./words { age_span, depth_span }

data Row {
  id: Text,
  name: Text,
  lake: Text,
  owner: Text,
  markers: Int,
  depths: Text,
  ages: Text,
  // The two spans are sorted by their lower ends.
  deepest: Centimeters?,
  oldest: Int?,
}

Row is fields.Fields

fn row_of(core: DatedCore) -> Row {
  Row {
    id: core.id,
    name: core.details.name,
    lake: core.details.lake,
    owner: core.owner,
    markers: core.ties.size,
    depths: depth_span(core.ties),
    ages: age_span(core.ties),
    deepest: core.ties.last()?.depth,
    oldest: core.ties.last()?.age,
  }
}

view CoresScreen() at "/cores" in Shell {
  live all_cores = await Server.cores.list()
  var is_adding = false

  <title>"Cores"</title>
  <header>
    <hgroup>
      <h1>"Cores"</h1>
      <p>"Columns of lake mud, dated by the markers in them."</p>
    </hgroup>
    <button class="primary" on.click={@is_adding = true}>
      <Icon name={icons.plus}/>"Add a core"
    </button>
  </header>
  if @all_cores.is_empty() {
    <Empty icon={icons.cylinder} title="There are no cores yet">
      <p>"Add one of yours, and record the depths at which it contains each marker."</p>
    </Empty>
  } else {
    <CoreTable rows={@all_cores.map(row_of)}/>
  }
  if @is_adding { <NewCoreDialog on.close={@is_adding = false}/> }
}

view CoreTable(rows: List<Row>) {
  live columns = [
    column("name", "Core", also_shows: ["lake"]),
    column("owner", "Owner", filter: true),
    column("markers", "Markers"),
    column("deepest", "Dated depths"),
    column("oldest", "Ages"),
  ]

  live searched = search.searchable(rows, row => row.id, @columns, default_sort: "name")

  <DataTable table={@searched.table} label="Cores">
    view cell(row, field) {
      match field {
        "name" => <div class="titled">
          <a class="row-link" href="/cores/{row.id}">{row.name}</a>
          " "
          <small>{row.lake}</small>
        </div>
        "deepest" => "{row.depths}"
        "oldest" => "{row.ages}"
        else => "{@searched.table.cell_text(row, field)}"
      }
    }
  </DataTable>
}
