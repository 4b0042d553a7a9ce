// The register: every marker, with the age that's in force.
import fields
import icons { Icon }
import extra/data_table { DataTable, column }
import ../../src/markers { ListedMarker }
import ./layout { Shell }
import ./marker_forms { NewMarkerDialog }
import ./parts { Empty }
import ./search

data Row {
  id: Text,
  name: Text,
  volcano: Text,
  age: Int,
  uncertainty: Int,
  cores: Int,
  source: Text,
}

Row is fields.Fields

fn row_of(marker: ListedMarker) -> Row {
  Row {
    id: marker.id,
    name: marker.details.name,
    volcano: marker.details.volcano,
    age: marker.dating.age,
    uncertainty: marker.dating.uncertainty,
    cores: marker.core_count,
    source: marker.dating.source,
  }
}

view MarkersScreen() at "/markers" in Shell {
  live register = await Server.markers.list()
  var is_adding = false

  <title>"Markers"</title>
  <header>
    <hgroup>
      <h1>"Markers"</h1>
      <p>"Dated ash layers. Ages are calendar years before 1950 (BP)."</p>
    </hgroup>
    <button class="primary" on.click={@is_adding = true}>
      <Icon name={icons.plus}/>
      "Register a marker"
    </button>
  </header>
  if @register.is_empty() {
    <Empty icon={icons.mountain} title="The register is empty">
      <p>"Register each ash layer once, with its age and a source, and any core can cite it."</p>
    </Empty>
  } else {
    <MarkerTable rows={@register.map(row_of)}/>
  }
  if @is_adding { <NewMarkerDialog on.close={@is_adding = false}/> }
}

view MarkerTable(rows: List<Row>) {
  live columns = [
    column("name", "Marker", also_shows: ["volcano"]),
    column("age", "Age (BP)"),
    column("uncertainty", "± years"),
    column("cores", "Cores"),
    column("source", "Source", cell_class: "wrap"),
  ]

  live searched = search.searchable(rows, row => row.id, @columns, default_sort: "age")

  <DataTable table={@searched.table} label="Markers">
    view cell(row, field) {
      match field {
        "name" => <div class="titled">
          <a class="row-link" href="/markers/{row.id}">{row.name}</a>
          " "
          <small>{row.volcano}</small>
        </div>
        "age" => "{row.age.with_commas()}"
        "uncertainty" => "{row.uncertainty.with_commas()}"
        else => "{@searched.table.cell_text(row, field)}"
      }
    }
  </DataTable>
}
