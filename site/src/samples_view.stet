// Gives the ages of any depths in a core. Nothing that's typed here is sent to the server.
import browser
import icons { Icon }
import extra/data_table { column }
import ../../share/age_model { AgeModel }
import ./samples { Sample, as_csv, date_lines, every_centimeter }
import ./words { age_text }

pub view SampleAges(core_name: Text, model: AgeModel) {
  var typed = ""
  live dated = date_lines(model, @typed)

  fn download(rows: [Sample], title: Str) {
    Files.download(File([as_csv(rows)], "{core_name} {title}.csv"))
  }

  <section>
    <header>
      <h2>"Date your samples"</h2>
      <button class="small" on.click={download(every_centimeter(model), "age model")}>
        <Icon name={icons.download}/>
        "Download every centimeter"
      </button>
    </header>
    <p class="muted">"Depths that you type here aren't saved, and nobody else sees them."</p>
    <div class="samples">
      <label>
        "Depths in cm, one to a line"
        <textarea
          value={edit @typed}
          placeholder="Type or paste a column, such as 20.25 or 60-61"
        ></textarea>
      </label>
      if not @dated.is_empty() {
        <div class="stack">
          <SampleTable rows={@dated}/>
          <button class="small end" on.click={download(@dated, "samples")}>
            <Icon name={icons.download}/>
            "Download these"
          </button>
        </div>
      }
    </div>
  </section>
}

view SampleTable(rows: List<Sample>) {
  live columns = [
    column("depth", "Depth (cm)", sortable: false, numeric: true),
    column("age", "Age (BP)", sortable: false),
    column("basis", "Basis", sortable: false, cell_class: "wrap"),
  ]

  live table = data_table.table(rows, row => "{row.line}", @columns)

  <data_table.Table table={@table} label="Sample ages">
    view cell(row, field) {
      match field {
        "age" => "{age_text(row.age)}"
        else => "{@table.cell_text(row, field)}"
      }
    }
  </data_table.Table>
  if rows.size > 10 { <data_table.Footer table={@table}/> }
}
