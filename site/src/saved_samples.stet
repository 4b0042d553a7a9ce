// A core's saved samples, with their ages as the markers now stand.
import csv
import icons { Icon }
import extra/data_table { DataTable, column }
import ../../share/age_model { AgeModel }
import ../../share/sample_list { Label, Sample }
import ../../share/spans { depth_text }
import ../../src/cores { CorePage }
import ./dated_spans { DatedSpan, date }
import ./downloads { download_csv }
import ./search
import ./words { age_text }

pub view SavedSamples(found: CorePage, model: AgeModel) {
  live saved = found.contents.samples

  fn download() {
    download_csv("{found.core.details.name} saved samples", as_csv(model, found.sources, @saved))
  }

  <section>
    <header>
      <h2>"Samples"</h2>
      <div class="row">
        if not @saved.is_empty() {
          <button class="small" on.click={download()}>
            <Icon name={icons.download}/>
            "Download samples"
          </button>
        }
        if found.core.is_mine {
          <a class="button small" href="/cores/{found.core.id}/samples">
            <Icon name={icons.pencil}/>
            if @saved.is_empty() { "Add samples" } else { "Edit samples" }
          </a>
        }
      </div>
    </header>
    if @saved.is_empty() {
      <p class="muted">"No samples are saved in this core."</p>
    } else {
      <SavedTable rows={@saved.map(sample => row_of(model, sample))}/>
    }
  </section>
}

fn row_of(model: AgeModel, sample: Sample) -> DatedSpan<Label> {
  claim result.id == sample.label and result.depth == sample.span.text()
  claim result.age == model.age_at(sample.span.middle()).map(age => Int(age))

  date(model, sample.label, sample.span)
}

view SavedTable(rows: List<DatedSpan<Label>>) {
  live columns = [
    column("id", "Label", sortable: false),
    column("depth", "Depth (cm)", sortable: false, numeric: true),
    column("age", "Age (BP)", sortable: false),
    column("basis", "Basis", sortable: false, cell_class: "wrap"),
  ]

  live searched = search.searchable(rows, row => row.id, @columns)

  <DataTable table={@searched.table} label="Saved samples">
    view cell(row, field) {
      match field {
        "age" => "{age_text(row.age)}"
        else => "{@searched.table.cell_text(row, field)}"
      }
    }
  </DataTable>
}

// `sources` has one for each of the model's markers. A sample at a marker's own depth rests on that
// one alone, and leaves the second's columns blank.
fn as_csv(model: AgeModel, sources: [Text], saved: [Sample]) -> Text {
  var header: List<Text> = ["label", "top_cm", "bottom_cm", "age_years_bp", "basis"]
  var formats: List<csv.ColumnFormat> = [:words, :general, :general, :general, :words]
  for marker in ["marker_1", "marker_2"] {
    header += [
      Text(marker),
      "{marker}_age_years_bp",
      "{marker}_uncertainty_years",
      "{marker}_source",
    ]
    formats += [:words, :general, :general, :words]
  }

  var sheet = csv.Writer.for_people(',', formats)
  sheet.write_row(header)
  for sample in saved {
    (row, span) = (row_of(model, sample), sample.span)
    age = row.age.map(age => "{age}") else ""
    var cells: List<Text> = [
      sample.label,
      depth_text(span.top),
      depth_text(span.bottom),
      age,
      row.basis,
    ]
    for tie in model.basis_at(span.middle()) {
      source = sources[model.ties.find(tie) else panic("it's one of the model's markers")]
      cells += [tie.name, "{tie.age}", "{tie.uncertainty}", source]
    }

    cells.grow_by(header.size - cells.size, "")
    sheet.write_row(cells)
  }

  sheet.take_text()
}
