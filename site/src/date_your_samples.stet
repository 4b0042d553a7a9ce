// "Date your samples", which gives the ages of any depths in a core. Nothing that's typed here is
// sent to the server. The samples that a core keeps are in saved_samples.stet.
import csv
import icons { Icon }
import unicode
import extra/data_table { column }
import ../../share/age_model { AgeModel }
import ../../share/spans { SampleDepth, Span, read_span }
import ./dated_spans { DatedSpan, date, is_dated_at }
import ./downloads { download_csv }
import ./words { age_text }

// Its id is its line's number, from 0.
type DatedLine = DatedSpan<Int>

pub view DateYourSamples(core_name: Text, model: AgeModel) {
  var typed = ""
  live dated = date_lines(model, @typed)

  fn download(rows: [DatedLine], title: Str) { download_csv("{core_name} {title}", as_csv(rows)) }

  <section>
    <header>
      <h2>"Date your samples"</h2>
      <button class="small" on.click={download(every_centimeter(model), "age model")}>
        <Icon name={icons.download}/>
        "Download every centimeter"
      </button>
    </header>
    <p class="muted">"Depths that you type here aren't saved, and nobody else sees them."</p>
    <div class="samples">
      <label>
        "Depths in cm, one to a line"
        <textarea
          value={edit @typed}
          placeholder="Type or paste a column, such as 20.25 or 60-61"
        ></textarea>
      </label>
      if not @dated.is_empty() {
        <div class="stack">
          <DatedTable rows={@dated}/>
          <button class="small end" on.click={download(@dated, "samples")}>
            <Icon name={icons.download}/>
            "Download these"
          </button>
        </div>
      }
    </div>
  </section>
}

view DatedTable(rows: List<DatedLine>) {
  live columns = [
    column("depth", "Depth (cm)", sortable: false, numeric: true),
    column("age", "Age (BP)", sortable: false),
    column("basis", "Basis", sortable: false, cell_class: "wrap"),
  ]

  live table = data_table.table(rows, row => "{row.id}", @columns)

  <data_table.Table table={@table} label="Sample ages">
    view cell(row, field) {
      match field {
        "age" => "{age_text(row.age)}"
        else => "{@table.cell_text(row, field)}"
      }
    }
  </data_table.Table>
  if rows.size > 10 { <data_table.Footer table={@table}/> }
}

// Each line that isn't blank is one depth or slice.
fn date_lines(model: AgeModel, text: Str) -> List<DatedLine> {
  claim result.size == text.lines().count(typed => not typed.is_blank())
  claim every row in result {
    text.lines().get(row.id) is some(typed) and match span_in(unicode.trim(typed)) {
      some(span) => is_dated_at(model, span, row)
      none => row.age is none
    }
  }

  var rows = List<DatedLine>()
  for line, typed in text.lines() {
    if typed.is_blank() { continue }
    trimmed = unicode.trim(typed)
    rows.push(match span_in(trimmed) {
      some(span) => date(model, Int(line), span)
      none => DatedLine { id: line, depth: trimmed, age: none, basis: not_a_depth }
    })
  }

  rows
}

const not_a_depth = "Not a depth such as 12.5 or 60-61"

fn span_in(text: Str) -> Span? {
  read_span(text) catch _ { return none }
}

// Every whole centimeter that has an age.
fn every_centimeter(model: AgeModel) -> List<DatedLine> {
  claim every row in result {
    any span: Span { is_dated_at(model, span, row) }
  }

  (some(top), some(bottom)) = (model.ties.first(), model.ties.last()) else return []
  var rows = List<DatedLine>()
  for centimeters in top.depth.to_int(:ceiling)..=bottom.depth.to_int(:floor) {
    depth = SampleDepth(centimeters)
    rows.push(date(model, Int(rows.size), Span { top: depth, bottom: depth }))
  }

  rows
}

fn as_csv(rows: [DatedLine]) -> Text {
  var sheet = csv.Writer.for_people(',', [:general, :general, :words])
  sheet.write_row(["depth_cm", "age_years_bp", "basis"])
  for row in rows {
    sheet.write_row([row.depth, row.age.map(age => "{age}") else "", row.basis])
  }

  sheet.take_text()
}
