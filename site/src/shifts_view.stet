// How a revision moves the samples in each core that cites its marker.
import csv
import fields
import icons { Icon }
import extra/data_table { DataTable, column }
import widgets/dialog
import ../../share/names
import ../../share/shifts { CoreShifts, ShiftedSample, Tally }
import ../../share/spans { depth_text }
import ../../src/revisions { RevisionPage }
import ../../src/shifting
import ./downloads { download_csv }
import ./effects_view { backward_cores }
import ./parts { one_page }
import ./search
import ./words { no_value, shift }

pub view SampleShifts(revision: RevisionPage, tallies: List<Tally>) {
  live total = tallies.sum(tally => tally.count)

  <div class="row">
    <p class="sample-total">{total_text(revision, @total)}</p>
    if @total > 0 {
      <button
        class="small end"
        on.click={
          cores = await Server.shifting.samples(revision.review.id, none)
          download_csv("{revision.marker_name} shifting samples", as_csv(cores))
        }
      >
        <Icon name={icons.download}/>
        "Download shifting samples"
      </button>
    }
  </div>
  if not revision.review.standing.citations.is_empty() {
    <p class="muted only-saved">
      "Only saved samples are counted. A core with none here may still shift, as its card below shows."
    </p>
    <CoreTable revision_id={revision.review.id} rows={core_rows(revision, tallies)}/>
  }
}

fn total_text(revision: RevisionPage, total: Int) -> Text {
  samples = if total == 0 { "No sample" } else { total.with_noun("sample", "samples") }
  counted = match revision.outcome?.verdict {
    none => "{samples} would shift."
    some(:accepted) => "{samples} shifted."
    some(_) => "{samples} would have shifted."
  }

  if backward_cores(revision.review.standing, revision.dating).is_empty() { return counted }
  "{counted} Cores that would run backward aren't counted."
}

data CoreRow { id: Text, core: Text, owner: Text, runs_backward: Bool, count: Int, largest: Int }

CoreRow is fields.Fields

fn core_rows(revision: RevisionPage, tallies: [Tally]) -> List<CoreRow> {
  by_core = Map.of(tallies, tally => (tally.core_id, tally))
  rows = revision.review.standing.citations.map(citation => CoreRow {
    id: citation.core_id,
    core: citation.core_name,
    owner: citation.owner,
    runs_backward: citation.would_run_backward(revision.dating.age),
    count: by_core.get(citation.core_id)?.count else 0,
    largest: by_core.get(citation.core_id)?.largest else 0,
  })

  rows.sorted_by(row => (not row.runs_backward, -row.largest.abs(), names.order(row.core)))
}

// It has every core on one page, so that none is out of sight when the curator decides.
view CoreTable(revision_id: Text, rows: List<CoreRow>) {
  var opened_id: Text? = none
  live columns = [
    column("core", "Core", sortable: false),
    column("owner", "Owner", sortable: false),
    column("count", "Saved samples that shift", sortable: false),
    column("largest", "Their largest shift", sortable: false),
  ]

  live table = data_table.table(rows, row => row.id, @columns, one_page(rows.size))

  <data_table.Table table={@table} label="Samples that shift in each core">
    view cell(row, field) {
      match field {
        "core" => <div>
          "{row.core}"
          if row.runs_backward { " " <span class="badge danger">"Runs backward"</span> }
        </div>
        "count" | "largest" if row.runs_backward => "{no_value}"
        "count" if row.count > 0 => <button
          class="link"
          aria-label="Show {row.count.with_noun("sample", "samples")} in {row.core}"
          on.click={@opened_id = row.id}
        >
          {row.count.with_noun("sample", "samples")}
        </button>
        "count" => "None"
        "largest" => "{if row.count > 0 { shift(row.largest) } else { no_value }}"
        else => "{@table.cell_text(row, field)}"
      }
    }
  </data_table.Table>
  if rows.first_where(row => row.id == @opened_id) is some(row) {
    <ShiftsDialog
      revision_id={revision_id}
      core_id={row.id}
      core_name={row.core}
      on.close={@opened_id = none}
    />
  }
}

data SampleRow { label: Text, depth: Text, before: Int, after: Int, change: Text }

SampleRow is fields.Fields

fn sample_row(shifted: ShiftedSample) -> SampleRow {
  ShiftedSample { sample, before, after } = shifted
  SampleRow {
    label: sample.label,
    depth: sample.span.text(),
    before,
    after,
    change: shift(shifted.years()),
  }
}

view ShiftsDialog(revision_id: Text, core_id: Text, core_name: Text, on.close) {
  live found = Server.shifting.samples(revision_id, core_id)
  live rows = @found.map(cores => cores.flat_map(core => core.samples.map(sample_row)))
  live columns = [
    column("label", "Label", sortable: false),
    column("depth", "Depth (cm)", sortable: false, numeric: true),
    column("before", "Before (BP)", sortable: false),
    column("after", "After (BP)", sortable: false),
    column("change", "Change", sortable: false, numeric: true),
  ]

  live searched = search.searchable(@rows, row => row.label, @columns)

  <dialog.Dialog class="shifts" aria-label="Shifting samples in {core_name}" on.close={on.close()}>
    <div class="stack">
      <h2>"Shifting samples in {core_name}"</h2>
      <DataTable
        table={@searched.table}
        label="Shifting samples"
        empty="No sample shifts in this core."
      >
        view cell(row, field) {
          match field {
            "before" => "{row.before.with_commas()}"
            "after" => "{row.after.with_commas()}"
            else => "{@searched.table.cell_text(row, field)}"
          }
        }
      </DataTable>
      <div class="row"><button class="end" on.click={on.close()}>"Close"</button></div>
    </div>
  </dialog.Dialog>
}

fn as_csv(cores: [CoreShifts]) -> Text {
  var sheet = csv.Writer.for_people(',', [:words, :words])
  sheet.write_row([
    "core", "label", "top_cm", "bottom_cm", "age_before_years_bp", "age_after_years_bp",
    "years_older",
  ])

  for core in cores {
    for shifted in core.samples {
      ShiftedSample { sample, before, after } = shifted
      (top, bottom) = (depth_text(sample.span.top), depth_text(sample.span.bottom))
      sheet.write_row([
        core.core_name,
        sample.label,
        top,
        bottom,
        "{before}",
        "{after}",
        "{shifted.years()}",
      ])
    }
  }

  sheet.take_text()
}
