// The revisions that are waiting for a curator, and the record of those that are settled.
import fields
import icons
import locale
import extra/data_table { DataTable, column }
import ../../src/revision_lists { ListedRevision }
import ../../src/state { Verdict }
import ./layout { Shell }
import ./parts { Empty }
import ./revision_list { RevisionList, VerdictBadge }
import ./search

view RevisionsScreen() at "/revisions" in Shell {
  live waiting = await Server.revision_lists.open()
  live settled = await Server.revision_lists.settled()

  <title>"Revisions"</title>
  <header>
    <hgroup>
      <h1>"Revisions"</h1>
      <p>"A marker's age changes only when a curator accepts one of these."</p>
    </hgroup>
  </header>
  <section>
    <h2>"Waiting for a curator"</h2>
    if @waiting.is_empty() {
      <Empty icon={icons.git_compare_arrows} title="Nothing is waiting">
        <p>"To propose a new age, open its marker in " <a href="/markers">"the register"</a> "."</p>
      </Empty>
    } else {
      <RevisionList revisions={@waiting}/>
    }
  </section>
  if not @settled.is_empty() {
    <section>
      <h2>"Settled"</h2>
      <SettledTable rows={@settled.filter_map(row_of)}/>
    </section>
  }
}

data Row {
  id: Text,
  marker: Text,
  before: Int,
  after: Int,
  proposer: Text,
  proposed_at: Moment,
  verdict: Verdict,
}

Row is fields.Fields

fn row_of(revision: ListedRevision) -> Row? {
  :settled(verdict, _) = revision.status else return none
  Row {
    id: revision.id,
    marker: revision.marker_name,
    before: revision.before.age,
    after: revision.after.age,
    proposer: revision.proposer,
    proposed_at: revision.proposed_at,
    verdict,
  }
}

view SettledTable(rows: List<Row>) {
  live columns = [
    column("marker", "Marker"),
    column("before", "Before (BP)"),
    column("after", "Proposed (BP)"),
    column("proposer", "Proposer"),
    column("proposed_at", "Proposed on"),
    column("verdict", "Outcome", filter: true),
  ]

  live searched = search.searchable(rows, row => row.id, @columns, default_sort: "-proposed_at")

  <DataTable table={@searched.table} label="Settled revisions">
    view cell(row, field) {
      match field {
        "marker" => <a class="row-link" href="/revisions/{row.id}">{row.marker}</a>
        "before" => "{row.before.with_commas()}"
        "after" => "{row.after.with_commas()}"
        "proposed_at" => "{locale.moment_date(row.proposed_at)}"
        "verdict" => <VerdictBadge verdict={row.verdict}/>
        else => "{@searched.table.cell_text(row, field)}"
      }
    }
  </DataTable>
}
