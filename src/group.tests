// What the scenes share.
import calls { Edit, ExportCall, Seen }
import csv
import test_tabs { BrowserTab, css }
import server/scenarios { TestClient }
import ../share/age_model { Depth }
import ../share/dating { Age, Dating }
import ../share/sample_list { list_text }
import ../share/surface { Year }
import ./account { joined }
import ./cores
import ./markers
import ./people { invited }
import ./revisions { Suggestion }
import ./samples { PastedList }
import ./state { CoreDetails, MarkerDetails, Name, Note, Pick }

pub fn dated(age: Age) -> Dating { Dating { age, uncertainty: 10, source: "A paper" } }

pub fn add_marker(person: TestClient, name: Name, age: Age) -> Text {
  person.send(Server.markers.add(MarkerDetails { name }, dated(age)))
}

pub fn at(marker_id: Str, depth: Depth) -> Pick { Pick { marker_id, depth } }

pub fn add_core(owner: TestClient, name: Name, picks: List<Pick>) -> Text {
  id = owner.send(Server.cores.add(CoreDetails { name }))
  set_depths(owner, id, picks)
  id
}

pub fn picks_in(person: TestClient, core_id: Str) -> List<Pick> {
  person.send(Server.cores.one(core_id)).contents.picks
}

// The call that changes a core's depths from what they are now.
pub fn setting_depths(
  person: TestClient,
  core_id: Str,
  picks: List<Pick>,
) -> ExportCall<List<Pick>> {
  Server.cores.set_depths(core_id, Edit.of(picks_in(person, core_id), picks))
}

pub fn set_depths(person: TestClient, core_id: Str, picks: List<Pick>) {
  _ = person.send(setting_depths(person, core_id, picks))
}

pub fn details_of(person: TestClient, core_id: Str) -> CoreDetails {
  person.send(Server.cores.one(core_id)).core.details
}

// The call that changes a core's year from what it is now.
pub fn setting_year(person: TestClient, core_id: Str, year: Year?) -> ExportCall<CoreDetails> {
  was = details_of(person, core_id)
  Server.cores.describe(core_id, Edit.of(was, CoreDetails { ..was, year }))
}

pub fn set_year(person: TestClient, core_id: Str, year: Year?) {
  _ = person.send(setting_year(person, core_id, year))
}

// A core's samples, as its owner's form would begin.
pub fn samples_in(person: TestClient, core_id: Str) -> Text {
  list_text(person.send(Server.cores.one(core_id)).contents.samples)
}

// The call that changes a core's samples from what they are now.
pub fn saving_samples(person: TestClient, core_id: Str, lines: Str) -> ExportCall<PastedList> {
  was = PastedList { lines: samples_in(person, core_id) }
  Server.samples.save(core_id, Edit.of(was, PastedList { lines }))
}

pub fn save_samples(person: TestClient, core_id: Str, lines: Str) {
  _ = person.send(saving_samples(person, core_id, lines))
}

// The call that deletes a core as this person sees it now.
pub fn deleting(person: TestClient, core_id: Str) -> ExportCall<()> {
  Server.cores.delete(Seen.of(person.send(Server.cores.one(core_id)).contents))
}

pub fn age_of(person: TestClient, marker_id: Str) -> Int? {
  person.send(Server.markers.list()).first_where(marker => marker.id == marker_id)?.dating.age
}

// The call that proposes a revision of the marker as this person sees it now.
pub fn proposing(person: TestClient, marker_id: Str, suggestion: Suggestion) -> ExportCall<Text> {
  seen = Seen.of(person.send(Server.markers.one(marker_id)).standing.dating)
  Server.revisions.propose(marker_id, seen, suggestion)
}

pub fn propose(person: TestClient, marker_id: Str, age: Age) -> Text {
  person.send(proposing(person, marker_id, Suggestion { dating: dated(age) }))
}

// The calls that decide on a revision as this person sees it now.
pub fn accepting(person: TestClient, id: Str) -> ExportCall<()> {
  Server.revisions.accept(Seen.of(person.send(Server.revisions.one(id)).review), "")
}

pub fn declining(person: TestClient, id: Str, note: Note = "Not convinced") -> ExportCall<()> {
  Server.revisions.decline(Seen.of(person.send(Server.revisions.one(id)).review), note)
}

// Ann and Bo are researchers, and Cy is a curator. The markers are at 1,000, 3,000, 5,000 and 9,000
// BP. Each core has a different choice of them, and Middle is missing from Tarn.
pub type Group {
  pub ann: TestClient,
  pub bo: TestClient,
  pub cy: TestClient,
  pub top: Text,
  pub middle: Text,
  pub lower: Text,
  pub base: Text,
  pub lake: Text,  // Ann's, with Top at 10, Middle at 110 and Base at 310 cm
  pub pond: Text,  // Bo's, with Middle at 40 and Lower at 90 cm
  pub tarn: Text,  // Bo's, with Top at 5 and Base at 85 cm
}

pub fn Group.new() -> Group {
  (ann, bo, cy) = (joined("ann"), joined("bo"), invited("cy", :curator).0)
  (base, top) = (add_marker(ann, "Base", 9_000), add_marker(ann, "Top", 1_000))
  (middle, lower) = (add_marker(bo, "Middle", 3_000), add_marker(bo, "Lower", 5_000))
  tarn = add_core(bo, "Tarn", [at(top, 5), at(base, 85)])
  lake = add_core(ann, "Lake", [at(top, 10), at(middle, 110), at(base, 310)])
  pond = add_core(bo, "Pond", [at(middle, 40), at(lower, 90)])
  Group { ann, bo, cy, top, middle, lower, base, lake, pond, tarn }
}

pub const lake_lines =
  "E; 210\nA; 5\nB; 10.02-10.03\nC; 20.25\nD; 60 – 61\nF; 309.5-310.5\nG; 310.01"

// The same group, with seven samples in Lake and one in Pond.
pub fn Group.with_samples() -> Group {
  group = Group()
  save_samples(group.ann, group.lake, lake_lines)
  save_samples(group.bo, group.pond, "P; 50")
  group
}

// The same group, with four samples at the top of Lake. Only C lies below its first marker.
pub fn Group.with_top_samples() -> Group {
  group = Group()
  save_samples(group.ann, group.lake, "Z; 0\nS; 0-1\nA; 5\nC; 20.25")
  group
}

// Reads the table that has this label, with a bar between each row's cells.
pub fn rows(tab: BrowserTab, label: Str) -> List<Text> {
  table = "table[aria-label='{label}']"
  cells = tab.texts(css("{table} tbody td"))
  cells.chunks(tab.count(css("{table} thead th"))).map(row => row.join(" | "))
}

// Reads the latest download in the same way, beginning with its header.
pub fn downloaded(tab: BrowserTab) -> List<Text> {
  text = (tab.downloads().last() else panic("nothing was downloaded")).text()
  csv.rows(text, ',').map(row => row.join(" | "))
}

// Reads the lines in a chart, each as "x1 y1 x2 y2".
pub fn lines(tab: BrowserTab, selector: Str) -> List<Text> {
  List.filled_by(tab.count(css(selector)), i => {
    line = css("{selector}:nth-child({i + 1} of {selector})")
    ["x1", "y1", "x2", "y2"].map(name => tab.attribute(line, name) else "").join(" ")
  })
}
