// What the scenes share.
import calls { Edit, ExportCall }
import test_tabs { BrowserTab, css }
import server/scenarios { TestClient }
import ../share/age_model { Depth }
import ../share/dating { Age, Dating }
import ./cores
import ./markers
import ./state { CoreDetails, MarkerDetails, Name, Pick }

pub fn dated(age: Age) -> Dating { Dating { age, uncertainty: 10, source: "A paper" } }

pub fn add_marker(person: TestClient, name: Name, age: Age) -> Text {
  person.send(Server.markers.add(MarkerDetails { name }, dated(age)))
}

pub fn at(marker_id: Str, depth: Depth) -> Pick { Pick { marker_id, depth } }

pub fn add_core(owner: TestClient, name: Name, picks: List<Pick>) -> Text {
  id = owner.send(Server.cores.add(CoreDetails { name }))
  set_depths(owner, id, picks)
  id
}

pub fn picks_in(person: TestClient, core_id: Str) -> List<Pick> {
  person.send(Server.cores.one(core_id)).contents.picks
}

// The call that changes a core's depths from what they are now.
pub fn setting_depths(
  person: TestClient,
  core_id: Str,
  picks: List<Pick>,
) -> ExportCall<List<Pick>> {
  Server.cores.set_depths(core_id, Edit.of(picks_in(person, core_id), picks))
}

pub fn set_depths(person: TestClient, core_id: Str, picks: List<Pick>) {
  _ = person.send(setting_depths(person, core_id, picks))
}

// Reads the table that has this label, with a bar between each row's cells.
pub fn rows(tab: BrowserTab, label: Str) -> List<Text> {
  table = "table[aria-label='{label}']"
  cells = tab.texts(css("{table} tbody td"))
  cells.chunks(tab.count(css("{table} thead th"))).map(row => row.join(" | "))
}
