// What the scenes share.
import test_tabs { BrowserTab, css }
import server/scenarios { TestClient }
import ../share/dating { Age, Dating }
import ./markers
import ./state { MarkerDetails, Name }

pub fn dated(age: Age) -> Dating { Dating { age, uncertainty: 10, source: "A paper" } }

pub fn add_marker(person: TestClient, name: Name, age: Age) -> Text {
  person.send(Server.markers.add(MarkerDetails { name }, dated(age)))
}

// Reads the table that has this label, with a bar between each row's cells.
pub fn rows(tab: BrowserTab, label: Str) -> List<Text> {
  table = "table[aria-label='{label}']"
  cells = tab.texts(css("{table} tbody td"))
  cells.chunks(tab.count(css("{table} thead th"))).map(row => row.join(" | "))
}
