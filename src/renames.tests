import calls { Edit }
import tasks
import test_tabs { BrowserTab, css }
import server/scenarios { TestClient, wait }
import ./account { signed_in }
import ./cores
import ./group { Group, add_marker }
import ./history
import ./main { play }
import ./markers
import ./state { MarkerDetails, Name }

with scenarios

fn describe(curator: TestClient, id: Str, details: MarkerDetails) {
  was = curator.send(Server.markers.one(id)).details
  _ = curator.send(Server.markers.describe(id, Edit.of(was, details)))
}

fn rename(curator: TestClient, id: Str, name: Name) {
  describe(curator, id, MarkerDetails { name })
}

fn listed_renames(tab: BrowserTab) -> List<Text> { tab.texts(css(".renames li > *")) }

test "when two markers' names are swapped, each one's screen says so" with test_tabs {
  play(() => {
    Group { ann, cy, top, middle, base, lake, .. } = Group()
    entries = ann.send(Server.history.of_core(lake))
    rename(cy, top, "X")
    rename(cy, middle, "Top")
    wait(24h)
    rename(cy, top, "Middle")
    describe(cy, base, MarkerDetails { name: "Base", volcano: "Katla", notes: "Gray" })

    tab = ann.open_tab("/markers/{top}")
    expect listed_renames(tab) == [
      "cy renamed it from “X” to “Middle”.", "Mar 2, 2027",
      "cy renamed it from “Top” to “X”.", "Mar 1, 2027",
    ]

    expect tab.is_visible("History of its name")
    tab.visit("/markers/{middle}")
    expect listed_renames(tab) == ["cy renamed it from “Middle” to “Top”.", "Mar 1, 2027"]
    tab.visit("/markers/{base}")
    expect tab.count(css(".renames")) == 0 and not tab.is_visible("History of its name")

    expect ann.send(Server.cores.one(lake)).core.ties.map(tie => tie.age) == [1_000, 3_000, 9_000]
    expect ann.send(Server.history.of_core(lake)) == entries
  })
}

fn recorded(person: TestClient, id: Str) -> List<Text> {
  person.send(Server.markers.one(id)).renames.map(it => "{it.was}>{it.now}")
}

test "a change of case or spacing is listed, and goes with its marker" with test_tabs {
  play(() => {
    Group { cy, top, .. } = Group()
    rename(cy, top, "Top ")
    spare = add_marker(cy, "Spare", 1)
    tab = cy.open_tab("/markers/{spare}")
    tab.click("Edit details")
    tab.type("Name", "SPARE")
    tab.click("Save")
    expect listed_renames(tab) == ["cy renamed it from “Spare” to “SPARE”.", "Mar 1, 2027"]

    tab.click("Remove")
    tab.click("Remove it")
    expect tab.address() == "/markers"
    tab.visit("/markers/{add_marker(cy, "Spare", 1)}")
    expect tab.texts(css("h1")) == ["Spare"] and tab.count(css(".renames")) == 0
    expect recorded(cy, top) == ["Top>Top "]
  })
}

test "of two renames at once, just the one that's saved is listed" {
  play(() => {
    (Group { cy, top, .. }, admin) = (Group(), signed_in("admin"))
    calls_to = [Name("A"), "B"].map(name => {
      Server.markers.describe(top, Edit.of(MarkerDetails { name: "Top" }, MarkerDetails { name }))
    })

    curators = [copy cy, admin]
    saved = simulate(only: [], () => {
      tasks.map_index(2, i => curators[i].post_call(calls_to[i]).status() == 200)
    })

    expect saved[0] != saved[1]
    expect recorded(cy, top) == [if saved[0] { "Top>A" } else { "Top>B" }]
  })
}
