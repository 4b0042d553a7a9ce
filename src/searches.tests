// Scenes of stray spaces in a search, or in the name that it's for.
import test_tabs { css, role }
import server/scenarios { wait }
import ./group { Group, accepting, add_core, add_marker, at, propose, save_samples }
import ./main { play }
import ./state { Name }

with scenarios, test_tabs

test "a stray space doesn't hide a marker from a core's depths" {
  play(() => {
    Group { ann, lake, .. } = Group()
    _ = add_marker(ann, "Hekla  4", 4_200)
    tab = ann.open_tab("/cores/{lake}/depths")
    cases: List<(Text, List<Text>)> = [
      ("Hekla 4", ["Hekla 4, 4,200 BP"]),
      (" Lower", ["Lower, 5,000 BP"]),
      ("Lower ", ["Lower, 5,000 BP"]),
      ("Hekla4", []),
    ]

    for (typed, offered) in cases {
      tab.type("Add a marker", typed)
      expect tab.texts(role(:option)) == offered
    }
  })
}

test "nor a core from the overview" {
  play(() => {
    Group { ann, top, .. } = Group()
    _ = (add_core(ann, "Core  3", [at(top, 5)]), add_core(ann, "Core 4", [at(top, 5)]))
    tab = ann.open_tab("/")
    for (typed, found) in [("Core 3", "Core 3"), ("Core  4", "Core 4")] {
      tab.type("Search the cores", typed)
      expect tab.texts(css(".core-names a")) == [found]
    }
  })
}

// site/src/search.tests draws the spacing, since this needs Chromium.
test "every search finds a name however either is spaced, but not with its words run together" {
  spaces = " \u{a0}\u{202f}\u{2009}\u{2003}\u{3000}"
  spaced = Name("{spaces}Hekla{spaces}Ash{spaces}")
  (saved, typed) = each((spaced, Name("Hekla Ash")), (Name("Hekla Ash"), spaced))
  set_time_limit(2m)
  play(() => {
    Group { ann, cy, lake, .. } = Group()
    ash = add_marker(ann, saved, 4_200)
    core = add_core(ann, saved, [at(ash, 5)])
    save_samples(ann, core, "{saved}; 5\nOther; 5")
    revision = propose(ann, ash, 4_300)
    cy.send(accepting(cy, revision))

    (box, in_table) = (css("input[type=search]"), css("tbody tr", showing: "Hekla"))
    searches: List<(Text, Text, Text)> = [
      ("/", box, css(".core-names a")),
      ("/cores/{lake}/depths", "Add a marker", role(:option)),
      ("/cores", box, in_table),
      ("/markers", box, in_table),
      ("/revisions", box, in_table),
      (
        "/cores/{core}",
        box,
        css("table[aria-label='Saved samples'] td:first-child", showing: "Ash"),
      ),
      ("/revisions/{revision}", box, css("dialog tbody tr", showing: "Hekla")),
    ]

    tab = ann.open_tab("/")
    for (address, field, found) in searches {
      tab.visit(address)
      if address == "/revisions/{revision}" { tab.click(css("td button")) }
      for (text, count) in [(Text(typed), 1), ("HeklaAsh", 0)] {
        tab.type(field, text)
        wait(1s)
        expect (address, tab.count(found)) == (address, count)
      }
    }
  })
}
