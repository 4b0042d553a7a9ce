// Scenes of stray spaces in a search, or in the name that it's for.
import test_tabs { css, role }
import server/scenarios
import ./group { Group, add_core, add_marker, at }
import ./main { play }

with scenarios, test_tabs

test "a stray space doesn't hide a marker from a core's depths" {
  play(() => {
    Group { ann, lake, .. } = Group()
    _ = add_marker(ann, "Hekla  4", 4_200)
    tab = ann.open_tab("/cores/{lake}/depths")
    cases: List<(Text, List<Text>)> = [
      ("Hekla 4", ["Hekla 4, 4,200 BP"]),
      (" Lower", ["Lower, 5,000 BP"]),
      ("Lower ", ["Lower, 5,000 BP"]),
      ("Hekla4", []),
    ]

    for (typed, offered) in cases {
      tab.type("Add a marker", typed)
      expect tab.texts(role(:option)) == offered
    }
  })
}

test "nor a core from the overview" {
  play(() => {
    Group { ann, top, .. } = Group()
    _ = (add_core(ann, "Core  3", [at(top, 5)]), add_core(ann, "Core 4", [at(top, 5)]))
    tab = ann.open_tab("/")
    for (typed, found) in [("Core 3", "Core 3"), ("Core  4", "Core 4")] {
      tab.type("Search the cores", typed)
      expect tab.texts(css(".core-names a")) == [found]
    }
  })
}
