import calls { Edit }
import test_tabs { css }
import server/scenarios { wait }
import ./account { joined }
import ./cores
import ./group {
  Group, accepting, add_core, add_marker, at, declining, details_of, lines, propose, set_depths,
  set_year,
}
import ./main { play }
import ./revision_lists
import ./state { CoreDetails }

with scenarios, test_tabs

test "a new group is shown where to start" {
  play(() => {
    tab = joined("ann").open_tab("/")
    expect tab.is_visible("1. Register your markers") and tab.is_visible("No revision is waiting.")
  })
}

test "a core with just a year doesn't end those first steps, and is charted once another has depths" {
  play(() => {
    ann = joined("ann")
    set_year(ann, add_core(ann, "Mire", []), 2024)
    tab = ann.open_tab("/")
    expect tab.is_visible("1. Register your markers")
    _ = add_core(ann, "Lake", [at(add_marker(ann, "Ash", 1_000), 10)])
    tab.reload()
    expect tab.texts(css(".core-names a")) == ["Lake", "Mire"]
  })
}

test "the cores stand side by side, and a marker can be followed through them" {
  play(() => {
    group = Group()
    _ = add_core(group.ann, "Bog, with no markers", [])
    tab = group.ann.open_tab("/")
    expect tab.texts(css(".core-names a")) == ["Lake", "Pond", "Tarn"]
    expect tab.texts(css(".layer-keys button")) == ["Top", "Middle", "Lower", "Base"]

    // The axis goes down to 350 cm.
    tab.click("Middle")
    expect tab.texts(css(".bands text")) == ["110.0 cm", "40.0 cm"]
    expect lines(tab, ".links:not(.faded) line") == ["16.67% 31.43% 50.00% 11.43%"]
    band = css(".bands:not(.faded) rect:first-of-type")
    expect (tab.attribute(band, "x"), tab.attribute(band, "y")) == ("16.67%", "31.43%")
    tab.click("Base")
    expect lines(tab, ".links:not(.faded) .skipping") == ["16.67% 88.57% 83.33% 24.29%"]

    // It now goes down to 10,000 BP.
    tab.click("By age")
    expect lines(tab, ".dated") == [
      "16.67% 10.00% 16.67% 90.00%",
      "50.00% 30.00% 50.00% 50.00%",
      "83.33% 10.00% 83.33% 90.00%",
    ]
  })
}

test "the drawing doesn't stay faded once no core has the marker that was followed" {
  play(() => {
    Group { ann, bo, middle, pond, .. } = Group()
    tab = ann.open_tab("/")
    tab.click("Lower")
    set_depths(bo, pond, [at(middle, 40)])
    wait(5s)
    expect tab.texts(css(".layer-keys button")) == ["Top", "Middle", "Base"]
    expect tab.count(css(".faded")) == 0
  })
}

test "each core's Surface is drawn, and no line joins one to another" {
  play(() => {
    Group { ann, bo, lake, tarn, .. } = Group()
    set_year(ann, lake, 2024)
    set_year(bo, tarn, 2024)
    tab = ann.open_tab("/")
    expect tab.count(css(".surface")) == 2 and tab.count(css(".links line")) == 3
    expect tab.texts(css(".layer-keys button")) == ["Top", "Middle", "Lower", "Base"]
    expect lines(tab, ".dated")[0] == "16.67% 0.00% 16.67% 88.57%"

    // The axis goes from -74 to 10,000 BP.
    tab.click("By age")
    expect lines(tab, ".dated")[..2]
      == ["16.67% 0.00% 16.67% 90.07%", "50.00% 30.51% 50.00% 50.37%"]
  })
}

test "the search keeps the cores whose name, lake or owner contains the text, in any case" {
  play(() => {
    Group { ann, lake, .. } = Group()
    was = details_of(ann, lake)
    _ = ann.send(Server.cores.describe(lake, Edit.of(was, CoreDetails { ..was, lake: "Kråkenes" })))
    tab = ann.open_tab("/")
    cases: List<(Text, List<Text>)> = [
      ("BO", ["Pond", "Tarn"]),
      ("tar", ["Tarn"]),
      ("RÅKEN ", ["Lake"]),
      ("xyz", []),
      ("", ["Lake", "Pond", "Tarn"]),
    ]

    for (typed, names) in cases {
      tab.type("Search the cores", typed)
      expect tab.texts(css(".core-names a")) == names and tab.count(css(".dated")) == names.size
      expect tab.is_visible("No core matches “{typed}”.") == names.is_empty()
    }
  })
}

test "cores that a search brings together are joined, in the same colors, and outlast a detour" {
  play(() => {
    Group { ann, top, base, .. } = Group()
    _ = add_core(ann, "Upper Lake", [at(top, 20), at(base, 350)])
    tab = ann.open_tab("/")
    tab.click("Base")
    color = tab.attribute(css(".links:not(.faded)"), "stroke")
    tab.type("Search the cores", "lake")
    expect tab.texts(css(".layer-keys button")) == ["Top", "Middle", "Base"]
    expect lines(tab, ".links:not(.faded) line") == ["25.00% 88.57% 75.00% 100.00%"]
    expect tab.attribute(css(".links:not(.faded)"), "stroke") == color
    expect tab.count(css(".skipping")) == 0

    tab.click("Upper Lake")
    tab.back()
    expect tab.texts(css(".core-names a")) == ["Lake", "Upper Lake"]
  })
}

test "the overview has what's waiting, and what was accepted last" {
  play(() => {
    Group { ann, bo, cy, top, middle, lower, .. } = Group()
    (first, second) = (propose(bo, middle, 3_400), propose(bo, lower, 5_500))
    cy.send(accepting(cy, second))
    wait(1h)
    cy.send(accepting(cy, first))
    cy.send(declining(cy, propose(bo, top, 700)))
    _ = propose(bo, top, 900)

    tab = ann.open_tab("/")
    expect tab.texts(css("[aria-label=Waiting] a")) == ["Top to 900 ± 10 BP"]
    expect tab.texts(css("[aria-label=Accepted] :is(a, .badge)")) == [
      "Middle to 3,400 ± 10 BP",
      "Accepted",
      "Shifted 1 of yours",
      "Lower to 5,500 ± 10 BP",
      "Accepted",
    ]
  })
}

test "each link in the bar leads to its section, and is marked while you're there" {
  play(() => {
    tab = joined("ann").open_tab("/account")
    for (label, address) in [
      ("Overview", "/"), ("Markers", "/markers"), ("Cores", "/cores"), ("Revisions", "/revisions"),
    ] {
      tab.click(label)
      expect tab.address() == address and tab.texts(css("header nav [aria-current]")) == [label]
    }

    expect not tab.is_visible("People")
  })
}

test "only the last five acceptances are on the overview" {
  play(() => {
    Group { bo, cy, top, .. } = Group()
    for age in 1..=6 { cy.send(accepting(cy, propose(bo, top, age))) }
    expect bo.send(Server.revision_lists.lately_accepted()).map(it => Int(it.after.age))
      == [6, 5, 4, 3, 2]
  })
}
