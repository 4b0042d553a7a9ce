// Scenes of the ages that a core gets from its Surface.
import test_tabs { BrowserTab, css }
import server/scenarios { kill, start }
import ../share/surface { Year }
import ./cores
import ./group {
  Group, add_core, add_marker, at, details_of, downloaded, picks_in, propose, rows, save_samples,
  set_depths, set_year,
}
import ./main { play }
import ./state { CoreDetails }

with scenarios, test_tabs

test "after a restart, anyone sees the ages from Surface down, and the register is as it was" {
  play(() => {
    Group { ann, bo, lake, .. } = Group.with_top_samples()
    set_year(ann, lake, 2024)
    kill()
    start([])
    tab = bo.open_tab("/cores/{lake}")
    expect rows(tab, "Saved samples") == [
      "Z | 0.0 | -74 | Surface",
      "S | 0.0–1.0 | -20 | Surface to Top",
      "A | 5.0 | 463 | Surface to Top",
      "C | 20.25 | 1,205 | Top to Middle",
    ]

    tab.click("Download samples")
    (floor, top) = ("Surface | -74 | 0 | Cored in 2024", "Top | 1000 | 10 | A paper")
    expect downloaded(tab)[1..] == [
      "Z | 0.0 | 0.0 | -74 | Surface | {floor} |  |  |  | ",
      "S | 0.0 | 1.0 | -20 | Surface to Top | {floor} | {top}",
      "A | 5.0 | 5.0 | 463 | Surface to Top | {floor} | {top}",
      "C | 20.25 | 20.25 | 1205 | Top to Middle | {top} | Middle | 3000 | 10 | A paper",
    ]

    expect rows(tab, "Markers in this core")[..2]
      == ["Surface | 0.0 | -74 ± 0 | 107.4", "Top | 10.0 | 1,000 ± 10 | 20.0"]
    expect tab.texts(css("td a")) == ["Top", "Middle", "Base"]
    expect tab.texts(css(".labels text")) == ["Surface", "Top", "Middle", "Base"]
    expect group.lines(tab, ".stretch")[0] == "0.00% 0.00% 10.66% 2.50%"
    expect tab.texts(css(".stats dd")) == ["4", "0.0 to 310.0 cm", "-74 to 9,000 BP"]

    tab.visit("/markers")
    expect tab.texts(css("td a")) == ["Top", "Middle", "Lower", "Base"]
    tab.visit("/cores")
    expect rows(tab, "Cores") == [
      "Lake | ann | 4 | 0.0 to 310.0 cm | -74 to 9,000 BP",
      "Pond | bo | 2 | 40.0 to 90.0 cm | 3,000 to 5,000 BP",
      "Tarn | bo | 2 | 5.0 to 85.0 cm | 1,000 to 9,000 BP",
    ]
  })
}

test "typed depths and every centimeter are dated from Surface too" {
  play(() => {
    Group { ann, lake, .. } = Group()
    set_year(ann, lake, 2024)
    tab = ann.open_tab("/cores/{lake}")
    tab.type("Depths in cm, one to a line", "2.5")
    expect rows(tab, "Sample ages") == ["2.5 | 195 | Surface to Top"]
    tab.click("Download every centimeter")
    expect downloaded(tab)[1..3] == ["0.0 | -74 | Surface", "1.0 | 33 | Surface to Top"]
    expect downloaded(tab)[11] == "10.0 | 1000 | Top"
  })
}

fn ages(tab: BrowserTab) -> List<Text> {
  tab.reload()
  tab.texts(css("table[aria-label='Saved samples'] td:nth-child(3)"))
}

test "the ages above the first marker follow the year, and go when it's cleared" {
  play(() => {
    Group { ann, lake, .. } = Group.with_top_samples()
    tab = ann.open_tab("/cores/{lake}")
    cases: List<(Year?, List<Text>)> = [
      (2024, ["-74", "-20", "463", "1,205"]),
      (2000, ["-50", "3", "475", "1,205"]),
      (1900, ["50", "98", "525", "1,205"]),
      (1950, ["0", "50", "500", "1,205"]),
      (none, ["No age", "No age", "No age", "1,205"]),
    ]

    for (year, expected) in cases {
      set_year(ann, lake, year)
      expect ages(tab) == expected
    }

    expect rows(tab, "Saved samples")[..3].all(row => row.ends_with("Above the top marker"))
  })
}

test "a core with a year and no depths has an age at 0 cm alone" {
  play(() => {
    ann = Group().ann
    mire = ann.send(Server.cores.add(CoreDetails { name: "Mire", year: 2024 }))
    save_samples(ann, mire, "Z; 0\nS; 0-1")
    expect rows(ann.open_tab("/cores/{mire}"), "Saved samples")
      == ["Z | 0.0 | -74 | Surface", "S | 0.0–1.0 | No age | Below the bottom marker"]
  })
}

test "a year that would turn its core backward is refused at its field, and so are such depths" {
  play(() => {
    Group { ann, top, .. } = Group()
    hekla = add_marker(ann, "Hekla 2000", -50)
    mere = add_core(ann, "Mere", [at(hekla, 2)])
    for year in [Year(1999), 2000] {
      expect set_year(ann, mere, year) fails e
        and e.field == "year"
        and e.message.starts_with("Hekla 2000 (-50 BP, at 2.0 cm) would lie below Surface")
    }

    set_depths(ann, mere, [at(top, 0)])
    same_depth = "Surface and Top can't both be at 0.0 cm."
    expect set_year(ann, mere, 2000) fails e and e.field == "year" and e.message == same_depth
    expect details_of(ann, mere).year is none

    set_depths(ann, mere, [at(top, 0.1)])
    set_year(ann, mere, 2000)
    expect set_depths(ann, mere, [at(top, 0)]) fails e and e.message == same_depth
    expect set_depths(ann, mere, [at(hekla, 2)]) fails e and e.message.ends_with("not be older.")
    expect picks_in(ann, mere) == [at(top, 0.1)]

    set_year(ann, mere, 2001)
    set_depths(ann, mere, [at(hekla, 2)])
  })
}

test "a registered marker that's called Surface is an ordinary one" {
  play(() => {
    ann = Group().ann
    mere = add_core(ann, "Mere", [at(add_marker(ann, "Surface", 26), 10)])
    set_year(ann, mere, 2024)
    tab = ann.open_tab("/cores/{mere}")
    expect rows(tab, "Markers in this core")
      == ["Surface | 0.0 | -74 ± 0 | 10.0", "Surface | 10.0 | 26 ± 10 | —"]
    expect tab.count(css("td a")) == 1
  })
}

// Ann's Mere has its own Surface, a registered marker that's called Surface too, and Top.
fn mere_with_two_surfaces(group: Group) -> Text {
  mere =
    add_core(group.ann, "Mere", [at(add_marker(group.ann, "Surface", 26), 10), at(group.top, 20)])
  set_year(group.ann, mere, 2024)
  mere
}

test "a download tells the two Surfaces apart by their sources" {
  play(() => {
    group = Group()
    mere = mere_with_two_surfaces(group)
    save_samples(group.ann, mere, "A; 5\nB; 10\nC; 15")
    tab = group.ann.open_tab("/cores/{mere}")
    tab.click("Download samples")
    (own, registered) = ("Surface | -74 | 0 | Cored in 2024", "Surface | 26 | 10 | A paper")
    expect downloaded(tab)[1..] == [
      "A | 5.0 | 5.0 | -24 | Surface to Surface | {own} | {registered}",
      "B | 10.0 | 10.0 | 26 | Surface | {registered} |  |  |  | ",
      "C | 15.0 | 15.0 | 513 | Surface to Top | {registered} | Top | 1000 | 10 | A paper",
    ]
  })
}

test "the registered Surface can be followed, and has no year to name when it's in the way" {
  play(() => {
    group = Group()
    _ = mere_with_two_surfaces(group)
    tab = group.bo.open_tab("/")
    expect tab.texts(css(".layer-keys button")) == ["Surface", "Top", "Middle", "Lower", "Base"]
    tab.visit("/revisions/{propose(group.bo, group.top, 26)}")
    expect tab.texts(css(".summary"))
      == ["Mere would run backward. This can't be accepted while the depths stand as they are."]
  })
}

test "the form for depths charts Surface, and flags a clash with it as it's typed" {
  play(() => {
    Group { ann, lake, .. } = Group()
    set_year(ann, lake, 2024)
    tab = ann.open_tab("/cores/{lake}/depths")
    expect tab.texts(css(".labels text")) == ["Surface", "Top", "Middle", "Base"]
    expect tab.count(css(".picks li")) == 3 and tab.count(css(".alert")) == 0
    tab.type("Depth of Top", "0")
    expect tab.texts(css(".alert")) == ["Surface and Top can't both be at 0.0 cm."]
  })
}
