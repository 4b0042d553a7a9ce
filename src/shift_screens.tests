// Scenes of the samples on a revision's screen.
import test_tabs { BrowserTab, css }
import server/scenarios { becomes_true, wait }
import ../share/dating { Age, Dating }
import ../share/surface { Year }
import ./group {
  Group, accepting, add_core, age_of, at, dated, declining, deleting, downloaded, lake_lines,
  propose, proposing, rows, save_samples, set_year,
}
import ./main { play }
import ./revisions { Suggestion }

with scenarios, test_tabs

const not_counted = "Cores that would run backward aren't counted."

// The total, and then each core's row.
fn figures(tab: BrowserTab) -> List<Text> {
  tab.texts(css(".sample-total")) + rows(tab, "Samples that shift in each core")
}

fn opened(tab: BrowserTab, button: Str) -> List<Text> {
  tab.click(button)
  listed = rows(tab, "Shifting samples")
  tab.click("Close")
  listed
}

fn expect_the_four_samples(tab: BrowserTab) {
  expect figures(tab)[1..]
    == ["Pond | bo | 1 sample | 160 years older", "Lake | ann | 3 samples | 101 years older"]
  expect opened(tab, "Show 1 sample in Pond") == ["P | 50.0 | 3,400 | 3,560 | 160 years older"]
  expect opened(tab, "Show 3 samples in Lake") == [
    "C | 20.25 | 1,205 | 1,226 | 21 years older",
    "D | 60.0–61.0 | 2,010 | 2,111 | 101 years older",
    "E | 210.0 | 6,000 | 6,100 | 100 years older",
  ]

  tab.click("Download shifting samples")
  expect downloaded(tab) == [
    "core | label | top_cm | bottom_cm | age_before_years_bp | age_after_years_bp | years_older",
    "Lake | C | 20.25 | 20.25 | 1205 | 1226 | 21",
    "Lake | D | 60.0 | 61.0 | 2010 | 2111 | 101",
    "Lake | E | 210.0 | 210.0 | 6000 | 6100 | 100",
    "Pond | P | 50.0 | 50.0 | 3400 | 3560 | 160",
  ]
}

test "everyone sees whose samples move, and the revision goes on showing them" {
  play(() => {
    Group { ann, bo, cy, middle, lake, pond, .. } = Group.with_samples()
    address = "/revisions/{propose(bo, middle, 3_200)}"
    (office, lab) = (cy.open_tab(address), ann.open_tab(address))
    expect figures(lab)[0] == "4 samples would shift."
    expect_the_four_samples(lab)
    expect office.texts(css("main h2"))
      == ["Effect on the cores as they stand", "Your decision", "Each core's markers"]
    office.click("Accept")

    lab.visit("/cores/{lake}")
    expect rows(lab, "Saved samples")[1..5].map(row => row.split_text(" | ").list()[2])
      == ["1,001", "1,226", "2,111", "6,100"]
    lab.visit("/cores/{pond}")
    expect rows(lab, "Saved samples") == ["P | 50.0 | 3,560 | Middle to Lower"]

    save_samples(ann, lake, "")
    bo.send(deleting(bo, pond))
    lab.visit(address)
    expect figures(lab)[0] == "4 samples shifted."
    expect_the_four_samples(lab)
  })
}

test "a new shifting sample stops the curator once, and other samples never do" {
  play(() => {
    Group { ann, bo, cy, middle, lake, .. } = Group.with_samples()
    tab = cy.open_tab("/revisions/{propose(bo, middle, 3_200)}")
    save_samples(ann, lake, "{lake_lines}\nH; 160")

    // The screen may or may not have heard of each save.
    pause = each(0s, 15s)
    wait(pause)
    tab.click("Accept")
    expect tab.has_text(css(".form-error"), "has changed since") and age_of(bo, middle) == 3_000
    expect becomes_true(15s, () => figures(tab)[0] == "5 samples would shift.")
    expect figures(tab)[2] == "Lake | ann | 4 samples | 150 years older"
    expect opened(tab, "Show 4 samples in Lake")[2] == "H | 160.0 | 4,500 | 4,650 | 150 years older"

    save_samples(ann, lake, "{lake_lines.replace("A; 5", "J; 400")}\nH; 160")
    wait(pause)
    tab.click("Accept")
    expect age_of(bo, middle) == 3_200
  })
}

test "a core that would run backward comes first, and has no sample figures" {
  play(() => {
    Group { bo, cy, middle, .. } = Group.with_samples()
    id = propose(bo, middle, 5_000)
    tab = cy.open_tab("/revisions/{id}")
    cores: List<Text> = [
      "Pond Runs backward | bo | — | —",
      "Lake | ann | 3 samples | 1,010 years older",
    ]
    expect figures(tab)[0] == "3 samples would shift. {not_counted}" and tab.is_disabled("Accept")
    expect figures(tab)[1..] == cores
    expect opened(tab, "Show 3 samples in Lake") == [
      "C | 20.25 | 1,205 | 1,410 | 205 years older",
      "D | 60.0–61.0 | 2,010 | 3,020 | 1,010 years older",
      "E | 210.0 | 6,000 | 7,000 | 1,000 years older",
    ]

    cy.send(declining(cy, id))
    tab.reload()
    expect figures(tab)[0] == "3 samples would have shifted. {not_counted}"
      and figures(tab)[1..] == cores
  })
}

test "a revision of just the uncertainty shifts no sample" {
  play(() => {
    Group { bo, cy, middle, .. } = Group.with_samples()
    tighter = Suggestion { dating: Dating { ..dated(3_000), uncertainty: 2 } }
    tab = cy.open_tab("/revisions/{bo.send(proposing(bo, middle, tighter))}")
    expect figures(tab)
      == ["No sample would shift.", "Lake | ann | None | —", "Pond | bo | None | —"]
    expect not tab.is_visible("Download shifting samples")
  })
}

test "younger samples go by the size of their shift too, and ties go by name" {
  play(() => {
    Group { ann, bo, cy, middle, .. } = Group.with_samples()
    save_samples(ann, add_core(ann, "Mere 10", [at(middle, 3)]), "M; 3")
    save_samples(ann, add_core(ann, "Mere 2", [at(middle, 3)]), "M; 3\nN; 4")
    _ = add_core(ann, "Bog", [at(middle, 3)])
    expect figures(cy.open_tab("/revisions/{propose(bo, middle, 2_900)}")) == [
      "7 samples would shift.",
      "Mere 2 | ann | 1 sample | 100 years younger",
      "Mere 10 | ann | 1 sample | 100 years younger",
      "Pond | bo | 1 sample | 80 years younger",
      "Lake | ann | 4 samples | 50 years younger",
      "Bog | ann | None | —",
    ]
  })
}

test "the table says that it counts only saved samples, before a decision and after" {
  play(() => {
    Group { bo, cy, top, .. } = Group()
    tab = cy.open_tab("/revisions/{propose(bo, top, 1_100)}")
    if each(false, true) { tab.click("Accept") }
    expect figures(tab)[1..] == ["Lake | ann | None | —", "Tarn | bo | None | —"]
    expect tab.texts(css("th"))[2..] == ["Saved samples that shift", "Their largest shift"]
    expect tab.has_text(css(".only-saved"), "Only saved samples are counted.")
    expect tab.texts(css(".effects .badge")) == ["Up to 100 years older", "Up to 100 years older"]
  })
}

// ## Between Surface and the first marker

fn expect_the_top_samples(tab: BrowserTab) {
  expect figures(tab)[1..] == ["Lake | ann | 3 samples | 90 years older", "Tarn | bo | None | —"]
  expect opened(tab, "Show 3 samples in Lake") == [
    "S | 0.0–1.0 | -20 | -15 | 5 years older",
    "A | 5.0 | 463 | 513 | 50 years older",
    "C | 20.25 | 1,205 | 1,295 | 90 years older",
  ]

  tab.click("Download shifting samples")
  expect downloaded(tab)[1] == "Lake | S | 0.0 | 1.0 | -20 | -15 | 5"
  expect tab.texts(css("[aria-label=Lake] .labels text")) == ["Surface", "Top", "Middle"]
  expect tab.texts(css("[aria-label=Lake] .facts dd"))
    == ["0.0 to 110.0 cm", "10.0 cm", "107.4 → 117.4", "20.0 → 19.0"]
}

test "a revision shifts the samples up to Surface, and goes on showing them without the year" {
  play(() => {
    Group { ann, bo, cy, top, lake, .. } = Group.with_top_samples()
    set_year(ann, lake, 2024)
    address = "/revisions/{propose(bo, top, 1_100)}"
    tab = cy.open_tab(address)
    expect figures(tab)[0] == "3 samples would shift."
    expect_the_top_samples(tab)
    tab.click("Accept")

    tab.visit("/cores/{lake}")
    expect rows(tab, "Saved samples").map(row => row.split_text(" | ").list()[2])
      == ["-74", "-15", "513", "1,295"]

    set_year(ann, lake, none)
    tab.visit(address)
    expect figures(tab)[0] == "3 samples shifted."
    expect_the_top_samples(tab)
  })
}

test "a revision that would reach a core's Surface is flagged, and waits for another year" {
  play(() => {
    Group { ann, bo, cy, top, lake, .. } = Group.with_top_samples()
    set_year(ann, lake, 1950)
    tab = cy.open_tab("/markers/{top}")
    expect tab.has_text(css(".room"), "older than 0 and younger than 3,000 BP")
    expect rows(tab, "Cores that cite it")[0].starts_with("Lake | ann | Surface, 0 BP | Middle")

    id = propose(bo, top, 0)
    tab.visit("/revisions/{id}")
    expect figures(tab)[1] == "Lake Runs backward | ann | — | —" and tab.is_disabled("Accept")
    expect cy.send(accepting(cy, id)) fails e
      and e.message
        == "Lake would run backward. Top (0 BP, at 10.0 cm) would lie below Surface (0 BP, at 0.0 cm), but not be older."

    set_year(ann, lake, 1951)
    cy.send(accepting(cy, id))
    expect age_of(bo, top) == 0
  })
}

// ## A blocked revision

test "a revision that a Surface blocks says what isn't counted, and names the year" {
  play(() => {
    Group { ann, bo, top, lake, tarn, .. } = Group.with_top_samples()
    set_year(ann, lake, 2024)
    tab = bo.open_tab("/revisions/{propose(bo, top, -74)}")
    expect figures(tab)[..2]
      == ["No sample would shift. {not_counted}", "Lake Runs backward | ann | — | —"]
    expect tab.texts(css(".summary")) == [
      "Lake would run backward. This can't be accepted while the depths and the year cored (2024) stand as they are.",
    ]

    save_samples(bo, tarn, "T; 45")
    tab.reload()
    expect figures(tab)[0] == "1 sample would shift. {not_counted}"
    expect opened(tab, "Show 1 sample in Tarn") == ["T | 45.0 | 5,000 | 4,463 | 537 years younger"]

    tab.visit("/revisions/{propose(bo, top, 1_100)}")
    expect figures(tab)[0] == "4 samples would shift." and tab.count(css(".badge.danger")) == 0
  })
}

type Cored = unknown | early | late
type Proposed = recent | at_surface | between | harmless | at_middle
type Ending = waiting | declined | withdrawn

test "the total has its second sentence just if a core is flagged, and the alert each year in the way" (
  in_lake: Cored,
  in_tarn: Cored,
  proposed: Proposed,
  ending: Ending,
) {
  years = [in_lake, in_tarn].map(cored => [none, some(Year(1950)), some(Year(2024))][Int(cored)])
  age = Age([-76, -74, -20, 1_100, 3_000][Int(proposed)])
  in_the_way = years.filter_map(it => it).filter(year => age <= 1950 - year)
  is_blocked = not in_the_way.is_empty() or proposed is :at_middle
  play(() => {
    Group { ann, bo, cy, top, lake, tarn, .. } = Group.with_top_samples()
    set_year(ann, lake, years[0])
    set_year(bo, tarn, years[1])
    id = propose(bo, top, age)
    tab = bo.open_tab("/revisions/{id}")
    alert = tab.texts(css(".summary"))[0]
    expect alert.contains("the depths") == is_blocked
    expect alert.contains("year") == (not in_the_way.is_empty())
    for year in [Year(1950), 2024] { expect alert.contains("{year}") == in_the_way.has(year) }

    match ending {
      :waiting => {}
      :declined => cy.send(declining(cy, id))
      :withdrawn => bo.send(Server.revisions.withdraw(id))
    }

    tab.reload()
    expect figures(tab)[1].contains("Runs backward") == is_blocked
    expect figures(tab)[0].ends_with(". {not_counted}") == is_blocked
  })
}
