import test_tabs { BrowserTab, css }
import server/scenarios { anonymous, wait }
import ./account { joined }
import ./group { Group, accepting, add_marker, age_of, dated, propose, rows }
import ./main { play }
import ./revision_lists

with scenarios

fn register(tab: BrowserTab, name: Str, age: Str) {
  tab.type("Name", name)
  tab.type("Age", age)
  tab.type("Uncertainty", "114")
  tab.type("Source", "Rasmussen et al. 2006")
  tab.click("Register")
}

test "a researcher registers a marker, and the youngest is listed first" with test_tabs {
  play(() => {
    ann = joined("ann")
    tab = ann.open_tab("/markers")
    expect tab.is_visible("The register is empty")
    tab.click("Register a marker")
    tab.type("Volcano", "Katla")
    register(tab, "Vedde Ash", "12121")

    _ = add_marker(ann, "Hekla 4", 4_260)
    tab.visit("/markers")
    expect rows(tab, "Markers") == [
      "Hekla 4 | 4,260 | 10 | 0 | A paper",
      "Vedde Ash Katla | 12,121 | 114 | 0 | Rasmussen et al. 2006",
    ]
  })
}

test "a name that's taken, or an age that's impossible, is explained" with test_tabs {
  play(() => {
    ann = joined("ann")
    _ = add_marker(ann, "Vedde Ash", 12_121)
    tab = ann.open_tab("/markers")
    tab.click("Register a marker")
    register(tab, " vedde ash", "12000")
    expect tab.texts(css(".field-error")) == ["Vedde Ash is already in the register."]
    register(tab, "Next year's", "-78")
    expect tab.texts(css(".field-error")) == ["That's in the future. Ages count back from 1950."]
    register(tab, "Too old", "5000001")
    expect tab.texts(css(".field-error")) == ["Enter whole years BP, up to 5,000,000."]
    expect ann.send(Server.markers.list()).size == 1
  })
}

test "a marker can't be registered again with a no-break space in its name" {
  play(() => {
    ann = joined("ann")
    _ = add_marker(ann, "Vedde Ash", 12_121)
    expect add_marker(ann, "Vedde\u{a0}Ash", 12_000) fails e
      and e.message == "Vedde Ash is already in the register."
  })
}

test "a visitor can't read or add to the register" {
  play(() => {
    adding = Server.markers.add(MarkerDetails { name: "Fake" }, dated(100))
    expect anonymous().send(adding) fails e and e.kind is :signed_out
    expect anonymous().send(Server.markers.list()) fails e and e.kind is :signed_out
  })
}

test "a marker's screen lists the cores that cite it, and the room they leave it" with test_tabs {
  play(() => {
    group = Group()
    tab = group.ann.open_tab("/markers")
    expect rows(tab, "Markers") == [
      "Top | 1,000 | 10 | 2 | A paper",
      "Middle | 3,000 | 10 | 2 | A paper",
      "Lower | 5,000 | 10 | 1 | A paper",
      "Base | 9,000 | 10 | 2 | A paper",
    ]

    tab.click("Middle")
    expect tab.texts(css(".stats dd")) == ["3,000 ± 10 BP", "2 cores"]
    expect rows(tab, "Cores that cite it") == [
      "Lake | ann | Top, 1,000 BP | Base, 9,000 BP | 110.0",
      "Pond | bo | — | Lower, 5,000 BP | 40.0",
    ]
    expect tab.has_text(css(".room"), "has to be older than 1,000 and younger than 5,000 BP.")
    tab.visit("/markers/{group.top}")
    expect tab.has_text(css(".room"), "has to be younger than 3,000 BP.")
    tab.visit("/markers/{group.base}")
    expect tab.has_text(css(".room"), "has to be older than 3,000 BP.")
  })
}

test "a marker that no core cites has no limits, and its revision shifts nothing" with test_tabs {
  play(() => {
    Group { ann, bo, cy, .. } = Group()
    spare = add_marker(ann, "Spare", 9_500)
    tab = bo.open_tab("/markers/{spare}")
    expect tab.is_visible("Nobody has recorded this marker in a core yet.")
    tab.click("Propose a revision")
    expect tab.is_visible("No core limits this marker's age.")

    id = propose(bo, spare, 9_600)
    cy.send(accepting(cy, id))
    tab.visit("/revisions/{id}")
    expect tab.is_visible("No core cited this marker.") and tab.is_visible("No sample shifted.")
    expect tab.count(css("table")) == 0
  })
}

test "a researcher sees a revision's effect as they type it, and has to cite a source"
    with test_tabs {
  play(() => {
    Group { ann, middle, .. } = Group()
    tab = ann.open_tab("/markers/{middle}")
    tab.click("Propose a revision")
    tab.type("New age", "500")
    expect tab.has_text(css(".summary"), "Lake would run backward.")
    tab.type("New age", "3000")
    expect tab.texts(css(".summary")) == ["The age stays the same, so no core would shift."]
    tab.type("New age", "-90")
    tab.type("Uncertainty", "25")
    tab.type("Source", " ")
    tab.click("Propose")
    expect tab.texts(css(".field-error")) == ["Cite a source, in up to 500 characters."]
    tab.type("Source", "Olsen 2026")
    tab.click("Propose")
    expect tab.texts(css(".field-error")) == ["That's in the future. Ages count back from 1950."]

    tab.type("New age", "2950")
    expect tab.texts(css(".effects .badge")) == ["Up to 50 years younger", "Up to 50 years younger"]
    tab.type("Reason", "Wiggle matching")
    tab.click("Propose")
    expect tab.texts(css(".stats dd")) == ["3,000 ± 10 BP", "2,950 ± 25 BP", "50 years younger"]
    expect tab.texts(css(".evidence dd")) == ["Olsen 2026", "A paper", "Wiggle matching"]
    expect age_of(ann, middle) == 3_000
  })
}

test "a proposal isn't saved if the marker was revised while it was typed" with test_tabs {
  play(() => {
    Group { ann, bo, cy, middle, .. } = Group()
    tab = ann.open_tab("/markers/{middle}/revise")
    tab.type("New age", "3000")
    tab.type("Uncertainty", "2")
    tab.type("Source", "Olsen 2026")
    expect tab.texts(css(".summary")) == ["The age stays the same, so no core would shift."]

    tab.set_network(each(:ok, :offline))
    cy.send(accepting(cy, propose(bo, middle, 3_400)))
    wait(2s)
    tab.click("Propose")
    tab.set_network(:ok)
    wait(30s)
    expect ann.send(Server.revision_lists.open()).is_empty()
    expect tab.has_text(css(".form-error"), "since") and tab.value("Source") == "Olsen 2026"
    expect tab.texts(css(".summary")) == ["2 cores would shift, and none would run backward."]

    tab.type("New age", "3400")
    tab.click("Propose")
    expect tab.texts(css(".stats dd")) == ["3,400 ± 10 BP", "3,400 ± 2 BP", "Same age"]
  })
}

test "a curator corrects a marker's name, and removes one that was a mistake" with test_tabs {
  play(() => {
    Group { ann, cy, top, lake, .. } = Group()
    tab = cy.open_tab("/markers/{top}")
    expect not tab.is_visible("Remove")
    tab.click("Edit details")
    tab.type("Name", "base")
    tab.click("Save")
    expect tab.is_visible("Base is already in the register.")
    tab.type("Name", "Landnám")
    tab.click("Save")
    expect ann.open_tab("/cores/{lake}").texts(css(".labels text"))[0] == "Landnám"

    mistake = add_marker(ann, "Mistake", 1)
    expect ann.open_tab("/markers/{mistake}").count(css("main > header button")) == 0
    tab.visit("/markers/{mistake}")
    tab.click("Remove")
    tab.click("Remove it")
    expect tab.address() == "/markers" and age_of(ann, mistake) is none
  })
}

test "a marker stays if anything refers to it, and a researcher can't touch even their own" {
  play(() => {
    Group { ann, cy, lower, .. } = Group()
    removing = Server.markers.remove(lower, Seen.of(MarkerDetails { name: "Lower" }))
    expect cy.send(removing) fails e and e.message == "Pond cites this marker, so it has to stay."

    (id, details) = (add_marker(ann, "Spare", 1), MarkerDetails { name: "Spare" })
    renaming = Server.markers.describe(id, Edit.of(details, MarkerDetails { name: "Other" }))
    expect ann.send(renaming) fails e and e.kind is :forbidden
    expect ann.send(Server.markers.remove(id, Seen.of(details))) fails e and e.kind is :forbidden

    _ = cy.send(Server.markers.describe(id, Edit.of(details, MarkerDetails { name: "Kept" })))
    expect cy.send(Server.markers.remove(id, Seen.of(details))) fails e
      and e.code == "changed_elsewhere"

    _ = propose(ann, id, 2)
    expect cy.send(Server.markers.remove(id, Seen.of(MarkerDetails { name: "Kept" }))) fails e
      and e.message.contains("has revisions on record")
  })
}
