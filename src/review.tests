// Scenes of the screen on which a revision is reviewed.
import test_tabs { BrowserTab, css }
import server/scenarios { becomes_true, wait }
import ../share/dating { Dating }
import ./group {
  Group, accepting, add_core, add_marker, age_of, at, dated, lines, propose, proposing, set_depths,
}
import ./main { play }
import ./revisions { Suggestion }

with scenarios, test_tabs

fn card(tab: BrowserTab, core: Str) -> List<Text> {
  tab.texts(css("li[aria-label='{core}'] :is(.badge, dd, p)"))
}

test "the curator sees which cores would shift and by how much, and accepts" {
  play(() => {
    Group { ann, bo, cy, middle, .. } = Group()
    _ = add_core(ann, "Mere", [at(middle, 3)])
    tab = cy.open_tab("/revisions/{propose(bo, middle, 3_400)}")
    expect tab.texts(css(".stats dd")) == ["3,000 ± 10 BP", "3,400 ± 10 BP", "400 years older"]
    expect tab.texts(css(".summary")) == ["3 cores would shift, and none would run backward."]
    expect tab.texts(css(".effects .titled")) == ["Lake ann", "Mere ann", "Pond bo"]
    expect card(tab, "Lake")
      == ["Up to 400 years older", "10.0 to 310.0 cm", "110.0 cm", "20.0 → 24.0", "30.0 → 28.0"]
    expect card(tab, "Mere") == ["Up to 400 years older", "3.0 cm", "3.0 cm"]
    expect card(tab, "Pond")
      == ["Up to 400 years older", "40.0 to 90.0 cm", "40.0 cm", "40.0 → 32.0"]

    // Pond's axes go from 2,990 to 5,010 BP, and from 40 to 90 cm.
    expect lines(tab, "li[aria-label=Pond] .former .stretch") == ["0.50% 0.00% 99.50% 100.00%"]
    expect lines(tab, "li[aria-label=Pond] .present .stretch") == ["20.30% 0.00% 99.50% 100.00%"]

    tab.type("Note for the record", "Agreed on Monday")
    tab.click("Accept")
    expect tab.is_visible("The revision was accepted.")
    expect tab.texts(css(".outcome :is(strong, p)"))
      == ["cy accepted this on Mar 1, 2027.", "Agreed on Monday"]
    expect tab.texts(css(".stats dd")) == ["3,000 ± 10 BP", "3,400 ± 10 BP", "400 years older"]
    expect age_of(ann, middle) == 3_400 and not tab.is_visible("Accept")
  })
}

test "a card's chart draws each marker's uncertainty, before and after" {
  play(() => {
    Group { bo, cy, middle, .. } = Group()
    looser = Suggestion { dating: Dating { ..dated(3_400), uncertainty: 400 } }
    tab = cy.open_tab("/revisions/{bo.send(proposing(bo, middle, looser))}")

    // Pond's ages go from 2,990 to 5,010 BP, and Middle's new bar from 3,000 to 3,800.
    lower_bar = "99.01% 100.00% 100.00% 100.00%"
    expect lines(tab, "li[aria-label=Pond] .former .uncertainty")
      == ["0.00% 0.00% 0.99% 0.00%", lower_bar]
    expect lines(tab, "li[aria-label=Pond] .present .uncertainty")
      == ["0.50% 0.00% 40.10% 0.00%", lower_bar]
  })
}

test "a core that would run backward comes first, and blocks Accept until its owner mends it" {
  play(() => {
    Group { bo, cy, middle, pond, .. } = Group()
    tab = cy.open_tab("/revisions/{propose(bo, middle, 5_200)}")
    expect tab.has_text(css(".summary"), "Pond would run backward.") and tab.is_disabled("Accept")
    expect tab.texts(css(".effects .titled")) == ["Pond bo", "Lake ann"]
    expect card(tab, "Pond") == [
      "Runs backward",
      "Lower (5,000 BP, at 90.0 cm) would lie below Middle (5,200 BP, at 40.0 cm), but not be older.",
    ]

    set_depths(bo, pond, [at(middle, 40)])
    expect becomes_true(15s, () => tab.is_enabled("Accept"))
  })
}

test "if the depths change under the curator's eyes, their first press is stopped" {
  play(() => {
    Group { bo, cy, middle, lower, pond, .. } = Group()
    tab = cy.open_tab("/revisions/{propose(bo, middle, 2_500)}")
    set_depths(bo, pond, [at(middle, 65), at(lower, 90)])
    expect becomes_true(15s, () => card(tab, "Pond").has("80.0 → 100.0"))
    expect card(tab, "Pond")[0] == "Up to 500 years younger"
    tab.click("Accept")
    expect tab.has_text(css("body"), "has changed since") and age_of(bo, middle) == 3_000
    tab.click("Accept")
    expect age_of(bo, middle) == 2_500
  })
}

test "an Accept that's overtaken by new depths is refused, with the core's name" {
  play(() => {
    Group { bo, cy, top, lower, base, tarn, .. } = Group()
    tab = cy.open_tab("/revisions/{propose(bo, lower, 9_500)}")
    tab.set_network(:late_request(2s))
    tab.click("Accept")
    set_depths(bo, tarn, [at(top, 5), at(lower, 50), at(base, 85)])
    wait(10s)
    expect tab.has_text(css(".form-error"), "Tarn would run backward.")
    expect age_of(bo, lower) == 5_000
  })
}

test "an Accept goes through without a fuss, whatever the network does" {
  play(() => {
    Group { bo, cy, middle, .. } = Group()
    tab = cy.open_tab("/revisions/{propose(bo, middle, 3_400)}")
    tab.set_network(each(:lost_request(1), :lost_reply(1), :repeat(5s)))
    tab.click("Accept")
    wait(45s)
    expect tab.is_visible("cy accepted this on Mar 1, 2027.")
    expect not tab.has_text(css("body"), "already")
  })
}

test "a curator declines with a reason, and a proposer withdraws" {
  play(() => {
    Group { ann, bo, cy, middle, .. } = Group()
    office = cy.open_tab("/revisions/{propose(bo, middle, 3_400)}")
    office.click("Decline")
    expect office.is_visible("Tell the proposer why.") and not office.is_visible("Withdraw")
    office.type("Note for the record", "Only one date")
    office.click("Decline")
    expect office.is_visible("cy declined this on Mar 1, 2027.")

    own = ann.open_tab("/revisions/{propose(ann, middle, 3_100)}")
    expect not own.is_visible("Accept") and not own.is_visible("Decline")
    own.click("Withdraw")
    own.click("Withdraw it")
    expect own.is_visible("ann withdrew this on Mar 1, 2027.") and age_of(bo, middle) == 3_000
  })
}

test "a revision that another has overtaken is measured from the new age" {
  play(() => {
    Group { ann, bo, cy, middle, .. } = Group()
    tab = cy.open_tab("/revisions/{propose(bo, middle, 3_400)}")
    cy.send(accepting(cy, propose(ann, middle, 3_500)))
    expect becomes_true(15s, () => tab.is_visible("100 years younger"))
    expect tab.has_text(css(".alert.warning"), "Its proposer was looking at 3,000 ± 10 BP.")

    tab.visit("/revisions/{propose(bo, add_marker(bo, "Unused", 70), 75)}")
    expect tab.texts(css(".summary")) == ["No core cites this marker, so none would shift."]
  })
}

test "a revision of just the uncertainty shifts nothing, and isn't in a core's history" {
  play(() => {
    Group { bo, cy, middle, lake, .. } = Group()
    tighter = Suggestion { dating: Dating { ..dated(3_000), uncertainty: 2 } }
    tab = cy.open_tab("/revisions/{bo.send(proposing(bo, middle, tighter))}")
    expect card(tab, "Lake") == ["No shift"]
    tab.click("Accept")
    tab.visit("/cores/{lake}")
    expect tab.is_visible("3,000 ± 2") and not tab.has_text(css(".history"), "accepted")
  })
}
