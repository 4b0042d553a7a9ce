// Scenes of a proposal whose marker is revised before it's sent.
import test_tabs { BrowserTab, css }
import server/scenarios { wait }
import ./group { Group, accepting, propose }
import ./main { play }
import ./revision_lists

with scenarios, test_tabs

fn type_proposal(tab: BrowserTab) {
  tab.type("New age", "1000")
  tab.type("Uncertainty", "5")
  tab.type("Source", "Olsen 2026")
}

fn expect_a_stop(group: Group, tab: BrowserTab) {
  expect group.bo.send(Server.revision_lists.open()).is_empty()
  expect tab.has_text(css(".form-error"), "since")
  expect [tab.value("New age"), tab.value("Uncertainty"), tab.value("Source")]
    == ["1000", "5", "Olsen 2026"]
}

test "typing that comes back after its marker was revised is stopped once" {
  play(() => {
    group = Group()
    tab = group.bo.open_tab("/markers/{group.top}/revise")
    type_proposal(tab)
    is_away = each(true, false)
    if is_away { tab.click("Overview") }
    group.cy.send(accepting(group.cy, propose(group.ann, group.top, 1_200)))
    wait(2s)
    if is_away { tab.back() } else { tab.reload() }
    wait(2s)
    tab.click("Propose")
    expect_a_stop(group, tab)

    tab.type("New age", "1200")
    tab.click("Propose")
    expect tab.texts(css(".stats dd")) == ["1,200 ± 10 BP", "1,200 ± 5 BP", "Same age"]
  })
}

test "typing that comes back after another marker was revised is saved at the first press" {
  play(() => {
    Group { ann, bo, cy, top, middle, .. } = Group()
    tab = bo.open_tab("/markers/{top}/revise")
    type_proposal(tab)
    tab.click("Overview")
    cy.send(accepting(cy, propose(ann, middle, 3_200)))
    wait(2s)
    tab.back()
    tab.click("Propose")
    expect tab.texts(css(".stats dd")) == ["1,000 ± 10 BP", "1,000 ± 5 BP", "Same age"]
  })
}
