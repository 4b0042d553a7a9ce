// Scenes of a proposal whose marker is revised before it's sent.
import test_tabs { BrowserTab, css }
import server/scenarios { wait }
import ../share/dating { Dating }
import ./group { Group, accepting, dated, propose, proposing }
import ./main { play }
import ./revision_lists
import ./revisions { Suggestion }
import ./markers

with scenarios, test_tabs

fn type_proposal(tab: BrowserTab) {
  tab.type("New age", "1000")
  tab.type("Uncertainty", "5")
  tab.type("Source", "Olsen 2026")
}

fn expect_a_stop(group: Group, tab: BrowserTab) {
  expect group.bo.send(Server.revision_lists.open()).is_empty()
  expect tab.has_text(css(".form-error"), "since")
  expect [tab.value("New age"), tab.value("Uncertainty"), tab.value("Source")]
    == ["1000", "5", "Olsen 2026"]
}

test "typing that comes back after its marker was revised is stopped once" {
  play(() => {
    group = Group()
    tab = group.bo.open_tab("/markers/{group.top}/revise")
    type_proposal(tab)
    is_away = each(true, false)
    if is_away { tab.click("Overview") }
    group.cy.send(accepting(group.cy, propose(group.ann, group.top, 1_200)))
    wait(2s)
    if is_away { tab.back() } else { tab.reload() }
    wait(2s)
    tab.click("Propose")
    expect_a_stop(group, tab)

    tab.type("New age", "1200")
    tab.click("Propose")
    expect tab.texts(css(".stats dd")) == ["1,200 ± 10 BP", "1,200 ± 5 BP", "Same age"]
  })
}

test "typing that comes back after another marker was revised is saved at the first press" {
  play(() => {
    Group { ann, bo, cy, top, middle, .. } = Group()
    tab = bo.open_tab("/markers/{top}/revise")
    type_proposal(tab)
    tab.click("Overview")
    cy.send(accepting(cy, propose(ann, middle, 3_200)))
    wait(2s)
    tab.back()
    tab.click("Propose")
    expect tab.texts(css(".stats dd")) == ["1,000 ± 10 BP", "1,000 ± 5 BP", "Same age"]
  })
}

test "typing that was canceled or erased doesn't come back, or stop the next proposal" {
  play(() => {
    Group { ann, bo, cy, top, .. } = Group()
    tab = bo.open_tab("/markers/{top}/revise")
    type_proposal(tab)
    if each(true, false) {
      tab.click("Cancel")
    } else {
      for label in ["New age", "Uncertainty", "Source"] { tab.type(label, "") }
    }

    cy.send(accepting(cy, propose(ann, top, 1_200)))
    tab.visit("/markers/{top}/revise")
    expect tab.value("Source") == "" and not tab.has_text(css("form"), "Discard")
    type_proposal(tab)
    tab.click("Propose")
    expect tab.is_visible("200 years younger")
  })
}

test "typing in one tab is stopped, though a later proposal has been sent from another" {
  play(() => {
    group = Group()
    address = "/markers/{group.top}/revise"
    tab = group.bo.open_tab(address)
    type_proposal(tab)
    group.cy.send(accepting(group.cy, propose(group.ann, group.top, 1_200)))

    other = group.bo.open_tab(address)
    type_proposal(other)
    other.type("New age", "1300")
    other.click("Propose")
    tab.reload()
    wait(2s)
    tab.click("Propose")
    expect proposals_by_bo(group).map(it => it.age) == [1_300]
    expect tab.has_text(css(".form-error"), "since") and tab.value("New age") == "1000"
  })
}

test "typing that's continued in another tab is stopped there" {
  play(() => {
    group = Group()
    address = "/markers/{group.top}/revise"
    type_proposal(group.bo.open_tab(address))
    group.cy.send(accepting(group.cy, propose(group.ann, group.top, 1_200)))
    other = group.bo.open_tab(address)
    other.click("Continue here")
    other.click("Propose")
    expect_a_stop(group, other)
  })
}

test "a proposal is saved once, though its reply is lost and the form is reloaded" {
  play(() => {
    group = Group()
    tab = group.bo.open_tab("/markers/{group.top}/revise")
    type_proposal(tab)
    tab.set_network(:lost_reply(1))
    tab.click("Propose")
    tab.reload()
    wait(30s)
    expect tab.value("Source") == "" and proposals_by_bo(group).size == 1
  })
}

// ## Whatever happens between the typing and the press

type Detour = stay | back | link | reload | closed_tab
type Meanwhile = nothing | other_marker | age | uncertainty | source | there_and_back | repeat
data Leg { detour: Detour, meanwhile: Meanwhile, types_more: Bool, presses: Bool }
type Legs = List<Leg> where 1 <= it.size <= 4

fn revise(group: Group, marker_id: Str, dating: Dating) {
  id = group.ann.send(proposing(group.ann, marker_id, Suggestion { dating }))
  group.cy.send(accepting(group.cy, id))
}

// Returns whether Top's figures changed. `twin` waits with the figures that Top has.
fn happen(group: Group, meanwhile: Meanwhile, edit twin: Text?, number: Int) -> Bool {
  was = group.ann.send(Server.markers.one(group.top)).standing.dating
  older = Dating { ..was, age: was.age + 100 }
  match meanwhile {
    :nothing => return false
    :other_marker => {
      revise(group, group.middle, dated(3_001 + number))
      return false
    }
    :repeat => {
      if twin.take() is some(id) { group.cy.send(accepting(group.cy, id)) }
      return false
    }
    :age => revise(group, group.top, older)
    :uncertainty => revise(group, group.top, Dating { ..was, uncertainty: was.uncertainty + 1 })
    :source => revise(group, group.top, Dating { ..was, source: "Paper {number}" })
    :there_and_back => {
      revise(group, group.top, older)
      wait(2s)
      revise(group, group.top, was)
    }
  }

  twin = none
  true
}

fn proposals_by_bo(group: Group) -> List<Dating> {
  waiting = group.bo.send(Server.revision_lists.open())
  waiting.filter(it => it.proposer == "bo").map(it => it.after)
}

test "a press is stopped just when the figures have changed since the typing or the last stop" (
  legs: Legs,
) {
  set_time_limit(2m)
  play(() => {
    group = Group()
    var twin = some(propose(group.ann, group.top, 1_050))
    revise(group, group.top, dated(1_050))

    address = "/markers/{group.top}/revise"
    var tab = group.bo.open_tab(address)
    type_proposal(tab)
    var is_stale = false
    for number, leg in legs {
      match leg.detour {
        :stay | :reload => {}
        :back | :link => tab.click("Markers")
        :closed_tab => tab.close()
      }

      if happen(group, leg.meanwhile, edit twin, number) { is_stale = true }
      wait(2s)
      match leg.detour {
        :stay => {}
        :back => tab.back()
        :link => {
          tab.click("Top")
          tab.click("Propose a revision")
        }
        :reload => tab.reload()
        :closed_tab => tab = group.bo.open_tab(address)
      }

      wait(2s)
      if leg.types_more { tab.type("Reason", "Thought {number}") }
      if is_stale and (leg.presses or number == legs.size - 1) {
        tab.click("Propose")
        wait(2s)
        expect proposals_by_bo(group) == [] and tab.has_text(css(".form-error"), "since")
        is_stale = false
      }
    }

    tab.click("Propose")
    expect proposals_by_bo(group) == [Dating { age: 1_000, uncertainty: 5, source: "Olsen 2026" }]
  })
}
