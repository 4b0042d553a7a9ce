import test_tabs { css }
import server/scenarios { wait }
import ./group { Group, accepting, add_core, at, declining, propose, set_depths }
import ./main { play }
import ./state { AgeChange }

with scenarios, test_tabs

test "a core's history has each change to its ages, and nothing that left them alone" {
  play(() => {
    Group { ann, bo, cy, top, middle, lower, base, lake, .. } = Group()
    cy.send(accepting(cy, propose(bo, lower, 5_100)))
    cy.send(declining(cy, propose(bo, middle, 3_900)))
    set_depths(ann, lake, [at(top, 10), at(middle, 110), at(base, 310)])
    wait(24h)
    cy.send(accepting(cy, propose(bo, middle, 2_880)))
    set_depths(ann, lake, [at(middle, 112.5), at(lower, 200), at(base, 310)])

    tab = bo.open_tab("/cores/{lake}")
    expect tab.texts(css(".history :is(p, small)")) == [
      "ann changed its depths.",
      "Middle moved from 110.0 to 112.5 cm. Lower at 200.0 cm. Top at 10.0 cm removed.",
      "cy accepted a revision of Middle, which made its ages up to 120 years younger.",
      "ann changed its depths.",
      "Top at 10.0 cm. Middle at 110.0 cm. Base at 310.0 cm.",
      "ann added this core.",
    ]

    expect tab.texts(css(".history .muted"))[1..3] == ["Mar 2, 2027", "Mar 1, 2027"]
    tab.click("revision of Middle")
    expect tab.is_visible("120 years younger")
  })
}

test "an accepted revision is in the history of every core that cites its marker, and no other" {
  play(() => {
    Group { ann, bo, cy, middle, lake, pond, tarn, .. } = Group()
    mere = add_core(ann, "Mere", [at(middle, 3)])
    revision_id = propose(bo, middle, 3_400)
    cy.send(accepting(cy, revision_id))
    for core_id in [lake, mere, pond] {
      entries = bo.send(Server.history.of_core(core_id))
      expect entries.size == 3 and entries[0].person == "cy"
      expect entries[0].event
        == :age_changed(AgeChange { revision_id, marker_name: "Middle", years: 400 })
    }

    expect bo.send(Server.history.of_core(tarn)).size == 2
  })
}
