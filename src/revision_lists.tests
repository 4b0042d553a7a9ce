import test_tabs { BrowserTab, css }
import server/scenarios { wait }
import ../share/dating { Age, Dating }
import ./group { Group, accepting, add_core, at, dated, declining, propose, proposing, rows }
import ./main { play }
import ./revisions { Suggestion }
import ./state { Name }

with scenarios, test_tabs

fn entries(tab: BrowserTab) -> List<Text> { tab.texts(css(".revisions :is(a, small, .badge)")) }

test "each waiting revision says what it would shift, and how much of that is yours" {
  play(() => {
    Group { ann, bo, middle, base, lower, .. } = Group()
    tab = ann.open_tab("/revisions")
    expect tab.is_visible("Nothing is waiting")

    _ = propose(bo, middle, 5_200)
    _ = propose(bo, base, 800)
    tighter = Suggestion { dating: Dating { ..dated(5_000), uncertainty: 2 } }
    _ = ann.send(proposing(ann, lower, tighter))
    tab.reload()
    expect entries(tab) == [
      "Lower to 5,000 ± 2 BP",
      "Same age · ann · Mar 1, 2027",
      "Would shift no core",
      "Base to 800 ± 10 BP",
      "8,200 years younger · bo · Mar 1, 2027",
      "Would shift 2 cores, 1 of yours",
      "2 cores would run backward",
      "Middle to 5,200 ± 10 BP",
      "2,200 years older · bo · Mar 1, 2027",
      "Would shift 2 cores, 1 of yours",
      "Pond would run backward",
    ]
  })
}

test "settled revisions stay on record, each with the age that it was measured from" {
  play(() => {
    Group { ann, bo, cy, middle, top, .. } = Group()
    cy.send(accepting(cy, propose(bo, middle, 3_400)))
    wait(24h)
    cy.send(declining(cy, propose(ann, middle, 3_300)))
    ann.send(Server.revisions.withdraw(propose(ann, top, 900)))
    tab = bo.open_tab("/revisions")
    expect rows(tab, "Settled revisions") == [
      "Top | 1,000 | 900 | ann | Mar 2, 2027 | Withdrawn",
      "Middle | 3,400 | 3,300 | ann | Mar 2, 2027 | Declined",
      "Middle | 3,000 | 3,400 | bo | Mar 1, 2027 | Accepted",
    ]

    tab.visit("/markers/{middle}")
    expect entries(tab) == [
      "Middle to 3,300 ± 10 BP",
      "100 years younger · ann · Mar 2, 2027",
      "Declined",
      "Middle to 3,400 ± 10 BP",
      "400 years older · bo · Mar 1, 2027",
      "Accepted",
      "Shifted 1 of yours",
    ]

    expect tab.has_text(css(".registration"), "bo registered it on Mar 1, 2027, at 3,000 ± 10 BP.")
  })
}

// The record only grows, so a list can't afford to go into each revision's cores.
test "a settled revision takes no more room in a list for having had more cores" {
  play(() => {
    Group { ann, bo, cy, lower, .. } = Group()
    way = each(0..3)
    var sizes = List<List<Size>>()
    for age in [5_100, 5_200, 5_300] {
      id = propose(bo, lower, Age(age))
      match way {
        0 => cy.send(accepting(cy, id))
        1 => cy.send(declining(cy, id))
        else => bo.send(Server.revisions.withdraw(id))
      }

      lists = [
        Server.revision_lists.settled(),
        Server.revision_lists.lately_accepted(),
        Server.revision_lists.of_marker(lower),
      ]

      sizes.push(lists.map(list => ann.post_call(list).body.size))
      _ = add_core(ann, Name("Mere {age}"), [at(lower, 3)])
    }

    for i in 0..3 {
      expect sizes[2][i] - sizes[1][i] == sizes[1][i] - sizes[0][i]
    }
  })
}

test "a revision that shifted nothing isn't said to have shifted any of yours" {
  play(() => {
    Group { bo, cy, middle, .. } = Group()
    tighter = Suggestion { dating: Dating { ..dated(3_000), uncertainty: 2 } }
    cy.send(accepting(cy, bo.send(proposing(bo, middle, tighter))))
    expect bo.open_tab("/").texts(css("[aria-label=Accepted] .badge")) == ["Accepted"]
  })
}

test "a core's screen warns of the waiting revisions that would shift it, and no others" {
  play(() => {
    Group { ann, bo, cy, middle, top, lower, pond, .. } = Group()
    cy.send(accepting(cy, propose(ann, middle, 3_100)))
    _ = propose(ann, top, 900)
    _ = propose(ann, lower, 5_050)
    expect bo.open_tab("/cores/{pond}").texts(css(".revisions a")) == ["Lower to 5,050 ± 10 BP"]
  })
}
