// These scenes call the server directly, as anyone could.
import server/scenarios { anonymous }
import ./group { Group, accepting, age_of, at, dated, declining, propose, set_depths }
import ./main { play }
import ./cores

with scenarios

test "an accepted revision reaches every core that cites the marker" {
  play(() => {
    Group { ann, bo, cy, middle, .. } = Group()
    id = propose(bo, middle, 3_400)
    expect age_of(ann, middle) == 3_000
    cy.send(accepting(cy, id))
    ages = ann.send(Server.cores.list()).map(core => core.ties.map(tie => Int(tie.age)))
    expect ages == [[1_000, 3_400, 9_000], [3_400, 5_000], [1_000, 9_000]]
  })
}

test "a revision that would turn a core backward can be proposed, but not accepted" {
  play(() => {
    Group { ann, cy, middle, .. } = Group()
    (age, reason) = each(
      (5_000, "Pond would run backward. Lower (5,000 BP, at 90.0 cm) would lie below Middle"),
      (999, "Lake would run backward. Middle (999 BP, at 110.0 cm) would lie below Top"),
    )

    id = propose(ann, middle, age)
    expect cy.send(accepting(cy, id)) fails e and e.message.starts_with(reason)
    expect age_of(ann, middle) == 3_000 and ann.send(Server.revisions.one(id)).outcome is none
  })
}

test "only a curator decides, and only the proposer withdraws" {
  play(() => {
    Group { ann, bo, cy, middle, .. } = Group()
    id = propose(bo, middle, 3_400)
    for call in [accepting(bo, id), declining(bo, id)] {
      expect bo.send(call) fails e and e.message.starts_with("Only a curator")
      expect anonymous().send(call) fails e and e.kind is :signed_out
    }

    for other in [ann, cy] {
      expect other.send(Server.revisions.withdraw(id)) fails e and e.kind is :forbidden
    }

    expect anonymous().send(Server.revisions.one(id)) fails e and e.kind is :signed_out
  })
}

test "a revision is settled only once" {
  play(() => {
    Group { bo, cy, middle, .. } = Group()
    id = propose(bo, middle, 3_400)
    ways = [
      (copy cy, accepting(cy, id), "accepted"),
      (copy cy, declining(cy, id), "declined"),
      (copy bo, Server.revisions.withdraw(id), "withdrawn"),
    ]

    (first, first_call, verdict) = ways[each(0..3)]
    first.send(first_call)
    for (person, call, _) in ways {
      expect person.send(call) fails e and e.message == "This revision has already been {verdict}."
    }

    expect age_of(bo, middle) == (if verdict == "accepted" { 3_400 } else { 3_000 })
  })
}

test "a proposal has to change something and lie in the past, and a refusal needs a reason" {
  play(() => {
    Group { bo, cy, middle, .. } = Group()
    expect propose(bo, middle, 3_000) fails e
      and e.message == "The register already says just that."
    expect propose(bo, middle, -100) fails e and e.message.contains("in the future")
    expect propose(bo, "made-up", 100) fails e and e.kind is :not_found
    id = bo.send(Server.revisions.propose(middle, Dating { ..dated(3_000), uncertainty: 2 }, ""))
    expect cy.send(declining(cy, id, " ")) fails e and e.message == "Tell the proposer why."
  })
}

test "a settled revision keeps the depths that it was decided on" {
  play(() => {
    Group { bo, cy, middle, pond, .. } = Group()
    id = propose(bo, middle, 3_400)
    shown = cy.send(Server.revisions.one(id)).review
    cy.send(accepting(cy, id))
    set_depths(bo, pond, [at(middle, 1)])
    expect cy.send(Server.revisions.one(id)).review == shown
  })
}
