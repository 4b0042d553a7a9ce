// These scenes call the server directly, as anyone could.
import tasks
import server/scenarios { anonymous, wait }
import ./group {
  Group, accepting, add_core, add_marker, age_of, at, dated, declining, picks_in, propose,
  proposing, set_depths, setting_depths,
}
import ./main { play }
import ./account { signed_in }
import ./cores

with scenarios

test "an accepted revision reaches every core that cites the marker" {
  play(() => {
    Group { ann, bo, cy, middle, .. } = Group()
    id = propose(bo, middle, 3_400)
    expect age_of(ann, middle) == 3_000
    cy.send(accepting(cy, id))
    ages = ann.send(Server.cores.list()).map(core => core.ties.map(tie => Int(tie.age)))
    expect ages == [[1_000, 3_400, 9_000], [3_400, 5_000], [1_000, 9_000]]
  })
}

test "a revision that would turn a core backward can be proposed, but not accepted" {
  play(() => {
    Group { ann, cy, middle, .. } = Group()
    (age, reason) = each(
      (5_000, "Pond would run backward. Lower (5,000 BP, at 90.0 cm) would lie below Middle"),
      (999, "Lake would run backward. Middle (999 BP, at 110.0 cm) would lie below Top"),
    )

    id = propose(ann, middle, age)
    expect cy.send(accepting(cy, id)) fails e and e.message.starts_with(reason)
    expect age_of(ann, middle) == 3_000 and ann.send(Server.revisions.one(id)).outcome is none
  })
}

test "only a curator decides, and only the proposer withdraws" {
  play(() => {
    Group { ann, bo, cy, middle, .. } = Group()
    id = propose(bo, middle, 3_400)
    for call in [accepting(bo, id), declining(bo, id)] {
      expect bo.send(call) fails e and e.message.starts_with("Only a curator")
      expect anonymous().send(call) fails e and e.kind is :signed_out
    }

    for other in [ann, cy] {
      expect other.send(Server.revisions.withdraw(id)) fails e and e.kind is :forbidden
    }

    expect anonymous().send(Server.revisions.one(id)) fails e and e.kind is :signed_out
  })
}

test "a revision is settled only once" {
  play(() => {
    Group { bo, cy, middle, .. } = Group()
    id = propose(bo, middle, 3_400)
    ways = [
      (copy cy, accepting(cy, id), "accepted"),
      (copy cy, declining(cy, id), "declined"),
      (copy bo, Server.revisions.withdraw(id), "withdrawn"),
    ]

    (first, first_call, verdict) = ways[each(0..3)]
    first.send(first_call)
    for (person, call, _) in ways {
      expect person.send(call) fails e and e.message == "This revision has already been {verdict}."
    }

    expect age_of(bo, middle) == (if verdict == "accepted" { 3_400 } else { 3_000 })
  })
}

test "a proposal has to change something and lie in the past, and a refusal needs a reason" {
  play(() => {
    Group { bo, cy, middle, .. } = Group()
    expect propose(bo, middle, 3_000) fails e
      and e.message == "The register already says just that."
    expect propose(bo, middle, -100) fails e and e.message.contains("in the future")
    stray =
      Server.revisions.propose("made-up", Seen.of(dated(1)), Suggestion { dating: dated(100) })
    expect bo.send(stray) fails e and e.kind is :not_found
    tighter = Suggestion { dating: Dating { ..dated(3_000), uncertainty: 2 } }
    id = bo.send(proposing(bo, middle, tighter))
    expect cy.send(declining(cy, id, Note(each(" ", "\u{200e}")))) fails e
      and e.message == "Tell the proposer why."
  })
}

test "a settled revision keeps the depths that it was decided on" {
  play(() => {
    Group { bo, cy, middle, pond, .. } = Group()
    id = propose(bo, middle, 3_400)
    shown = cy.send(Server.revisions.one(id)).review
    cy.send(accepting(cy, id))
    set_depths(bo, pond, [at(middle, 1)])
    expect cy.send(Server.revisions.one(id)).review == shown
  })
}

// ## Between people

test "a revision is checked against the depths as they stand when it's accepted" {
  play(() => {
    Group { ann, bo, cy, top, middle, lower, base, lake, pond, .. } = Group()
    set_depths(bo, pond, [at(middle, 40)])
    id = propose(bo, middle, 6_000)
    looked_fine = accepting(cy, id)

    // Ann then finds Lower, which is 5,000 years old, under Middle.
    set_depths(ann, lake, [at(top, 10), at(middle, 110), at(lower, 200), at(base, 310)])
    expect cy.send(looked_fine) fails e and e.message.starts_with("Lake would run backward.")
    expect age_of(cy, middle) == 3_000

    // Weeks later she decides that it was something else, and the same revision can go through.
    wait(500h)
    set_depths(ann, lake, [at(top, 10), at(middle, 110), at(base, 310)])
    cy.send(accepting(cy, id))
    expect age_of(cy, middle) == 6_000
  })
}

type Meanwhile = depth_moves | neighbor_is_revised | marker_is_revised | new_core_cites_it

test "a curator can't decide on an effect that they weren't shown" {
  play(() => {
    Group { ann, bo, cy, middle, lower, pond, .. } = Group()
    id = propose(bo, middle, 3_400)
    out_of_date = [accepting(cy, id), declining(cy, id)]
    match Meanwhile.all[each(0..4)] {
      :depth_moves => set_depths(bo, pond, [at(middle, 41), at(lower, 90)])
      :neighbor_is_revised => cy.send(accepting(cy, propose(ann, lower, 5_100)))
      :marker_is_revised => cy.send(accepting(cy, propose(ann, middle, 3_900)))
      :new_core_cites_it => _ = add_core(ann, "Mere", [at(middle, 3)])
    }

    for call in out_of_date {
      expect cy.send(call) fails e and e.code == "changed_elsewhere"
    }

    expect cy.send(Server.revisions.one(id)).outcome is none and age_of(cy, middle) != 3_400
    cy.send(accepting(cy, id))
    expect age_of(cy, middle) == 3_400
  })
}

test "nobody proposes against a dating that has since changed, in any of its parts" {
  play(() => {
    Group { ann, bo, cy, middle, .. } = Group()
    suggestion = Suggestion { dating: dated(3_100) }
    out_of_date = proposing(ann, middle, suggestion)
    dating = each(
      dated(3_400),
      Dating { ..dated(3_000), uncertainty: 2 },
      Dating { ..dated(3_000), source: "A later paper" },
    )

    cy.send(accepting(cy, bo.send(proposing(bo, middle, Suggestion { dating }))))
    expect ann.send(out_of_date) fails e and e.code == "changed_elsewhere"
    id = ann.send(proposing(ann, middle, suggestion))
    expect cy.send(Server.revisions.one(id)).made_against == dating
  })
}

test "a change that the revision doesn't reach doesn't stop the curator" {
  play(() => {
    Group { bo, cy, top, middle, tarn, .. } = Group()
    call = accepting(cy, propose(bo, middle, 3_400))
    set_depths(bo, tarn, [at(top, 6)])
    cy.send(call)
  })
}

test "new depths are checked against a revision that was accepted while they were typed" {
  play(() => {
    Group { bo, cy, top, lower, base, tarn, .. } = Group()
    typed = setting_depths(bo, tarn, [at(top, 5), at(lower, 50), at(base, 85)])
    cy.send(accepting(cy, propose(bo, lower, 9_500)))
    expect bo.send(typed) fails e and e.message.starts_with("Base (9,000 BP, at 85.0 cm) would lie")
  })
}

test "of a revision and new depths that clash, sent at once, just one is saved" {
  play(() => {
    Group { bo, cy, top, lower, base, tarn, .. } = Group()
    revising = accepting(cy, propose(bo, lower, 9_500))
    citing = setting_depths(bo, tarn, [at(top, 5), at(lower, 50), at(base, 85)])
    simulate(only: [], () => {
      _ = tasks.map_index(2, i => if i == 0 {
        cy.post_call(revising)
      } else {
        bo.post_call(citing)
      })
    })

    expect (age_of(cy, lower) == 9_500) != (picks_in(cy, tarn).size == 3)
  })
}

test "of two revisions that would cross, accepted at once, just one is saved" {
  play(() => {
    Group { ann, bo, cy, middle, lower, .. } = Group()
    curators = [copy cy, signed_in("admin")]
    calls = [accepting(cy, propose(ann, middle, 4_500)), accepting(cy, propose(bo, lower, 4_000))]
    simulate(only: [], () => {
      statuses = tasks.map_index(2, i => curators[i].post_call(calls[i]).status())
      expect statuses.sorted() == [200, 400]
    })

    expect (age_of(cy, middle), age_of(cy, lower)) is (some(4_500), some(5_000))
      | (some(3_000), some(4_000))
  })
}

type Rival = same_revision | declining | new_depths | deleting

// One account and one core keep each run short, so that many orders are tried.
test "whatever an acceptance races with, the register and the core's history agree" {
  rival = Rival.all[each(0..4)]
  play(() => {
    admin = signed_in("admin")
    ash = add_marker(admin, "Ash", 1_000)
    lake = add_core(admin, "Lake", [at(ash, 10)])
    id = propose(admin, ash, 1_200)
    (accept, decline) = (accepting(admin, id), declining(admin, id))
    moving = setting_depths(admin, lake, [at(ash, 20)])
    deleting = Server.cores.delete(Seen.of(admin.send(Server.cores.to_edit(lake))))
    saved = simulate(only: [], () => tasks.map_index(2, i => {
      reply = match (i, rival) {
        (0, _) | (_, :same_revision) => admin.post_call(accept)
        (_, :declining) => admin.post_call(decline)
        (_, :new_depths) => admin.post_call(moving)
        (_, :deleting) => admin.post_call(deleting)
      }

      expect reply.status() < 500
      reply.status() < 300
    }))

    // A revision is settled once, and an owner's change is never held up by one.
    expect saved[1] == (rival is :new_depths | :deleting or not saved[0])
    is_accepted = saved[0] or rival is :same_revision
    expect age_of(admin, ash) == (if is_accepted { 1_200 } else { 1_000 })
    if is_accepted {
      decided_on = admin.send(Server.revisions.one(id)).review.standing.citations
      expect decided_on.map(it => it.bracket.tie.depth) == [10]
    }

    if rival is not :deleting {
      entries = admin.send(Server.history.of_core(lake))
      expect entries.count(entry => entry.event is :age_changed(_))
        == (if is_accepted { 1 } else { 0 })
    }
  })
}

test "an acceptance is saved whole and once, even if the server crashes or its disk fails" {
  play(() => {
    Group { bo, cy, middle, lake, pond, .. } = Group()
    id = propose(bo, middle, 3_400)
    (call, same_press) = (accepting(cy, id), cy.with_header("idempotency-key", "accept"))
    _ = simulate(() => same_press.post_call(call))
    expect (age_of(bo, middle) == 3_400) == (bo.send(Server.revisions.one(id)).outcome is not none)
    same_press.send(call)
    expect age_of(bo, middle) == 3_400
    for core_id in [lake, pond] {
      expect bo.send(Server.history.of_core(core_id)).count(it => it.event is :age_changed(_)) == 1
    }
  })
}
