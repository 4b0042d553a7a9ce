// These scenes call the server directly, as anyone could.
import tasks
import server/scenarios { TestClient, kill, start }
import ./account { signed_in }
import ./cores
import ./group {
  Group, accepting, add_core, add_marker, age_of, at, declining, deleting, lake_lines, propose,
  save_samples, saving_samples, set_year, setting_year,
}
import ./main { play }
import ./revisions

with scenarios

fn listed(person: TestClient, id: Str, core_id: Text? = none) -> List<Text> {
  person.send(Server.shifting.samples(id, core_id)).flat_map(core => {
    core.samples.map(it => "{core.core_name} {it.sample.label} {it.before} {it.after}")
  })
}

test "however a revision is settled, it keeps its samples as they stood then" {
  play(() => {
    Group { ann, bo, cy, middle, lake, pond, .. } = Group.with_samples()
    id = propose(bo, middle, 3_200)
    four: List<Text> = [
      "Lake C 1205 1226", "Lake D 2010 2111", "Lake E 6000 6100", "Pond P 3400 3560",
    ]
    expect listed(ann, id) == four and listed(ann, id, core_id: pond) == four[3..]
    shown = ann.send(Server.revisions.one(id)).review
    match each(0..3) {
      0 => cy.send(accepting(cy, id))
      1 => cy.send(declining(cy, id))
      else => bo.send(Server.revisions.withdraw(id))
    }

    save_samples(ann, lake, "")
    bo.send(deleting(bo, pond))
    kill()
    start([])
    expect listed(ann, id) == four and listed(ann, id, core_id: pond) == four[3..]
    expect ann.send(Server.revisions.one(id)).review == shown
  })
}

test "a curator can't decide on shifting samples that they weren't shown" {
  play(() => {
    Group { ann, bo, cy, middle, lake, .. } = Group.with_samples()
    id = propose(bo, middle, 3_200)
    out_of_date = [accepting(cy, id), declining(cy, id)]

    // The last three leave the count and the largest shift as they were, and the last two every
    // age.
    edits = [
      ("A; 5", "A; 160"), ("C; 20.25", ""), ("20.25", "21"), ("C;", "c;"), ("210", "209-211"),
    ]
    for (was, now) in edits {
      save_samples(ann, lake, lake_lines.replace(was, now))
      for call in out_of_date {
        expect cy.send(call) fails e and e.message.ends_with("Look again first.")
      }
    }

    expect cy.send(Server.revisions.one(id)).outcome is none and age_of(cy, middle) == 3_000
    save_samples(ann, lake, lake_lines)
    cy.send(out_of_date[0])
  })
}

test "changes to other samples never stop a decision" {
  play(() => {
    Group { ann, bo, cy, middle, lake, pond, tarn, .. } = Group.with_samples()
    is_accepted = each(true, false)
    id = propose(bo, middle, if is_accepted { 3_200 } else { 5_000 })
    call = if is_accepted { accepting(cy, id) } else { declining(cy, id) }
    save_samples(ann, lake, lake_lines.replace("A; 5", "J; 400").replace("10.02-10.03", "10"))
    save_samples(bo, tarn, "T; 50")

    // At 5,000, Pond would run backward, and so has no shifting samples.
    if not is_accepted { save_samples(bo, pond, "Q; 60") }
    cy.send(call)
  })
}

test "an acceptance that races with a new sample never moves one that wasn't shown" {
  play(() => {
    admin = signed_in("admin")
    ash = add_marker(admin, "Ash", 1_000)
    lake = add_core(admin, "Lake", [at(ash, 10)])
    id = propose(admin, ash, 1_200)
    (accept, save) = (accepting(admin, id), saving_samples(admin, lake, "S; 10"))
    statuses = simulate(only: [], () => tasks.map_index(2, i => {
      (if i == 0 { admin.post_call(accept) } else { admin.post_call(save) }).status()
    }))

    expect statuses[1] == 200
    expect (statuses[0], age_of(admin, ash), listed(admin, id).size) is (200, some(1_200), 0)
      | (400, some(1_000), 1)
  })
}

test "a new year stops a decision on the core's first marker, and on no other" {
  play(() => {
    Group { ann, bo, cy, top, base, lake, .. } = Group.with_top_samples()
    on_top = accepting(cy, propose(bo, top, 1_100))
    on_base = accepting(cy, propose(bo, base, 9_100))
    set_year(ann, lake, 2024)
    expect cy.send(on_top) fails e and e.message.ends_with("Look again first.")
    cy.send(on_base)
  })
}

test "of an acceptance and a year that would turn a core backward together, just one is saved" {
  play(() => {
    admin = signed_in("admin")
    ash = add_marker(admin, "Ash", 1_000)
    lake = add_core(admin, "Lake", [at(ash, 10)])
    (accept, save) = (accepting(admin, propose(admin, ash, 20)), setting_year(admin, lake, 1900))
    statuses = simulate(only: [], () => tasks.map_index(2, i => {
      (if i == 0 { admin.post_call(accept) } else { admin.post_call(save) }).status()
    }))

    ages = admin.send(Server.cores.one(lake)).core.ties.map(tie => Int(tie.age))
    expect (statuses == [200, 400] and ages == [20])
      or (statuses == [400, 200] and ages == [50, 1_000])
  })
}
