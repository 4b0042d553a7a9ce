// These scenes call the server directly, as anyone could.
import calls { Edit }
import tasks
import server/scenarios { TestClient, anonymous }
import ./account { signed_in }
import ./group { Group, add_core, deleting, lake_lines, samples_in, save_samples, saving_samples }
import ./handover
import ./main { play }
import ./people { id_of }

with scenarios

// The newest first.
fn sample_entries(person: TestClient, core_id: Str) -> List<Text> {
  person.send(Server.history.of_core(core_id)).filter_map(entry => {
    :samples_changed(it) = entry.event else return none
    some("{entry.person} +{it.added} -{it.removed} ~{it.moved}")
  })
}

test "one bad line refuses the whole list, with its number and why" {
  play(() => {
    Group { ann, lake, .. } = Group.with_samples()
    saved = samples_in(ann, lake)
    mistakes: List<(Text, Text)> = [
      ("H; 61-60", "A slice's top comes first"),
      ("H; 60-60", "A slice's top comes first"),
      ("H; 20,5", "Give a depth such as"),
      ("H; 20.255", "Give a depth such as"),
      ("H; 100000.01", "Give a depth such as"),
      ("H; 20; 21", "Give a label, then one tab or semicolon"),
      ("; 20", "Give a label of 1 to 40"),
      ("20", "Give a label, then one tab or semicolon"),
      ("c; 30", "Line 4 already has the label c."),
    ]

    for (line, reason) in mistakes {
      expect save_samples(ann, lake, "{lake_lines}\n{line}") fails e
        and e.message.starts_with("Line 8: {reason}")
    }

    expect samples_in(ann, lake) == saved and sample_entries(ann, lake) == ["ann +7 -0 ~0"]
  })
}

test "a core can have 2,000 samples, and no more" {
  play(() => {
    admin = signed_in("admin")
    lake = add_core(admin, "Lake", [])
    lines = List.filled_by(2_001, i => "S{i}; {i}.0")
    expect save_samples(admin, lake, lines.join("\n")) fails e
      and e.message == "Line 2001: A core can have 2,000 samples at most."
    save_samples(admin, lake, lines[..2_000].join("\n\n"))
    expect samples_in(admin, lake) == lines[..2_000].join("\n")
  })
}

test "only a core's owner saves its samples, and they go with it to a new one" {
  play(() => {
    Group { ann, bo, cy, lake, .. } = Group.with_samples()
    saved = samples_in(ann, lake)
    for other in [copy bo, copy cy, signed_in("admin")] {
      for lines in [Text(""), copy saved] {
        expect save_samples(other, lake, lines) fails e and e.kind is :forbidden
      }
    }

    expect anonymous().send(saving_samples(ann, lake, "")) fails e and e.kind is :signed_out
    ann.send(Server.handover.hand_over(lake, id_of(cy, "bo")))
    expect samples_in(bo, lake) == saved
    for other in [ann, cy] {
      expect save_samples(other, lake, "") fails e and e.kind is :forbidden
    }

    save_samples(bo, lake, "")
    expect samples_in(bo, lake) == "" and sample_entries(bo, lake)[0] == "bo +0 -7 ~0"
  })
}

test "a save that changes nothing isn't in the history, and doesn't stop another window" {
  play(() => {
    Group { ann, bo, lake, tarn, .. } = Group.with_samples()
    other_window = saving_samples(ann, lake, "{lake_lines}\nH; 1")
    save_samples(ann, lake, lake_lines.replace("; ", "\t").lines().reversed().join("\n"))
    save_samples(bo, tarn, "\n")
    expect sample_entries(ann, lake) == ["ann +7 -0 ~0"] and sample_entries(bo, tarn) == []
    _ = ann.send(other_window)
  })
}

test "a screen that's out of date can't overwrite or delete newer samples" {
  play(() => {
    Group { ann, lake, .. } = Group.with_samples()
    (late_save, late_deletion) = (saving_samples(ann, lake, "H; 1"), deleting(ann, lake))
    save_samples(ann, lake, "J; 2")
    expect ann.send(late_save) fails e and e.code == "changed_elsewhere"
    expect ann.send(late_deletion) fails e and e.code == "changed_elsewhere"
    expect samples_in(ann, lake) == "J; 2.0"
    ann.send(deleting(ann, lake))
    expect ann.send(late_save) fails e and e.kind is :not_found
  })
}

test "of several lists that are saved at once, just one is kept" {
  play(() => {
    admin = signed_in("admin")
    lake = add_core(admin, "Lake", [])
    saves = List.filled_by(3, i => saving_samples(admin, lake, "S{i}; 1"))
    saved = simulate(only: [], () => tasks.map_index(3, i => admin.post_call(saves[i]).status()))
    expect saved.sorted() == [200, 400, 400]
    expect samples_in(admin, lake) == "S{saved.find(200) else never}; 1.0"
    expect sample_entries(admin, lake) == ["Admin +1 -0 ~0"]
  })
}
