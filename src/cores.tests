// These scenes call the server directly, as anyone could.
import server/scenarios { anonymous, kill, start }
import ./account { joined, signed_in }
import ./group { add_core, add_marker, at, picks_in, set_depths, setting_depths }
import ./main { play }
import ./people { invited }

with scenarios

test "depths are saved from the top down, and outlast a restart" {
  play(() => {
    ann = joined("ann")
    (young, old_ash) = (add_marker(ann, "Young", 1_000), add_marker(ann, "Old", 3_000))
    id = add_core(ann, "Lake", [at(old_ash, 110.5), at(young, 10)])
    kill()
    start([])
    ties = joined("bo").send(Server.cores.one(id)).core.ties
    expect ties.map(tie => tie.text())
      == ["Young (1,000 BP, at 10.0 cm)", "Old (3,000 BP, at 110.5 cm)"]
  })
}

test "depths that can't be right are refused with the reason, and nothing is saved" {
  play(() => {
    ann = joined("ann")
    (a, b) = (add_marker(ann, "A", 1_000), add_marker(ann, "B", 3_000))
    twin = add_marker(ann, "Twin", 1_000)
    id = add_core(ann, "Lake", [at(a, 10)])
    mistakes: List<(List<Pick>, Text)> = [
      ([at(a, 20), at(b, 10)], "A (1,000 BP, at 20.0 cm) would lie below B (3,000 BP, at 10.0 cm)"),
      ([at(a, 10), at(twin, 20)], "Twin (1,000 BP, at 20.0 cm) would lie below A"),
      ([at(a, 10), at(b, 10)], "A and B can't both be at 10.0 cm."),
      ([at(a, 10), at(a, 20)], "A marker can be at only one depth in a core."),
      ([at("made-up", 10)], "One of those markers is no longer in the register."),
    ]

    for (picks, reason) in mistakes {
      expect set_depths(ann, id, picks) fails e and e.message.starts_with(reason)
    }

    expect picks_in(ann, id) == [at(a, 10)]
  })
}

test "nobody but its owner changes a core, whatever their role" {
  play(() => {
    ann = joined("ann")
    ash = add_marker(ann, "Ash", 1_000)
    id = add_core(ann, "Lake", [at(ash, 10)])
    details = CoreDetails { name: "Lake" }
    renaming = Server.cores.describe(id, Edit.of(details, CoreDetails { name: "Mine" }))
    deleting = Server.cores.delete(Seen.of(Contents { id, details, picks: [at(ash, 10)] }))
    for other in [joined("bo"), invited("cy", :curator).0, signed_in("admin")] {
      expect set_depths(other, id, [at(ash, 20)]) fails e and e.kind is :forbidden
      expect other.send(renaming) fails e and e.kind is :forbidden
      expect other.send(deleting) fails e and e.kind is :forbidden
    }

    expect anonymous().send(Server.cores.one(id)) fails e and e.kind is :signed_out
    expect anonymous().send(Server.cores.list()) fails e and e.kind is :signed_out
    ann.send(deleting)
    expect ann.send(Server.cores.list()).is_empty()
  })
}

test "a screen that's out of date can't overwrite or delete newer depths" {
  play(() => {
    ann = joined("ann")
    ash = add_marker(ann, "Ash", 1_000)
    id = add_core(ann, "Lake", [at(ash, 10)])
    late_save = setting_depths(ann, id, [at(ash, 11)])
    seen = Contents { id, details: CoreDetails { name: "Lake" }, picks: [at(ash, 10)] }
    set_depths(ann, id, [at(ash, 12)])
    expect ann.send(late_save) fails e and e.code == "changed_elsewhere"
    expect ann.send(Server.cores.delete(Seen.of(seen))) fails e and e.code == "changed_elsewhere"
    expect picks_in(ann, id) == [at(ash, 12)]
  })
}

test "two cores can't share a name" {
  play(() => {
    (ann, bo) = (joined("ann"), joined("bo"))
    (_, pond) = (add_core(ann, "Lake", []), add_core(bo, "Pond", []))
    taken = "There's already a core called Lake."
    expect add_core(bo, "LAKE", []) fails e and e.message == taken
    renaming = Edit.of(CoreDetails { name: "Pond" }, CoreDetails { name: "lake" })
    expect bo.send(Server.cores.describe(pond, renaming)) fails e and e.message == taken
  })
}
