import calls { Edit }
import tasks
import test_tabs { css }
import time
import server/scenarios { checkpoint, kill, move_clock, start, wait }
import ./account { joined, signed_in }
import ./group { Group, add_core, add_marker, at, deleting, set_depths }
import ./main { play }
import ./people { id_of, invited }
import ./cores
import ./history
import ./state { CoreDetails, DepthChange }

with scenarios

test "an owner hands a core over, and then only the new owner can change it" with test_tabs {
  play(() => {
    (ann, (bo, bo_id)) = (joined("ann"), invited("bo"))
    ash = add_marker(ann, "Ash", 1_000)
    id = add_core(ann, "Lake", [at(ash, 10)])
    tab = ann.open_tab("/cores/{id}")
    tab.click("Hand over")
    expect tab.texts(css("dialog option")) == ["Choose someone", "Admin", "bo"]
    expect tab.count(css("dialog p")) == 1
    tab.type("New owner", bo_id)
    tab.click("Hand it over")
    expect tab.is_visible("bo's core") and tab.is_visible("ann handed it over to bo.")
    expect tab.count(css("main > header :is(a, button)")) == 0

    expect set_depths(ann, id, [at(ash, 20)]) fails e and e.kind is :forbidden
    set_depths(bo, id, [at(ash, 20)])
  })
}

test "a curator can hand over someone else's core only once they've left" with test_tabs {
  play(() => {
    ((ann, ann_id), (bo, bo_id), (cy, _)) = (invited("ann"), invited("bo"), invited("cy", :curator))
    id = add_core(ann, "Lake", [])
    handing = Server.handover.hand_over(id, bo_id)
    expect cy.send(handing) fails e and e.kind is :forbidden
    expect not cy.open_tab("/cores/{id}").is_visible("Hand over")

    cy.send(Server.people.set_disabled(ann_id, true))
    move_clock(336h)
    expect bo.send(handing) fails e and e.kind is :forbidden
    expect bo.send(Server.handover.candidates(id)).is_empty()
    expect cy.open_tab("/cores/{id}").is_visible("Hand over")
    cy.send(handing)
    expect bo.send(Server.cores.one(id)).core.is_mine
  })
}

test "a core can't go to someone who has left, is only invited, or doesn't exist" {
  play(() => {
    (admin, ann, (_, leaver_id)) = (signed_in("admin"), joined("ann"), invited("bo"))
    admin.send(Server.people.set_disabled(leaver_id, true))
    admin.send(Server.people.invite("di", "di@example.com", :researcher))
    invitee_id = admin.send(Server.people.list()).first_where(it => it.is_invited)?.id else never
    id = add_core(ann, "Lake", [])
    expect ann.send(Server.handover.candidates(id)).map(it => it.name) == ["Admin"]
    for other_id in [leaver_id, invitee_id, "made-up"] {
      expect ann.send(Server.handover.hand_over(id, other_id)) fails e
        and e.message == "Choose someone who is in the group."
    }
  })
}

test "nor to its own owner, which adds nothing to its history" {
  play(() => {
    Group { ann, cy, lake, .. } = Group()
    expect ann.send(Server.handover.hand_over(lake, id_of(cy, "ann"))) fails e
      and e.message == "They already own this core."
    expect ann.send(Server.history.of_core(lake)).size == 2
  })
}

test "a curator can't take a core by disabling its owner for a moment" {
  play(() => {
    Group { cy, lake, .. } = Group()
    cy.send(Server.people.set_disabled(id_of(cy, "ann"), true))
    expect cy.send(Server.handover.hand_over(lake, id_of(cy, "cy"))) fails e
      and e.kind is :forbidden
  })
}

test "whoever is given the core of someone who has left can't erase its history" {
  play(() => {
    Group { cy, lake, .. } = Group()
    cy.send(Server.people.set_disabled(id_of(cy, "ann"), true))
    move_clock(336h)
    cy.send(Server.handover.hand_over(lake, id_of(cy, "cy")))
    expect cy.send(deleting(cy, lake)) fails e and e.kind is :forbidden
  })
}

// Sets the clock to a time in March 2027, in UTC.
fn move_to(day: Int, clock: Str) {
  then = time.parse("2027-03-{day.zero_pad(2)}T{clock}:00Z") else never
  move_clock(Duration.from_ms(then.ms() - checkpoint().at))
}

fn refusal_until(day: Int) -> Text {
  "This core can be handed over after 12:00 UTC on {day} March 2027, if its owner is still disabled."
}

test "a curator or an admin has to wait 14 days, through a restart, and is told until when" {
  play(() => {
    (Group { bo, cy, lake, .. }, admin) = (Group(), signed_in("admin"))
    (ann_id, bo_id, cy_id) = (id_of(cy, "ann"), id_of(cy, "bo"), id_of(cy, "cy"))
    entries = cy.send(Server.history.of_core(lake))
    move_to(1, "12:00")
    cy.send(Server.people.set_disabled(ann_id, true))

    for (day, clock) in [(1, "12:01"), (10, "12:00"), (15, "11:59")] {
      move_to(day, clock)
      if day == 10 {
        kill()
        start([])
      }

      for (person, new_owner_id) in [(copy cy, cy_id), (copy cy, bo_id), (copy admin, bo_id)] {
        expect person.send(Server.handover.hand_over(lake, new_owner_id)) fails e
          and e.message == refusal_until(15)
        expect person.send(Server.handover.candidates(lake)).is_empty()
      }

      expect bo.send(Server.handover.hand_over(lake, bo_id)) fails e
        and e.message.starts_with("Only a core's owner")
    }

    expect cy.send(Server.history.of_core(lake)) == entries
    move_to(15, "12:00")
    cy.send(Server.handover.hand_over(lake, bo_id))
    expect bo.send(Server.cores.one(lake)).core.is_mine
  })
}

test "enabling an account ends the wait, and disabling it twice doesn't start another" {
  play(() => {
    Group { bo, cy, lake, .. } = Group()
    (ann_id, handing) = (id_of(cy, "ann"), Server.handover.hand_over(lake, id_of(cy, "bo")))
    for (day, is_disabled) in [(1, true), (10, false), (11, true), (12, true)] {
      move_to(day, "12:00")
      cy.send(Server.people.set_disabled(ann_id, is_disabled))
    }

    for (day, clock) in [(16, "12:00"), (25, "11:59")] {
      move_to(day, clock)
      expect cy.send(handing) fails e and e.message == refusal_until(25)
    }

    move_to(25, "12:00")
    cy.send(handing)
    expect bo.send(Server.cores.one(lake)).core.is_mine
  })
}

test "a core that was taken can be changed and handed on, and no later owner can delete it" {
  play(() => {
    Group { bo, cy, top, middle, base, lake, .. } = Group()
    first_entries = cy.send(Server.history.of_core(lake))
    cy.send(Server.people.set_disabled(id_of(cy, "ann"), true))
    move_clock(336h)
    cy.send(Server.handover.hand_over(lake, id_of(cy, "bo")))

    set_depths(bo, lake, [at(top, 10), at(middle, 150), at(base, 310)])
    expect bo.send(Server.history.of_core(lake))[0].event
      == :depths_changed([DepthChange { marker_name: "Middle", was: 110, now: 150 }])
    expect bo.send(deleting(bo, lake)) fails e and e.message.ends_with("it can't be deleted.")

    renaming = Edit.of(CoreDetails { name: "Lake" }, CoreDetails { name: "Loch" })
    _ = bo.send(Server.cores.describe(lake, renaming))
    set_depths(bo, lake, [])
    bo.send(Server.handover.hand_over(lake, id_of(cy, "cy")))
    expect cy.send(deleting(cy, lake)) fails e and e.message.ends_with("it can't be deleted.")

    entries = cy.send(Server.history.of_core(lake))
    expect entries.map(it => it.person) == ["bo", "bo", "bo", "cy", "ann", "ann"]
    expect entries[4..] == first_entries
  })
}

test "an owner hands a core over with no wait, and it can still be deleted" {
  play(() => {
    Group { ann, cy, lake, .. } = Group()
    ann.send(Server.handover.hand_over(lake, id_of(cy, "cy")))
    cy.send(deleting(cy, lake))
    expect cy.send(Server.cores.one(lake)) fails e and e.kind is :not_found
  })
}

test "an invitation can be withdrawn while its account is disabled" {
  play(() => {
    admin = signed_in("admin")
    admin.send(Server.people.invite("di", "di@example.com", :researcher))
    admin.send(Server.people.set_disabled(id_of(admin, "di"), true))
    admin.send(Server.people.withdraw(id_of(admin, "di")))
    expect admin.send(Server.people.list()).size == 1
  })
}

test "if an owner is enabled just as their core is taken, they keep it or it's marked" {
  play(() => {
    (admin, (ann, ann_id), (cy, cy_id)) =
      (signed_in("admin"), invited("ann"), invited("cy", :curator))
    lake = add_core(ann, "Lake", [])
    cy.send(Server.people.set_disabled(ann_id, true))
    move_clock(336h)
    statuses = simulate(only: [], () => tasks.map_index(2, i => if i == 0 {
      cy.post_call(Server.handover.hand_over(lake, cy_id)).status()
    } else {
      admin.post_call(Server.people.set_disabled(ann_id, false)).status()
    }))

    expect statuses is [200 | 403, 200]
    expect cy.send(Server.cores.one(lake)).core.is_mine == (statuses[0] == 200)
    expect cy.send(deleting(cy, lake)) fails e and e.kind is :forbidden
  })
}

test "a core's screen tells curators when the wait ends, and offers a handover then"
    with test_tabs {
  play(() => {
    Group { bo, cy, lake, .. } = Group()
    tab = cy.open_tab("/cores/{lake}")
    expect tab.count(css(".handover-wait")) == 0
    move_to(1, "12:00")
    cy.send(Server.people.set_disabled(id_of(cy, "ann"), true))
    move_to(15, "11:59")
    wait(5s)
    expect tab.texts(css(".handover-wait")) == [
      "ann's account is disabled. If it stays so, this core can be handed over after Mar 15, 2027, 12:00:00 PM UTC.",
    ]

    expect not tab.is_visible("Hand over")
    expect bo.open_tab("/cores/{lake}").count(css(".handover-wait")) == 0

    wait(1m)
    expect tab.count(css(".handover-wait, .taken")) == 0
    tab.click("Hand over")
    expect tab.is_visible("Since it isn't yours, nobody will ever be able to delete it.")
    tab.type("New owner", id_of(cy, "bo"))
    tab.click("Hand it over")
    expect tab.is_visible("cy handed it over to bo.")

    owners_tab = bo.open_tab("/cores/{lake}")
    expect owners_tab.has_text(css(".taken"), "was disabled. It can't be deleted")
    expect owners_tab.texts(css("main > header :is(a, button)"))
      == ["Hand over", "Edit details", "Edit depths"]
  })
}

test "a curator whose screen is out of date is told of the new wait" with test_tabs {
  play(() => {
    Group { cy, lake, .. } = Group()
    ann_id = id_of(cy, "ann")
    cy.send(Server.people.set_disabled(ann_id, true))
    move_to(16, "12:00")
    tab = cy.open_tab("/cores/{lake}")
    tab.click("Hand over")
    tab.type("New owner", id_of(cy, "bo"))
    tab.set_network(:offline)
    for is_disabled in [false, true] { cy.send(Server.people.set_disabled(ann_id, is_disabled)) }
    tab.click("Hand it over")
    tab.set_network(:ok)
    wait(10s)
    expect tab.has_text(css(".handover-wait"), "Mar 30, 2027") and tab.is_visible("ann's core")
    expect tab.screen().contains(refusal_until(30))
  })
}
