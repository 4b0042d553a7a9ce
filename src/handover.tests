import test_tabs { css }
import server/scenarios { move_clock }
import ./account { joined, signed_in }
import ./group { Group, add_core, add_marker, at, deleting, set_depths }
import ./main { play }
import ./people { id_of, invited }
import ./cores

with scenarios

test "an owner hands a core over, and then only the new owner can change it" with test_tabs {
  play(() => {
    (ann, (bo, bo_id)) = (joined("ann"), invited("bo"))
    ash = add_marker(ann, "Ash", 1_000)
    id = add_core(ann, "Lake", [at(ash, 10)])
    tab = ann.open_tab("/cores/{id}")
    tab.click("Hand over")
    expect tab.texts(css("dialog option")) == ["Choose someone", "Admin", "bo"]
    tab.type("New owner", bo_id)
    tab.click("Hand it over")
    expect tab.is_visible("bo's core") and tab.is_visible("ann handed it over to bo.")
    expect tab.count(css("main > header :is(a, button)")) == 0

    expect set_depths(ann, id, [at(ash, 20)]) fails e and e.kind is :forbidden
    set_depths(bo, id, [at(ash, 20)])
  })
}

test "a curator can hand over someone else's core only once they've left" with test_tabs {
  play(() => {
    ((ann, ann_id), (bo, bo_id), (cy, _)) = (invited("ann"), invited("bo"), invited("cy", :curator))
    id = add_core(ann, "Lake", [])
    handing = Server.handover.hand_over(id, bo_id)
    expect cy.send(handing) fails e and e.kind is :forbidden
    expect not cy.open_tab("/cores/{id}").is_visible("Hand over")

    cy.send(Server.people.set_disabled(ann_id, true))
    expect bo.send(handing) fails e and e.kind is :forbidden
    expect bo.send(Server.handover.candidates(id)).is_empty()
    expect cy.open_tab("/cores/{id}").is_visible("Hand over")
    cy.send(handing)
    expect bo.send(Server.cores.one(id)).core.is_mine
  })
}

test "a core can't go to someone who has left, is only invited, or doesn't exist" {
  play(() => {
    (admin, ann, (_, leaver_id)) = (signed_in("admin"), joined("ann"), invited("bo"))
    admin.send(Server.people.set_disabled(leaver_id, true))
    admin.send(Server.people.invite("di", "di@example.com", :researcher))
    invitee_id = admin.send(Server.people.list()).first_where(it => it.is_invited)?.id else never
    id = add_core(ann, "Lake", [])
    expect ann.send(Server.handover.candidates(id)).map(it => it.name) == ["Admin"]
    for other_id in [leaver_id, invitee_id, "made-up"] {
      expect ann.send(Server.handover.hand_over(id, other_id)) fails e
        and e.message == "Choose someone who is in the group."
    }
  })
}

test "a curator can't take a core by disabling its owner for a moment" {
  play(() => {
    Group { cy, lake, .. } = Group()
    cy.send(Server.people.set_disabled(id_of(cy, "ann"), true))
    expect cy.send(Server.handover.hand_over(lake, id_of(cy, "cy"))) fails e
      and e.kind is :forbidden
  })
}

test "whoever is given the core of someone who has left can't erase its history" {
  play(() => {
    Group { cy, lake, .. } = Group()
    cy.send(Server.people.set_disabled(id_of(cy, "ann"), true))
    move_clock(336h)
    cy.send(Server.handover.hand_over(lake, id_of(cy, "cy")))
    expect cy.send(deleting(cy, lake)) fails e and e.kind is :forbidden
  })
}
