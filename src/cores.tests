import calls { Seen }
import test_tabs { BrowserTab, css, role }
import server/scenarios { anonymous, becomes_true, kill, start }
import ./account { joined, sign_in_by_form, signed_in }
import ./group {
  Group, accepting, add_core, add_marker, at, lines, picks_in, propose, rows, set_depths,
  setting_depths,
}
import ./main { play }
import ./people { invited }
import ./markers

with scenarios

// ## Calling the server directly, as anyone could

test "depths are saved from the top down, and outlast a restart" {
  play(() => {
    ann = joined("ann")
    (young, old_ash) = (add_marker(ann, "Young", 1_000), add_marker(ann, "Old", 3_000))
    id = add_core(ann, "Lake", [at(old_ash, 110.5), at(young, 10)])
    kill()
    start([])
    ties = joined("bo").send(Server.cores.one(id)).core.ties
    expect ties.map(tie => tie.text())
      == ["Young (1,000 BP, at 10.0 cm)", "Old (3,000 BP, at 110.5 cm)"]
  })
}

test "depths that can't be right are refused with the reason, and nothing is saved" {
  play(() => {
    ann = joined("ann")
    (a, b) = (add_marker(ann, "A", 1_000), add_marker(ann, "B", 3_000))
    twin = add_marker(ann, "Twin", 1_000)
    id = add_core(ann, "Lake", [at(a, 10)])
    mistakes: List<(List<Pick>, Text)> = [
      ([at(a, 20), at(b, 10)], "A (1,000 BP, at 20.0 cm) would lie below B (3,000 BP, at 10.0 cm)"),
      ([at(a, 10), at(twin, 20)], "Twin (1,000 BP, at 20.0 cm) would lie below A"),
      ([at(a, 10), at(b, 10)], "A and B can't both be at 10.0 cm."),
      ([at(a, 10), at(a, 20)], "A marker can be at only one depth in a core."),
      ([at("made-up", 10)], "One of those markers is no longer in the register."),
    ]

    for (picks, reason) in mistakes {
      expect set_depths(ann, id, picks) fails e and e.message.starts_with(reason)
    }

    expect picks_in(ann, id) == [at(a, 10)]
  })
}

test "nobody but its owner changes a core, whatever their role" {
  play(() => {
    ann = joined("ann")
    ash = add_marker(ann, "Ash", 1_000)
    id = add_core(ann, "Lake", [at(ash, 10)])
    details = CoreDetails { name: "Lake" }
    renaming = Server.cores.describe(id, Edit.of(details, CoreDetails { name: "Mine" }))
    deleting = Server.cores.delete(Seen.of(Contents { id, details, picks: [at(ash, 10)] }))
    for other in [joined("bo"), invited("cy", :curator).0, signed_in("admin")] {
      expect set_depths(other, id, [at(ash, 20)]) fails e and e.kind is :forbidden
      expect other.send(renaming) fails e and e.kind is :forbidden
      expect other.send(deleting) fails e and e.kind is :forbidden
    }

    expect anonymous().send(Server.cores.one(id)) fails e and e.kind is :signed_out
    expect anonymous().send(Server.cores.list()) fails e and e.kind is :signed_out
    ann.send(deleting)
    expect ann.send(Server.cores.list()).is_empty()
  })
}

test "a screen that's out of date can't overwrite or delete newer depths" {
  play(() => {
    ann = joined("ann")
    ash = add_marker(ann, "Ash", 1_000)
    id = add_core(ann, "Lake", [at(ash, 10)])
    late_save = setting_depths(ann, id, [at(ash, 11)])
    seen = Contents { id, details: CoreDetails { name: "Lake" }, picks: [at(ash, 10)] }
    set_depths(ann, id, [at(ash, 12)])
    expect ann.send(late_save) fails e and e.code == "changed_elsewhere"
    expect ann.send(Server.cores.delete(Seen.of(seen))) fails e and e.code == "changed_elsewhere"
    expect picks_in(ann, id) == [at(ash, 12)]
  })
}

test "two cores can't share a name" {
  play(() => {
    (ann, bo) = (joined("ann"), joined("bo"))
    (_, pond) = (add_core(ann, "Lake", []), add_core(bo, "Pond", []))
    taken = "There's already a core called Lake."
    expect add_core(bo, "LAKE", []) fails e and e.message == taken
    renaming = Edit.of(CoreDetails { name: "Pond" }, CoreDetails { name: "lake" })
    expect bo.send(Server.cores.describe(pond, renaming)) fails e and e.message == taken
  })
}

// ## Through the page

test "a researcher adds a core, renames it and deletes it" with test_tabs {
  play(() => {
    tab = joined("ann").open_tab("/cores")
    tab.click("Add a core")
    tab.type("Name", "KRA-1")
    tab.type("Lake", "Kråkenes")
    tab.click("Add core")
    expect tab.texts(css("hgroup > *")) == ["KRA-1", "Kråkenes · Your core"]
    expect tab.is_visible("No markers are recorded in this core")

    tab.click("Edit details")
    tab.type("Name", "KRA-2")
    tab.click("Save")
    expect tab.texts(css("h1")) == ["KRA-2"]

    tab.click("Delete")
    tab.click("Delete core")
    expect tab.address() == "/cores" and tab.is_visible("There are no cores yet")
  })
}

test "Cancel closes a dialog, though a field that it needs is empty" with test_tabs {
  play(() => {
    tab = joined("ann").open_tab("/cores")
    tab.click("Add a core")
    tab.type("Lake", "Kråkenes")
    tab.click("Cancel")
    expect tab.count(css("dialog")) == 0 and tab.is_visible("There are no cores yet")
  })
}

test "the list gives each core's owner and spans" with test_tabs {
  play(() => {
    group = Group()
    _ = add_core(group.ann, "Bog", [])
    _ = add_core(group.ann, "Mere", [at(group.lower, 7.5)])
    expect rows(group.cy.open_tab("/cores"), "Cores") == [
      "Bog | ann | 0 | — | —",
      "Lake | ann | 3 | 10.0 to 310.0 cm | 1,000 to 9,000 BP",
      "Mere | ann | 1 | 7.5 cm | 5,000 BP",
      "Pond | bo | 2 | 40.0 to 90.0 cm | 3,000 to 5,000 BP",
      "Tarn | bo | 2 | 5.0 to 85.0 cm | 1,000 to 9,000 BP",
    ]
  })
}

test "anyone can read a core's markers and rates, but gets no buttons" with test_tabs {
  play(() => {
    tab = Group().cy.open_tab("/cores")
    tab.click("Lake")
    expect tab.texts(css(".stats dd")) == ["3", "10.0 to 310.0 cm", "1,000 to 9,000 BP"]
    expect rows(tab, "Markers in this core") == [
      "Top | 10.0 | 1,000 ± 10 | 20.0",
      "Middle | 110.0 | 3,000 ± 10 | 30.0",
      "Base | 310.0 | 9,000 ± 10 | —",
    ]

    expect tab.is_visible("ann's core") and tab.count(css("main > header :is(a, button)")) == 0
  })
}

test "the chart joins the markers, and its line stops at the outermost ones" with test_tabs {
  play(() => {
    group = Group()
    tab = group.bo.open_tab("/cores/{group.lake}")
    expect tab.texts(css(".age-tick")) == ["0", "2,000", "4,000", "6,000", "8,000", "10,000"]
    expect tab.texts(css(".depth-tick")) == ["0", "100", "200", "300", "400"]
    expect tab.texts(css(".labels text")) == ["Top", "Middle", "Base"]
    expect tab.attribute(css(".labels text", text: "Middle"), "y") == "27.50%"
    expect lines(tab, ".stretch") == ["10.00% 2.50% 30.00% 27.50%", "30.00% 27.50% 90.00% 77.50%"]
    expect lines(tab, ".uncertainty")[0] == "9.90% 2.50% 10.10% 2.50%"
    expect lines(tab, ".dated") == ["-14 2.50% -14 77.50%"]

    // The plot is 400 pixels tall, so a pixel is a centimeter.
    tab.point_at(css(".core-chart > svg"), 50.0, 210.0)
    expect tab.texts(css("figcaption")) == ["210.0 cm is about 6,000 BP."]
    tab.point_at(css(".core-chart > svg"), 50.0, 311.0)
    expect tab.texts(css("figcaption")) == ["No age is estimated at 311.0 cm."]
  })
}

fn cite(tab: BrowserTab, option: Str, depth: Str) {
  name = option.cut(',').0
  tab.type("Add a marker", name)
  tab.click(role(:option, option))
  expect tab.is_focused("Depth of {name}")
  tab.type("Depth of {name}", depth)
}

test "an owner adds, moves and removes markers in one save" with test_tabs {
  play(() => {
    group = Group()
    tab = group.ann.open_tab("/cores/{group.lake}")
    tab.click("Edit depths")
    cite(tab, "Lower, 5,000 BP", "150.5")
    expect tab.texts(css(".picks small"))
      == ["1,000 ± 10 BP", "3,000 ± 10 BP", "5,000 ± 10 BP", "9,000 ± 10 BP"]
    tab.click("Remove Top")
    tab.type("Depth of Base", "200")
    expect tab.texts(css(".labels text")) == ["Middle", "Lower", "Base"]
    tab.click("Save depths")
    expect tab.address() == "/cores/{group.lake}"
    expect picks_in(group.ann, group.lake)
      == [at(group.middle, 110), at(group.lower, 150.5), at(group.base, 200)]
  })
}

test "a marker that's removed while its depth is typed has to be taken out" with test_tabs {
  play(() => {
    Group { ann, cy, top, middle, base, lake, .. } = Group()
    spare = add_marker(ann, "Spare", 9_500)
    tab = ann.open_tab("/cores/{lake}/depths")
    cite(tab, "Spare, 9,500 BP", "400")
    tab.type("Depth of Base", "320")
    cy.send(Server.markers.remove(spare, Seen.of(cy.send(Server.markers.one(spare)).details)))
    expect becomes_true(1m, () => tab.is_visible("A removed marker"))

    tab.click("Save depths")
    expect tab.is_visible("One of those markers is no longer in the register.")
    expect picks_in(ann, lake) == [at(top, 10), at(middle, 110), at(base, 310)]
    tab.click("Remove A removed marker")
    tab.click("Save depths")
    expect picks_in(ann, lake) == [at(top, 10), at(middle, 110), at(base, 320)]
  })
}

type Detour = reload | link_and_back | closed_tab

test "depths that aren't saved yet are still there after a detour" with test_tabs {
  play(() => {
    Group { ann, middle, lower, base, lake, .. } = Group()
    var tab = ann.open_tab("/cores/{lake}/depths")
    cite(tab, "Lower, 5,000 BP", "150.5")
    tab.click("Remove Top")
    tab.type("Depth of Base", "200")
    match Detour.all[each(0..3)] {
      :reload => tab.reload()
      :link_and_back => {
        tab.click("Markers")
        tab.back()
      }
      :closed_tab => {
        tab.close()
        tab = ann.open_tab("/cores/{lake}/depths")
      }
    }

    expect tab.texts(css(".labels text")) == ["Middle", "Lower", "Base"]
    tab.click("Save depths")
    expect picks_in(ann, lake) == [at(middle, 110), at(lower, 150.5), at(base, 200)]
  })
}

test "depths that were canceled or saved don't come back" with test_tabs {
  play(() => {
    Group { ann, top, lake, .. } = Group()
    tab = ann.open_tab("/cores/{lake}/depths")
    cite(tab, "Lower, 5,000 BP", "150.5")
    tab.click(each("Cancel", "Save depths"))
    set_depths(ann, lake, [at(top, 12)])
    tab.visit("/cores/{lake}/depths")
    expect tab.texts(css(".labels text")) == ["Top"] and not tab.has_text(css("body"), "150.5")
  })
}

test "unsaved depths don't undo what has been saved elsewhere since" with test_tabs {
  play(() => {
    Group { ann, top, middle, lower, base, lake, .. } = Group()
    tab = ann.open_tab("/cores/{lake}/depths")
    cite(tab, "Lower, 5,000 BP", "150.5")
    tab.close()
    set_depths(ann, lake, [at(top, 12), at(middle, 110), at(base, 310)])

    later = ann.open_tab("/cores/{lake}/depths")
    later.click("Save depths")
    expect picks_in(ann, lake) == [at(top, 12), at(middle, 110), at(lower, 150.5), at(base, 310)]
  })
}

test "an unsaved marker that has been saved elsewhere since isn't drawn or saved twice"
    with test_tabs {
  play(() => {
    Group { ann, top, middle, lower, base, lake, .. } = Group()
    tab = ann.open_tab("/cores/{lake}/depths")
    cite(tab, "Lower, 5,000 BP", "150.5")
    tab.close()
    saved = [at(top, 10), at(middle, 110), at(lower, 200), at(base, 310)]
    set_depths(ann, lake, saved)

    later = ann.open_tab("/cores/{lake}/depths")
    expect later.texts(css(".labels text")) == ["Top", "Middle", "Lower", "Base"]
    later.click("Save depths")
    expect later.is_visible("Keep mine") and picks_in(ann, lake) == saved
  })
}

test "unsaved depths can still be read once their core has gone" with test_tabs {
  play(() => {
    Group { ann, lake, .. } = Group()
    tab = ann.open_tab("/cores/{lake}/depths")
    cite(tab, "Lower, 5,000 BP", "150.5")
    ann.send(Server.cores.delete(Seen.of(ann.send(Server.cores.to_edit(lake)))))
    tab.reload()
    expect tab.is_visible("Depth of Lower") and tab.is_visible("150.5")
  })
}

test "depths that run backward are flagged as they're typed, and can't be saved" with test_tabs {
  play(() => {
    group = Group()
    tab = group.ann.open_tab("/cores/{group.lake}/depths")
    cite(tab, "Lower, 5,000 BP", "100")
    problem = "Middle (3,000 BP, at 110.0 cm) would lie below Lower (5,000 BP, at 100.0 cm), but not be older."
    expect tab.texts(css(".alert")) == [problem] and tab.count(css(".stretch.backward")) == 1
    tab.click("Save depths")
    expect tab.texts(css(".form-error")) == [problem] and tab.value("Depth of Lower") == "100"

    tab.type("Depth of Lower", "-3")
    tab.click("Save depths")
    expect tab.is_visible("Enter a depth from 0 to 100,000 cm, to one decimal place.")
    expect picks_in(group.ann, group.lake).size == 3
  })
}

test "a depth may end in a spare zero, but not in a second decimal" with test_tabs {
  play(() => {
    Group { ann, base, lake, .. } = Group()
    tab = ann.open_tab("/cores/{lake}/depths")
    tab.type("Depth of Base", "310.55")
    tab.click("Save depths")
    expect tab.attribute("Depth of Base", "aria-invalid") == "true"
    expect picks_in(ann, lake)[2] == at(base, 310)

    tab.type("Depth of Base", "310.50")
    if each(false, true) { tab.reload() }
    expect tab.value("Depth of Base") == "310.50"
    tab.click("Save depths")
    expect picks_in(ann, lake)[2] == at(base, 310.5)
  })
}

test "in any language, spare zeros are read after a point, and never turn thousands into units"
    with test_tabs {
  play(() => {
    ann = joined("ann")
    ash = add_marker(ann, "Ash", 1_000)
    lake = add_core(ann, "Lake", [])
    typings = ["310.50", "310.500", "310,5", "1.500", "1,500"]

    // 7 is where it stays if it's refused.
    (language, saved) = each(
      ("en-US", ["310.5", "310.5", "7.0", "7.0", "1500.0"]),
      ("de", ["310.5", "310.5", "310.5", "7.0", "7.0"]),
    )

    tab = test_tabs.open_blank_tab()
    tab.set_language(language)
    tab.visit("/")
    sign_in_by_form(tab, "ann", "a-password")
    for i, typed in typings {
      set_depths(ann, lake, [at(ash, 7)])
      tab.visit("/cores/{lake}/depths")
      tab.type("Depth of Ash", typed)
      tab.click("Save depths")
      expect "{picks_in(ann, lake)[0].depth}" == saved[i]
      if saved[i] == "7.0" { tab.click("Cancel") }
    }
  })
}

type Millimeters = Int where 0 <= it <= 1_000_000
type SpareZeros = Int where 0 <= it <= 3

test "a depth is saved just if it's whole millimeters, and can't be taken for thousands" (
  millimeters: Millimeters,
  hundredth: Bool,
  zeros: SpareZeros,
) with test_tabs {
  typed =
    "{millimeters / 10}.{millimeters % 10}{if hundredth { "5" } else { "" }}{"0".repeat(zeros)}"
  is_refused = hundredth or (zeros == 2 and 10 <= millimeters <= 1_000)
  play(() => {
    ann = signed_in("admin")
    lake = add_core(ann, "Lake", [at(add_marker(ann, "Ash", 1_000), 7)])
    tab = ann.open_tab("/cores/{lake}/depths")
    tab.type("Depth of Ash", typed)
    tab.click("Save depths")
    expect picks_in(ann, lake)[0].depth.units == (if is_refused { 70 } else { Int(millimeters) })
    expect tab.count(css(".field-error")) == (if is_refused { 1 } else { 0 })
  })
}

test "someone else who opens the form for depths is told why they can't use it" with test_tabs {
  play(() => {
    group = Group()
    tab = group.cy.open_tab("/cores/{group.lake}/depths")
    expect tab.texts(css("h1")) == ["Only a core's owner can change it."]
  })
}

test "samples are dated between the markers and nowhere else, and follow a revision"
    with test_tabs {
  play(() => {
    Group { bo, cy, middle, lake, .. } = Group()
    tab = bo.open_tab("/cores/{lake}")
    tab.type("Depths in cm, one to a line", "9.9\n60\n110\n260\n310.1\nabc")
    expect rows(tab, "Sample ages") == [
      "9.9 | No age | Above the top marker",
      "60.0 | 2,000 | Top to Middle",
      "110.0 | 3,000 | Middle",
      "260.0 | 7,500 | Middle to Base",
      "310.1 | No age | Below the bottom marker",
      "abc | No age | Not a depth such as 12.5 or 60-61",
    ]

    cy.send(accepting(cy, propose(bo, middle, 3_400)))
    expect becomes_true(15s, () => rows(tab, "Sample ages")[1] == "60.0 | 2,200 | Top to Middle")
    expect rows(tab, "Sample ages")[3] == "260.0 | 7,600 | Middle to Base"

    tab.click("Download these")
    tab.click("Download every centimeter")
    [few, all] = tab.downloads() else panic("two files were downloaded")
    expect few.name == "Lake samples.csv" and all.name == "Lake age model.csv"
    expect few.text().lines()[1..3] == ["9.9,,Above the top marker", "60.0,2200,Top to Middle"]
    expect all.text().lines().size == 302 and all.text().lines()[301] == "310.0,9000,Base"
  })
}
