// Scenes of setting the year in which a core was cored. A scene starts in 2027.
import test_tabs { BrowserTab, css }
import server/scenarios { kill, start, wait }
import ./account { signed_in }
import ./group { Group, details_of, set_year, setting_year }
import ./handover
import ./main { play }

with scenarios, test_tabs

fn save_detail(tab: BrowserTab, label: Str, typed: Str) {
  tab.click("Edit details")
  tab.type(label, typed)
  tab.click("Save")
}

test "an owner sets, changes and clears the year, and each change is one entry in the history" {
  play(() => {
    Group { ann, lake, .. } = Group()
    tab = ann.open_tab("/cores/{lake}")
    save_detail(tab, "Year cored", "2024")
    save_detail(tab, "Year cored", "2000")
    save_detail(tab, "Lake", "Kråkenes")
    kill()
    start([])
    tab.reload()
    expect tab.texts(css("hgroup p")) == ["Kråkenes · Cored in 2000 · Your core"]

    save_detail(tab, "Year cored", "")
    expect tab.texts(css("hgroup p")) == ["Kråkenes · Your core"]
    expect tab.texts(css(".history p")) == [
      "ann cleared the year cored, which was 2000.",
      "ann changed the year cored from 2024 to 2000.",
      "ann set the year cored to 2024.",
      "ann changed its depths.",
      "ann added this core.",
    ]
  })
}

test "a core can be added with its year, which is then in its history" {
  play(() => {
    tab = Group().ann.open_tab("/cores")
    tab.click("Add a core")
    expect tab.has_text(css("dialog"), "Leave it empty if the core's top was lost.")
    tab.type("Name", "Mire")
    tab.type("Year cored", "2028")
    tab.click("Add core")
    expect tab.texts(css("label + .field-error")) == ["That year is in the future."]
    tab.type("Year cored", "2027")
    tab.click("Add core")
    expect tab.texts(css(".history p"))
      == ["ann set the year cored to 2027.", "ann added this core."]
  })
}

test "anything but a whole year from 1900 to the present one is refused at its field" {
  play(() => {
    Group { ann, lake, .. } = Group()
    saved = details_of(ann, lake)
    tab = ann.open_tab("/cores/{lake}")
    tab.click("Edit details")
    tab.type("Lake", "Kråkenes")
    range = "Enter a whole year, from 1900 to the present one."
    mistakes = [
      ("1899", range),
      ("2028", "That year is in the future."),
      ("2024.5", "Enter a whole number."),
      ("abc", "Enter a whole number."),
    ]

    for (typed, message) in mistakes {
      tab.type("Year cored", typed)
      tab.click("Save")
      expect tab.texts(css(".field-error")) == [message]
      expect tab.attribute("Year cored", "aria-invalid") == "true"
    }

    expect details_of(ann, lake) == saved and tab.count(css(".history li")) == 2
  })
}

test "a year can be given from its first day" {
  play(() => {
    Group { lake, .. } = Group()
    wait(306 * 24h - 10h)  // It's now just after 23:00 UTC on 31 December.
    ann = signed_in("ann")
    expect set_year(ann, lake, 2028) fails e and e.field == "year"
    wait(1h)
    set_year(ann, lake, 2028)
  })
}

test "only a core's owner changes its year, which goes with the core to a new one" {
  play(() => {
    Group { ann, bo, cy, lake, .. } = Group()
    for other in [copy bo, copy cy] {
      expect set_year(other, lake, 2024) fails e and e.kind is :forbidden
    }

    set_year(ann, lake, 2024)
    bo_id = ann.send(Server.handover.candidates(lake)).first_where(it => it.name == "bo")?.id
    ann.send(Server.handover.hand_over(lake, bo_id else panic("bo is in the group")))
    for other in [copy ann, copy cy] {
      expect set_year(other, lake, none) fails e and e.kind is :forbidden
    }

    expect details_of(bo, lake).year == 2024
    set_year(bo, lake, 2000)
    expect details_of(ann, lake).year == 2000
  })
}

test "a form that's out of date can't undo a new year" {
  play(() => {
    Group { ann, lake, .. } = Group()
    late_save = setting_year(ann, lake, none)
    set_year(ann, lake, 2024)
    expect ann.send(late_save) fails e and e.code == "changed_elsewhere"
    expect details_of(ann, lake).year == 2024
  })
}
