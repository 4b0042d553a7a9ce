import test_tabs { BrowserTab, css }
import server/scenarios { anonymous }
import ./account { joined }
import ./group { add_marker, dated, rows }
import ./main { play }

with scenarios

fn register(tab: BrowserTab, name: Str, age: Str) {
  tab.type("Name", name)
  tab.type("Age", age)
  tab.type("Uncertainty", "114")
  tab.type("Source", "Rasmussen et al. 2006")
  tab.click("Register")
}

test "a researcher registers a marker, and the youngest is listed first" with test_tabs {
  play(() => {
    ann = joined("ann")
    tab = ann.open_tab("/markers")
    expect tab.is_visible("The register is empty")
    tab.click("Register a marker")
    tab.type("Volcano", "Katla")
    register(tab, "Vedde Ash", "12121")

    _ = add_marker(ann, "Hekla 4", 4_260)
    tab.visit("/markers")
    expect rows(tab, "Markers") == [
      "Hekla 4 | 4,260 | 10 | A paper",
      "Vedde Ash Katla | 12,121 | 114 | Rasmussen et al. 2006",
    ]
  })
}

test "a name that's taken, or an age that's impossible, is explained" with test_tabs {
  play(() => {
    ann = joined("ann")
    _ = add_marker(ann, "Vedde Ash", 12_121)
    tab = ann.open_tab("/markers")
    tab.click("Register a marker")
    register(tab, " vedde ash", "12000")
    expect tab.texts(css(".field-error")) == ["Vedde Ash is already in the register."]
    register(tab, "Next year's", "-78")
    expect tab.texts(css(".field-error")) == ["That's in the future. Ages count back from 1950."]
    register(tab, "Too old", "5000001")
    expect tab.texts(css(".field-error")) == ["Enter whole years BP, up to 5,000,000."]
    expect ann.send(Server.markers.list()).size == 1
  })
}

test "a visitor can't read or add to the register" {
  play(() => {
    adding = Server.markers.add(MarkerDetails { name: "Fake" }, dated(100))
    expect anonymous().send(adding) fails e and e.kind is :signed_out
    expect anonymous().send(Server.markers.list()) fails e and e.kind is :signed_out
  })
}
