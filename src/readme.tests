// The example in README.md, step by step. If this has to change, so does that.
import test_tabs { BrowserTab, css, open_tab, role }
import server/scenarios
import ./account { sign_in_by_form }
import ./group { rows }
import ./main { play }

with scenarios, test_tabs

fn register(tab: BrowserTab, name: Str, age: Str) {
  tab.click("Register a marker")
  tab.type("Name", name)
  tab.type("Age", age)
  tab.type("Uncertainty", "10")
  tab.type("Source", "A paper")
  tab.click("Register")
}

fn cite(tab: BrowserTab, name: Str, depth: Str) {
  tab.type("Add a marker", name)
  tab.click(role(:option))
  tab.type("Depth of {name}", depth)
}

test "the README's example gives the figures that it says" {
  play(() => {
    tab = open_tab("/")
    sign_in_by_form(tab, "admin", "a-password")
    tab.click(role(:link, "Markers"))
    register(tab, "Top", "1000")
    register(tab, "Base", "3000")

    tab.click(role(:link, "Cores"))
    tab.click("Add a core")
    tab.type("Name", "Lake")
    tab.click("Add core")
    tab.click("Record depths")
    cite(tab, "Top", "10")
    cite(tab, "Base", "110")
    tab.click("Save depths")
    expect tab.texts(css(".stats dd")) == ["2", "10.0 to 110.0 cm", "1,000 to 3,000 BP"]

    tab.type("Depths in cm, one to a line", "60\n200")
    expect rows(tab, "Sample ages")
      == ["60.0 | 2,000 | Top to Base", "200.0 | No age | Below the bottom marker"]

    tab.click("Add samples")
    tab.type("Samples, one to a line", "S1; 60")
    tab.click("Save samples")
    expect rows(tab, "Saved samples") == ["S1 | 60.0 | 2,000 | Top to Base"]

    tab.click(role(:link, "Markers"))
    tab.click("Base")
    tab.click("Propose a revision")
    tab.type("New age", "900")
    expect tab.has_text(css(".summary"), "Lake would run backward.")
    tab.type("New age", "3200")
    tab.type("Uncertainty", "10")
    tab.type("Source", "A newer paper")
    tab.click("Propose")

    expect tab.is_visible("1 core would shift, and none would run backward.")
    expect tab.is_visible("1 sample would shift.") and tab.is_visible("Up to 200 years older")
    expect rows(tab, "Samples that shift in each core")
      == ["Lake | Admin | 1 sample | 100 years older"]

    tab.click("Accept")
    tab.click("Lake")
    expect rows(tab, "Saved samples") == ["S1 | 60.0 | 2,100 | Top to Base"]
    expect tab.texts(css(".history p"))[0]
      == "Admin accepted a revision of Base, which made its ages up to 200 years older."
  })
}
