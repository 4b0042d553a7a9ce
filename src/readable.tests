// Scenes of sources, names and labels that show nothing.
import test_tabs { BrowserTab, css }
import server/scenarios
import ./group { Group, samples_in }
import ./main { play }
import ./account

with scenarios, test_tabs

fn expect_refusal_at(tab: BrowserTab, field: Str, button: Str) {
  tab.click(button)
  expect tab.count(css(".field-error"), showing: "can be read") == 1
  expect tab.attribute(field, "aria-invalid") == "true"
}

test "a source that shows nothing is refused at its field" {
  play(() => {
    Group { bo, top, .. } = Group()
    source = each("\u{200e}", "\u{1}")
    tab = bo.open_tab("/markers/{top}/revise")
    for (field, text) in [("New age", "1100"), ("Uncertainty", "5"), ("Source", source)] {
      tab.type(field, text)
    }

    expect_refusal_at(tab, "Source", "Propose")
    tab.type("Source", "Olsen 2026\u{200e}")
    tab.click("Propose")
    expect tab.is_visible("100 years older")

    tab.visit("/markers")
    tab.click("Register a marker")
    for (field, text) in [
      ("Name", "Ash"),
      ("Age", "70"),
      ("Uncertainty", "5"),
      ("Source", source),
    ] {
      tab.type(field, text)
    }

    expect_refusal_at(tab, "Source", "Register")
    tab.type("Source", "Olsen 2026\u{200e}")
    tab.type("Name", "\u{ad}")
    expect_refusal_at(tab, "Name", "Register")
    tab.type("Name", "Ash")
    tab.click("Register")
    expect tab.is_visible("Ash")
  })
}

test "so is a person's name, in a rename and in an invitation" {
  play(() => {
    cy = Group().cy
    tab = cy.open_tab("/account")
    tab.type("Your name", "\u{3164}")
    expect_refusal_at(tab, css("fieldset[name=name]"), "Change name")
    tab.type("Your name", "李")
    tab.click("Change name")
    expect cy.send(Server.account.my_name()) == "李"

    tab.visit("/people")
    tab.type("Their name", "\u{3164}")
    tab.type("Their email", "di@example.com")
    expect_refusal_at(tab, "Their name", "Invite")
  })
}

test "so is a core's name, and a sample's label" {
  play(() => {
    Group { ann, lake, .. } = Group()
    tab = ann.open_tab("/cores")
    tab.click("Add a core")
    tab.type("Name", "\u{ad}")
    expect_refusal_at(tab, "Name", "Add core")

    tab.visit("/cores/{lake}/samples")
    tab.type("Samples, one to a line", "\u{1}; 20")
    tab.click("Save samples")
    expect tab.texts(css(".field-error")) == ["Line 1: Give a label of 1 to 40 characters."]
    expect samples_in(ann, lake) == ""
  })
}
