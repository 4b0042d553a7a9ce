// A scene on data that was saved before cores had samples. It has the group of group.tests, without
// Tarn. Cy has accepted 9,000 BP for Base, and 3,200 for Middle is waiting.
import test_tabs { css }
import server/scenarios
import ./account { signed_in }
import ./group { rows }
import ./main

with scenarios, test_tabs

const state_0: [u8] = embed "../test/saved/before_samples/state.0"
const state_1: [u8] = embed "../test/saved/before_samples/state.1"
const state_end: [u8] = embed "../test/saved/before_samples/state.end"
const state_repeats: [u8] = embed "../test/saved/before_samples/state.repeats"

// A scene can't check a real password's hash, so it adds an admin of its own.
const settings: [Str] = ["ADMIN_EMAIL=second@example.com", "ADMIN_PASSWORD=a-password"]

test "older cores have no samples, and a revision that was settled says that none were recorded" {
  files: [(Str, [u8])] = [
    ("data/state.0", state_0),
    ("data/state.1", state_1),
    ("data/state.end", state_end),
    ("data/state.repeats", state_repeats),
  ]

  scenarios.run(main.main, settings: settings, files: files, () => {
    tab = signed_in("second").open_tab("/cores")
    tab.click("Lake")
    expect tab.is_visible("No samples are saved in this core.")
    expect rows(tab, "Markers in this core") == [
      "Top | 10.0 | 1,000 ± 10 | 20.0",
      "Middle | 110.0 | 3,000 ± 10 | 30.0",
      "Base | 310.0 | 9,000 ± 10 | —",
    ]

    expect tab.texts(css(".history p")) == [
      "Cy accepted a revision of Base, which made its ages up to 100 years older.",
      "Ann changed its depths.",
      "Ann added this core.",
    ]

    tab.click("revision of Base")
    expect tab.texts(css(".sample-total")) == ["No samples were recorded for this revision."]
    expect tab.count(css("table")) == 0 and tab.texts(css(".effects .titled")) == ["Lake Ann"]

    tab.visit("/revisions")
    tab.click("Middle to 3,200 ± 10 BP")
    tab.click("Accept")
    expect tab.texts(css(".sample-total")) == ["No sample shifted."]
  })
}
