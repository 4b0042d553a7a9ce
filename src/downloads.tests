// A scene of what all the downloads have in common.
import test_tabs { css }
import server/scenarios
import ./group { Group, downloaded, propose, save_samples }
import ./main { play }

with scenarios, test_tabs

test "each download is named for what it has, and begins with one byte order mark" {
  play(() => {
    Group { ann, bo, top, lake, .. } = Group()
    save_samples(ann, lake, "007; 60")
    tab = bo.open_tab("/cores/{lake}")
    tab.click("Download samples")
    expect downloaded(tab)[1].starts_with("'007 | 60.0 | 60.0 | 2000 | Top to Middle")
    tab.click("Download every centimeter")
    tab.type("Depths in cm, one to a line", "60")
    tab.click("Download these")
    expect downloaded(tab) == ["depth_cm | age_years_bp | basis", "60.0 | 2000 | Top to Middle"]

    tab.visit("/revisions/{propose(bo, top, 1_100)}")
    tab.click("Download shifting samples")
    expect downloaded(tab)[1..] == ["Lake | '007 | 60.0 | 60.0 | 2000 | 2050 | 50"]

    expect tab.downloads().map(file => file.name) == [
      "Lake saved samples.csv",
      "Lake age model.csv",
      "Lake samples.csv",
      "Top shifting samples.csv",
    ]

    for file in tab.downloads() {
      expect file.body.starts_with("\u{feff}") and not file.body[3..].contains("\u{feff}")
    }
  })
}
