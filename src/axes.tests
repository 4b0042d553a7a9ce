// Scenes of the ages along each chart's axis, as a browser lays them out.
import test_tabs { BrowserTab, css }
import server/scenarios
import ./account { signed_in }
import ./group { add_core, add_marker, at, set_year }
import ./main { play }

with scenarios, test_tabs

// There are at least two, each is clear of the next, and none is outside the chart's card.
fn has_clear_ages(tab: BrowserTab) -> Bool {
  card = tab.bounding_box(css(".card:has(> .plot)"))
  ages = tab.bounding_boxes(css(".age-tick"))
  ages.size >= 2
    and ages.all(age => card.x <= age.x and age.x + age.width <= card.x + card.width)
    and (every i in 1..ages.size { ages[i - 1].x + ages[i - 1].width + 4.0 <= ages[i].x })
}

test "on a phone, a core's ages stand apart" {
  set_time_limit(2m)
  play(() => {
    ann = signed_in("admin")
    (upper, lower) = (add_marker(ann, "Upper", 10_900), add_marker(ann, "Lower", 15_100))
    lake = add_core(ann, "Lake", [at(upper, 10), at(lower, 110)])
    deep = add_core(ann, "Deep", [at(add_marker(ann, "Huckleberry Ridge", 2_080_000), 900)])
    set_year(ann, deep, 2024)
    tab = ann.open_tab("/")
    for core in [lake, deep] {
      tab.visit("/cores/{core}")
      expect [320, 360, 390].filter(width => {
        tab.resize(width, 740)
        not has_clear_ages(tab)
      }) == []
    }
  })
}
