// Scenes of the ages along each chart's axis, as a browser lays them out.
import random
import test_tabs { BrowserTab, css }
import server/scenarios
import ../share/dating { Age, Dating, Uncertainty }
import ./account { signed_in }
import ./group { add_core, add_marker, at, dated, propose, set_year }
import ./main { play }
import ./markers
import ./state { MarkerDetails }

with scenarios, test_tabs

// There are at least two, each is clear of the next, and none is outside the chart's card.
fn has_clear_ages(tab: BrowserTab) -> Bool {
  card = tab.bounding_box(css(".card:has(> .plot)"))
  ages = tab.bounding_boxes(css(".age-tick"))
  ages.size >= 2
    and ages.all(age => card.x <= age.x and age.x + age.width <= card.x + card.width)
    and (every i in 1..ages.size { ages[i - 1].x + ages[i - 1].width + 4.0 <= ages[i].x })
}

test "on a phone, a core's ages stand apart" {
  set_time_limit(2m)
  play(() => {
    ann = signed_in("admin")
    (upper, lower) = (add_marker(ann, "Upper", 10_900), add_marker(ann, "Lower", 15_100))
    lake = add_core(ann, "Lake", [at(upper, 10), at(lower, 110)])
    deep = add_core(ann, "Deep", [at(add_marker(ann, "Huckleberry Ridge", 2_080_000), 900)])
    set_year(ann, deep, 2024)
    tab = ann.open_tab("/")
    for core in [lake, deep] {
      tab.visit("/cores/{core}")
      expect [320, 360, 390].filter(width => {
        tab.resize(width, 740)
        not has_clear_ages(tab)
      }) == []
    }
  })
}

// The overview's ages run down its side, between its title and the drawing.
fn has_clear_ages_down(tab: BrowserTab) -> Bool {
  title = tab.bounding_box(css(".axis-title"))
  ages = tab.bounding_boxes(css(".depth-tick"))
  ages.size >= 2
    and ages.all(age => title.x + title.width <= age.x)
    and (every i in 1..ages.size { ages[i - 1].y + ages[i - 1].height + 4.0 <= ages[i].y })
}

// A chart is narrowest on a phone, and just where its labels or a form first fit beside it.
const widths = [320, 360, 390, 480, 640, 960, 1_100, 1_280]

test "every chart's ages stand apart at every width, whatever their size" {
  set_time_limit(2m)
  oldest = each(60, 700, 8_000, 90_000, 900_000, 5_000_000)
  var draws = random.new(oldest)
  (upper_age, uncertainty) = each(
    (Age(draws.below(oldest - 1)), Uncertainty(0)),
    (Age(oldest - 11), Uncertainty(0)),
    (Age(-70), Uncertainty(oldest)),
  )

  play(() => {
    ann = signed_in("admin")
    upper = add_marker(ann, "Upper", upper_age)
    dating = Dating { ..dated(Age(oldest)), uncertainty }
    lower = ann.send(Server.markers.add(MarkerDetails { name: "Lower" }, dating))
    lake = add_core(ann, "Lake", [at(upper, 10), at(lower, 110)])
    addresses: List<Text> = [
      "/cores/{lake}",
      "/cores/{lake}/depths",
      "/revisions/{propose(ann, lower, Age(oldest - 1))}",
      "/markers/{lower}/revise",
      "/",
    ]

    tab = ann.open_tab("/")
    for address in addresses {
      tab.visit(address)
      if address.ends_with("/revise") { tab.type("New age", "{oldest - 1}") }
      if address == "/" { tab.click("By age") }
      crowded = widths.filter(width => {
        tab.resize(width, 800)
        not (if address == "/" { has_clear_ages_down(tab) } else { has_clear_ages(tab) })
      })

      expect (address, crowded) == (address, [])
    }
  })
}
