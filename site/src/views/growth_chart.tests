import test_tabs { BrowserTab, css }
import ../rules/event { Event }
import ../rules/helpers { finish, weigh }
import ./pupil { add, after_usual_mix, started }

with test_tabs

test "the chart plots each weighing on its day, and marks one that's off the scale" {
  set_time_limit(2m)
  tab = started()
  add(tab, "Weigh a crystal", 2, [("Weight", "7")])
  add(tab, "Weigh a crystal", 3, [("Crystal", "Crystal 2 (new)"), ("Weight", "3.5")])
  add(tab, "Redissolve", 4, [])
  add(tab, "Weigh a crystal", 5, [("Weight", "140")])
  add(tab, "Weigh a crystal", 10, [("Weight", "21000"), ("Unit for Weight", "mg")])
  tab.click("My entry")
  expect tab.texts(css(".x-tick")) == ["0", "2", "4", "6", "8", "10"]
  expect tab.texts(css(".y-tick")).join(", ") == "0 g, 5 g, 10 g, 15 g, 20 g, 25 g, 30 g, 35 g"
  expect tab.attribute(css(".main polyline"), "points") == "20.0,80.0 100.0,40.0"
  expect tab.attribute(css(".other polyline"), "points") == "30.0,90.0 40.0,100.0"

  // The limits are 27.1 g, 28.9 g and 31.9 g.
  expect tab.attribute(css("polyline.limit"), "points") == "20.0,22.6 50.0,17.4 100.0,8.9"
  expect tab.texts(css(".dot-label")) == ["↑ 140 g", "21000 mg"]
  expect tab.attribute(css(".questioned circle"), "cx") == "50%"
  expect tab.attribute(css(".questioned circle"), "cy") == "0%"
  expect tab.attribute(css(".other circle"), "cy") == "90%"
}

test "with no weighings, the chart says what it needs" {
  tab = started()
  tab.click("My entry")
  expect tab.is_visible("Weigh a crystal, and its growth will be charted here.")
}

test "the line that stands out is the entered crystal's, since it was last redissolved" {
  set_time_limit(2m)
  tab = started()
  add(tab, "Weigh a crystal", 2, [("Weight", "7")])
  add(tab, "Weigh a crystal", 3, [("Weight", "12")])
  add(tab, "Redissolve", 4, [("Note", "It cracked.")])
  expect tab.texts(css(".entry .jotting")) == ["It cracked."]
  add(tab, "Final crystal", 10, [
    ("Weight", "21"), ("Length", "30"), ("Width", "30"), ("Height", "30"),
  ])
  tab.click("My entry")
  expect tab.texts(css(".dot-label")) == ["21 g"]
  expect tab.texts(css(".legend li")) == ["Crystal 1", "Other crystals"]
}

const limit_name = "The most that the table allows"

// After the usual mix, the limit is 13.1 g on day 2 and 23.9 g on day 20.
fn charted(weighings: [(Int, Event)]) -> BrowserTab {
  tab = after_usual_mix(weighings)
  tab.click("My entry")
  tab
}

fn seed() -> (Int, Event) { (2, weigh(1, 1, "0.2 g")) }
fn final(weight: Str) -> (Int, Event) { (20, finish(1, 1, weight, "30 mm")) }

test "a crystal that's just over its limit is charted, though only its seed is within it" {
  set_time_limit(2m)
  tab = charted([seed(), final("24 g")])
  expect tab.texts(css(".y-tick")).last() == "25 g"
  expect tab.attribute(css(".main polyline"), "points") == "10.0,99.2 100.0,4.0"
  expect tab.attribute(css("polyline.limit"), "points") == "10.0,47.6 100.0,4.4"
  expect tab.texts(css(".legend li")).has(limit_name)
}

test "a wild slip between two weighings gets an arrow, and doesn't flatten the chart" {
  set_time_limit(2m)
  tab = charted([seed(), (10, weigh(1, 1, "2400 g")), final("24 g")])
  expect tab.texts(css(".y-tick")).last() == "25 g"
  expect tab.attribute(css(".main polyline"), "points") == "10.0,99.2 100.0,4.0"
  expect tab.texts(css(".dot-label")) == ["↑ 2400 g", "24 g"]
}

test "several weighings that are a little over are all on the line" {
  set_time_limit(2m)
  tab = charted([seed(), (10, weigh(1, 1, "19 g")), (15, weigh(1, 1, "22 g")), final("25 g")])
  expect tab.attribute(css(".main polyline"), "points") == "10.0,99.2 50.0,24.0 75.0,12.0 100.0,0.0"
}

test "the legend names no limit if there's one day's weighing, or the limit is above the chart" {
  set_time_limit(2m)
  weighings: List<(Int, Event)> =
    each([final("20 g")], [final("20 g"), final("20 g")], [seed(), (20, weigh(1, 1, "2 g"))])
  tab = charted(weighings)
  expect tab.texts(css(".legend li")) == ["Crystal 1"] and tab.count(css("polyline.limit")) == 0
}
