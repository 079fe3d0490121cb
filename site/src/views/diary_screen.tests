import test_tabs { BrowserTab, css, open_tab }
import ./pupil { add, balance, started }

with test_tabs

fn busy_bench() -> BrowserTab {
  tab = started()
  add(tab, "Spill liquid", 1, [("How much", "10")])
  add(tab, "Pour between jars", 2, [("How much", "50")])
  add(tab, "Take out crust", 2, [("From", "Jar A"), ("Weight", "7")])
  add(tab, "Weigh a crystal", 3, [("Weight", "12.5")])
  tab
}

test "at first, all the alum is in the bag" {
  tab = open_tab("/")
  expect balance(tab) == "100 g, 0 g, 0 g, 0 g, 0 g, 100 g"
  expect tab.texts(css(".shelf p")) == ["Bag 100 g"]
}

test "the bench shows where each gram has gone" {
  tab = busy_bench()
  expect balance(tab) == "50 g, 25.5 g, 12.5 g, 7 g, 5 g, 100 g"
  expect tab.attribute(css(".balance-bar [data-part=jars]"), "style") == "width: 25.5%;"

  // Half of 180 ml took 10.8 g with it, which adds 6 ml to the liquid.
  expect tab.texts(css(".shelf p")) == [
    "Bag 50 g",
    "Jar A 14.7 g 96 ml · 20 °C",
    "Jar B 10.8 g 96 ml · 20 °C",
    "Leftovers 7 g",
    "Lost 5 g",
  ]
  expect tab.attribute(css(".powder"), "height") == "31"
  expect tab.attribute(css(".shelf li:nth-child(2) .gem"), "transform")
    == "translate(50 88) scale(0.4)"
  expect tab.attribute(css(".shelf li:nth-child(3) .liquid"), "height")?.starts_with("34.6") == true
}

test "a redissolved crystal goes back into a jar, and the bag stays as it was" {
  tab = busy_bench()
  add(tab, "Redissolve", 4, [("Into", "Jar B")])
  add(tab, "Redissolve", 4, [("Into", "Jar B")])
  expect balance(tab) == "50 g, 38 g, 0 g, 7 g, 5 g, 100 g"
  expect tab.count(css(".shelf .gem")) == 0
}

test "the bench can be rewound, and comes back when the diary changes" {
  tab = busy_bench()
  tab.type("Replay the diary", "2")
  expect balance(tab) == "50 g, 45 g, 0 g, 0 g, 5 g, 100 g"
  expect tab.texts(css(".moment")) == ["Day 1. Lost 10% of jar A."]
  add(tab, "Lose powder", 4, [("Powder", "1")])
  expect balance(tab) == "49 g, 25.5 g, 12.5 g, 7 g, 6 g, 100 g"
}

fn add_ticked(tab: BrowserTab, kind: Str, field: Str, number: Str, box: Str) {
  tab.click(kind)
  tab.type(field, number)
  tab.click(box)
  tab.click("Add to diary")
}

test "the boxes for solid bits and for heating are followed" {
  tab = started()
  add(tab, "Take a temperature", 2, [("Temperature", "20")])
  add_ticked(tab, "Spill liquid", "How much", "20", "Any solid bits went too")
  add_ticked(tab, "Pour between jars", "How much", "25", "Any solid bits went too")
  add_ticked(tab, "Take a temperature", "Temperature", "70", "I heated the jar")
  expect tab.texts(css(".shelf p"))
    == ["Bag 50 g", "Jar A 30 g 128 ml · 20 °C", "Jar B 10 g 46 ml · 70 °C", "Lost 10 g"]
  expect pupil.told(tab) == [
    "Jar A was at 20 °C.",
    "Lost 20% of jar A, solid bits and all.",
    "Poured 25% of jar A into jar B, solid bits and all.",
    "Heated jar B to 70 °C.",
  ]
}

test "the final crystal leaves its jar for the shelf" {
  tab = busy_bench()
  add(tab, "Final crystal", 4, [
    ("Weight", "13"), ("Length", "30"), ("Width", "30"), ("Height", "20"),
  ])
  expect tab.texts(css(".shelf p"))[3] == "Crystal 1 13 g"
  expect tab.count(css(".shelf .gem")) == 1 and tab.count(css(".thread")) == 0
}
