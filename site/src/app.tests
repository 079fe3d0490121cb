import json
import test_tabs { css, open_tab }
import ./rules/helpers { diary_of, mix, spill, weigh }
import ./rules/notebook { Notebook }
import ./views/pupil { add, balance }

with test_tabs

test "README.md's first diary goes from a mix to the sheet as it says" {
  set_time_limit(2m)
  tab = open_tab("/")
  add(tab, "Mix in alum", 1, [("Powder", "60"), ("Water", "400"), ("Temperature", "60")])
  add(tab, "Weigh a crystal", 2, [("Weight", "0.2")])
  add(tab, "Final crystal", 20, [
    ("Weight", "200"),
    ("Length", "30"),
    ("Width", "30"),
    ("Height", "30"),
  ])
  expect tab.texts(css(".open strong"))
    == ["That's a big crystal! Could you check the weight and the jar?"]
  expect tab.texts(css(".open .finding"))
    == ["Even with all the alum in jar A, it would weigh only 60 g."]

  tab.click("I meant 20 g")
  tab.click("My entry")
  expect tab.texts(css(".verdict")) == ["This weight is possible"]
  expect tab.texts(css(".results dd"))
    == ["20 g", "30 × 30 × 30 mm", "20%", "of the 100 g issued", "Day 20", "3 diary entries"]
  expect balance(tab) == "40 g, 40 g, 20 g, 0 g, 0 g, 100 g"
  expect tab.texts(css(".summary")) == [
    "The diary takes 60 g from the 100 g of alum that was issued. "
      + "All 20 g of the crystal can be traced to that powder, and is 33.3% of it.",
  ]
  expect tab.is_visible("Print my entry")
}

test "the example is told as it was written, and outlasts a reload" {
  tab = open_tab("/")
  tab.click("Explore an example")
  tab.reload()
  expect tab.texts(css(".told")) == [
    "Mixed 60 g from the bag into jar A with 400 ml of water at 55 °C.",
    "Poured 100% of jar A into jar B.",
    "Crystal 1 from jar A weighed 0.4 g.",
    "Took 9.5 g of crust out of jar A, and put it in the leftovers.",
    "Crystal 1 from jar B weighed 2.1 g.",
    "Jar B was at 64 °C.",
    "Crystal 1 from jar B weighed 3.9 g.",
    "Crystal 2 from jar B weighed 1.2 g.",
    "Lost 30 ml from jar B.",
    "Mixed 25 g from the bag into jar A with 120 ml of water at 50 °C.",
    "Redissolved crystal 2 in jar A.",
    "Poured 80% of jar A into jar B.",
    "Crystal 1 from jar B weighed 148 g.",
    "Added 1 tbsp of water to jar B.",
    "Crystal 1 from jar B weighed 19.6 g.",
    "Jar B had 355 ml of liquid in it.",
    "Entered crystal 1 from jar B: 25.3 g, 38 × 36 × 27 mm.",
  ]
}

test "every screen fits a phone" {
  set_time_limit(2m)
  tab = open_tab("/")
  tab.resize(360, 740)
  tab.click("Explore an example")
  for screen in Screen.all {
    tab.click(screen.label)
    expect not tab.overflows_horizontally(css("html"))
  }
}

test "no column of the sheet's table is cut off" {
  set_time_limit(2m)
  tab = open_tab("/")
  tab.resize(1280, 800)
  tab.click("Explore an example")
  tab.click("My entry")
  expect not tab.overflows_horizontally(css(".ledger"))
}

test "clicking and typing at random breaks nothing" {
  set_time_limit(3m)
  tab = open_tab("/")
  tab.click("Explore an example")
  tab.run_random_steps(150)
}

test "a long diary that's full of slips still works" {
  set_time_limit(2m)
  days = List.filled_by(150, i => i + 2)
  daily = days.flat_map(day => [(day, spill(1, "1 ml")), (day, weigh(1, 1, "{day}00 g"))])
  diary = diary_of([(1, mix(1, "100 g", "400 ml"))] + daily)
  tab = open_tab("/")
  tab.store(:unsent, "crystal-notebook", json.encode(Notebook { diary }))
  tab.reload()
  expect tab.is_visible("150 questions for you")
  tab.click("I meant 200 mg")
  expect tab.is_visible("149 questions for you")
}

// This is how the first version of the page saved a diary. Its one answer was given when the level
// seemed too high.
const first_version = `{"contest":{"issued":100000,"solubility":[`
  + `{"temperature":20000,"dissolves":12000},{"temperature":60000,"dissolves":58000}],`
  + `"room_temperature":20000,"daily_evaporation":5000},"diary":{"entries":[`
  + `{"id":1,"writing":{"date":"2027-03-01","event":{"mix":{"jar":1,"source":"bag",`
  + `"powder":{"written":"50","unit":"g"},"water":{"written":"400","unit":"ml"}}},"note":""},`
  + `"answers":[]},{"id":2,"writing":{"date":"2027-03-02","event":{"level":{"jar":1,`
  + `"liquid":{"written":"90","unit":"ml"}}},"note":""},`
  + `"answers":[{"topic":"liquid","reason":"It rained."}]}],"next_id":3},`
  + `"cover":{"pupil":"","class_name":"","crystal_name":"","note":""},"is_example":false}`

test "an old diary opens, and its low level needs an answer of its own" {
  tab = open_tab("/")
  tab.store(:unsent, "crystal-notebook", first_version)
  tab.reload()
  expect tab.is_visible("1 question for you")
  tab.click("It's right as it is")
  tab.click("Keep it")
  tab.reload()
  expect tab.is_visible("Kept as you wrote it.") and not tab.is_visible("1 question for you")
  expect tab.texts(css(".told")) == [
    "Mixed 50 g from the bag into jar A with 400 ml of water.",
    "Jar A had 90 ml of liquid in it.",
  ]
}

test "an old diary's contest gets the usual fastest growth" {
  expect json.try_decode<Notebook>(first_version)?.contest.fastest_growth == 5000
}

test "an old diary's answer stands, until its question comes to read differently" {
  tab = open_tab("/")
  tab.store(
    :unsent,
    "crystal-notebook",
    first_version.replace(`"topic":"liquid"`, `"topic":"drying"`),
  )
  tab.reload()
  expect tab.is_visible("Kept as you wrote it.") and tab.is_visible("It rained.")

  // The first of these changes nothing, so it leaves nothing to undo.
  for (water, is_open) in [("400", false), ("500", true), ("400", false)] {
    tab.click(css("#entry-1 > button"))
    tab.type("Water", water)
    tab.click("Save")
    expect tab.is_visible("1 question for you") == is_open and tab.is_visible("It rained.")
  }

  tab.click("Undo")
  tab.click("Undo")
  expect tab.is_visible("Kept as you wrote it.") and tab.is_disabled("Undo")
}
