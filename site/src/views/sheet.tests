import json
import test_tabs { BrowserTab, css, open_tab }
import ../rules/event { Event }
import ../rules/helpers { diary_of, finish, mix, pour, spill, top_up, weigh }
import ../rules/notebook { Notebook }
import ./pupil { add, after_usual_mix, set_fastest_growth, started }

with test_tabs

// Of the 52 g that leaves the bag, 2 g is lost, and 10 g grows and is redissolved.
fn finished(weight: Str) -> BrowserTab {
  tab = started()
  add(tab, "Lose powder", 1, [("Powder", "2")])
  add(tab, "Take out crust", 2, [("Weight", "3")])
  add(tab, "Weigh a crystal", 3, [("Weight", "10")])
  add(tab, "Redissolve", 4, [])
  add(tab, "Final crystal", 11, [
    ("Weight", weight),
    ("Length", "42"),
    ("Width", "40"),
    ("Height", "30"),
  ])
  tab.click("My entry")
  tab
}

fn stand_by_it(tab: BrowserTab, reason: Str) {
  tab.click("See my questions")
  tab.click("It's right as it is")
  tab.type("What should the judges know?", reason)
  tab.click("Keep it")
  tab.click("My entry")
}

test "a sound entry gives its yield, and doesn't count what was redissolved" {
  set_time_limit(2m)
  tab = finished("20.50")
  expect tab.texts(css(".verdict")) == ["This weight is possible"]
  expect tab.texts(css(".results dd"))
    == ["20.50 g", "42 × 40 × 30 mm", "20.5%", "of the 100 g issued", "Day 11", "6 diary entries"]
  expect tab.texts(css(".balance dd")) == ["48 g", "26.5 g", "20.5 g", "3 g", "2 g", "100 g"]
  expect tab.texts(css(".summary")) == [
    "The diary takes 52 g from the 100 g of alum that was issued. "
      + "All 20.50 g of the crystal can be traced to that powder, and is 39.4% of it. "
      + "Along the way 10 g of crystal was redissolved, which isn't counted as new powder.",
  ]
  expect tab.is_visible("Nothing in the diary raises a question.")
}

test "the table gives the balance after each entry" {
  set_time_limit(2m)
  tab = finished("60")
  expect tab.texts(css(".ledger td"))
      .filter(cell => cell != "")
      .chunks(7)
      .map(row => row.join(" | "))
    == [
      "Day 1 | Mixed 50 g from the bag into jar A with 200 ml of water at 60 °C. | 50.00 | 50.00 | 0.00 | 0.00 | 0.00",
      "Day 1 | Lost 2 g from the bag. | 48.00 | 50.00 | 0.00 | 0.00 | 2.00",
      "Day 2 | Took 3 g of crust out of jar A, and put it in the leftovers. | 48.00 | 47.00 | 0.00 | 3.00 | 2.00",
      "Day 3 | Crystal 1 from jar A weighed 10 g. | 48.00 | 37.00 | 10.00 | 3.00 | 2.00",
      "Day 4 | Redissolved crystal 1 in jar A. | 48.00 | 47.00 | 0.00 | 3.00 | 2.00",
      "Day 11 | Entered crystal 1 from jar A: 60 g, 42 × 40 × 30 mm. Questioned | 48.00 | 0.00 | 47.00 | 3.00 | 2.00",
    ]
}

test "the judges see an unlikely weight with the pupil's answer" {
  set_time_limit(2m)
  tab = finished("35")
  doubt = "Day 11: Entered crystal 1 from jar A: 35 g, 42 × 40 × 30 mm. "
    + "The water in jar A holds on to its alum, so we'd expect 29.5 g at most."
  expect tab.texts(css(".verdict")) == ["Some questions are still open"]
  expect tab.texts(css(".doubts li")) == ["{doubt} Not answered yet."]
  stand_by_it(tab, "It froze.")
  expect tab.texts(css(".verdict")) == ["Possible, with notes for the judges"]
  expect tab.texts(css(".doubts li")) == ["{doubt} The pupil says that it's right: “It froze.”"]
}

test "an impossible weight is shown as written, but never passes" {
  set_time_limit(2m)
  tab = finished("60")
  stand_by_it(tab, "")
  expect tab.texts(css(".verdict")) == ["The diary doesn't account for this weight"]
  expect tab.texts(css(".results dt + dd")) == ["60 g", "≤ 47%", "Day 11"]
  expect tab.has_text(css(".summary"), "entered as 60 g, but only 47 g can be traced to it.")
}

test "the cover is saved, and Undo leaves it alone" {
  set_time_limit(2m)
  tab = started()
  tab.click("My entry")
  expect tab.has_text(css(".verdict"), "Still growing.")
  tab.type("Your name", "Ada")
  tab.type("Class", "8C")
  tab.type("Your crystal's name", "Spike")
  tab.type("Your note for the judges", "I was patient.")
  tab.click("Undo")
  tab.reload()
  tab.click("My entry")
  expect tab.texts(css(".sheet h2")) == ["Spike"] and tab.is_visible("Grown by Ada, 8C")
  expect tab.texts(css(".sheet .jotting")) == ["I was patient."]
  expect tab.is_visible("The diary is empty.")
}

// On day 1, all 100 g goes into jar A, and comes out as a crystal of 95 g. The contest allows that
// pace, so that only the water can be in question.
fn grown_in(water: Str) -> BrowserTab {
  tab = open_tab("/")
  set_fastest_growth(tab, "1000")
  add(tab, "Mix in alum", 1, [("Powder", "100"), ("Water", water)])
  add(tab, "Final crystal", 1, [
    ("Weight", "95"), ("Length", "50"), ("Width", "50"), ("Height", "50"),
  ])
  tab
}

test "a crystal that's grown with no water is questioned, and no alum moves for that" {
  set_time_limit(2m)
  tab = grown_in("")
  expect tab.texts(css(".question strong")) == ["How much water did you use?"]
  doubt = "Day 1: Mixed 100 g from the bag into jar A. "
    + "The diary has no water in jar A for this powder."
  balance: List<Text> = ["0 g", "5 g", "95 g", "0 g", "0 g", "100 g"]
  tab.click("My entry")
  expect tab.texts(css(".verdict")) == ["Some questions are still open"]
  expect tab.texts(css(".doubts li")) == ["{doubt} Not answered yet."]
  expect tab.texts(css(".balance dd")) == balance
  stand_by_it(tab, "")
  expect tab.texts(css(".verdict")) == ["Possible, with notes for the judges"]
  expect tab.texts(css(".doubts li")) == ["{doubt} The pupil says that it's right."]
  expect tab.texts(css(".balance dd")) == balance
}

test "too little water is questioned though its temperature is blank" {
  set_time_limit(2m)
  tab = grown_in("10")
  expect tab.texts(css(".finding")) == ["That water would dissolve only about 19.5 g."]
  tab.click("My entry")
  expect tab.texts(css(".verdict")) == ["Some questions are still open"]
}

test "a slipped level doesn't make a crystal possible overnight" {
  set_time_limit(2m)
  tab = open_tab("/")
  set_fastest_growth(tab, "1000")
  add(tab, "Mix in alum", 1, [("Powder", "60"), ("Water", "400"), ("Temperature", "60")])
  add(tab, "Check a level", 2, [("Liquid", "35")])
  add(tab, "Final crystal", 2, [
    ("Weight", "55"), ("Length", "42"), ("Width", "42"), ("Height", "42"),
  ])
  tab.click("My entry")
  expect tab.texts(css(".verdict")) == ["Some questions are still open"]
  expect tab.texts(css(".doubts li")) == [
    "Day 2: Jar A had 35 ml of liquid in it. "
      + "Jar A should still hold at least about 395 ml. Not answered yet.",
  ]
  tab.click("See my questions")
  tab.click("I meant 350 ml")

  // That's 327.5 ml of water, which keeps 39.3 g dissolved.
  expect tab.texts(css(".finding"))
    == ["The water in jar A holds on to its alum, so we'd expect 21.2 g at most."]
}

test "the printed sheet has every entry of a long diary, in its own order" {
  set_time_limit(2m)
  top_ups = List.filled_by(120, i => (i + 2, top_up(1, "2 ml")))
  ending = (122, finish(1, 1, "20 g", "3 cm"))
  diary = diary_of([(1, mix(1, "50 g", "200 ml"))] + top_ups + [ending])
  tab = open_tab("/")
  tab.store(:unsent, "crystal-notebook", json.encode(Notebook { diary }))
  tab.reload()
  tab.click("My entry")

  // On a screen, the table scrolls, and has only the rows that are in view.
  tab.set_printing(true)
  expect tab.texts(css(".ledger td")).filter(cell => cell.starts_with("Day "))
    == List.filled_by(122, i => "Day {i + 1}")
  expect tab.count(css(".ledger th button")) == 0
  expect tab.texts(css(".summary")) == [
    "The diary takes 50 g from the 100 g of alum that was issued. "
      + "All 20 g of the crystal can be traced to that powder, and is 40% of it.",
  ]
}

// The liquid is poured into jar B and thrown away, and only then is the crystal weighed.
fn poured_twice(weight: Str) -> BrowserTab {
  tab = after_usual_mix([
    (20, pour(1, 2, "100 percent")),
    (20, spill(2, "100 percent")),
    (20, finish(1, 1, weight, "30 mm")),
  ])
  tab.click("My entry")
  tab
}

test "a crystal is possible though its liquid was poured on before it was thrown away" {
  set_time_limit(2m)
  tab = poured_twice("20 g")
  expect tab.texts(css(".verdict")) == ["This weight is possible"]
  expect tab.texts(css(".balance dd")) == ["40 g", "0 g", "20 g", "0 g", "40 g", "100 g"]
}

test "a crystal whose liquid was thrown away gets back no more than drying could have left" {
  set_time_limit(2m)
  tab = poured_twice("25 g")
  expect tab.texts(css(".verdict")) == ["The diary doesn't account for this weight"]
  expect tab.has_text(css(".summary"), "entered as 25 g, but only 23.4 g can be traced to it.")
}

// The crystal weighs 20 g on day 20, and its jar is emptied. These weighings come next day.
fn weighed_again(weighings: [Event]) -> BrowserTab {
  emptied = [(20, weigh(1, 1, "20 g")), (20, spill(1, "100 percent", with_solids: true))]
  tab = after_usual_mix(emptied[..] + weighings.map(weighing => (21, weighing)))
  tab.click("My entry")
  tab
}

test "half a gram is put down to the scales, and isn't counted in the yield" {
  set_time_limit(2m)
  tab = weighed_again([finish(1, 1, "20.5 g", "30 mm")])
  expect tab.texts(css(".verdict")) == ["This weight is possible"]
  expect tab.texts(css(".results dt + dd")) == ["20.5 g", "20%", "Day 21"]
  expect tab.texts(css(".balance dd")) == ["40 g", "0 g", "20 g", "0 g", "40 g", "100 g"]
  expect tab.texts(css(".summary")) == [
    "The diary takes 60 g from the 100 g of alum that was issued. "
      + "Of the crystal's 20.5 g, 20 g can be traced to that powder, and is 33.3% of it. "
      + "The other 0.5 g is put down to the scales.",
  ]
}

test "weighing twice doesn't get a crystal more than half a gram" {
  set_time_limit(2m)
  tab = weighed_again([weigh(1, 1, "20.4 g"), finish(1, 1, "20.6 g", "30 mm")])
  expect tab.texts(css(".verdict")) == ["The diary doesn't account for this weight"]
  expect tab.count(css(".doubts li")) == 1
  expect tab.has_text(css(".summary"), "entered as 20.6 g, but only 20 g can be traced to it.")
  expect not tab.has_text(css(".summary"), "scales")
}

test "a crystal that grew too fast reaches the judges with the most that was expected" {
  set_time_limit(2m)
  tab = open_tab("/")
  add(tab, "Mix in alum", 1, [("Powder", "100"), ("Water", "30")])
  add(tab, "Final crystal", 1, [
    ("Weight", "96"), ("Length", "50"), ("Width", "50"), ("Height", "50"),
  ])
  tab.click("My entry")
  expect tab.texts(css(".verdict")) == ["Some questions are still open"]
  stand_by_it(tab, "It set like toffee.")
  expect tab.texts(css(".verdict")) == ["Possible, with notes for the judges"]
  expect tab.texts(css(".doubts li")) == [
    "Day 1: Entered crystal 1 from jar A: 96 g, 50 × 50 × 50 mm. "
      + "Growing takes time, so on this day we'd expect 5 g at most. "
      + "The pupil says that it's right: “It set like toffee.”",
  ]
  expect tab.texts(css(".balance dd")) == ["0 g", "4 g", "96 g", "0 g", "0 g", "100 g"]

  set_fastest_growth(tab, "100")
  tab.click("My entry")
  expect tab.texts(css(".verdict")) == ["This weight is possible"]
}
