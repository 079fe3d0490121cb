import test_tabs { css }
import ../rules/helpers { breakage, finish, spill, weigh }
import ./pupil { add, after_usual_mix, balance, told }

with test_tabs

test "a break can be written, saved, changed and undone" {
  tab = after_usual_mix([(20, weigh(1, 1, "20 g"))])
  add(tab, "Break a crystal", 21, [("What's left", "12"), ("Piece", "8.5")])
  tab.reload()
  expect balance(tab) == "40 g, 39.5 g, 12 g, 8.5 g, 0 g, 100 g"

  written = "Crystal 1 from jar A broke, leaving 12 g. A piece of 8.5 g went to the leftovers."
  tab.click("Change: {written}")
  tab.type("Piece", "")
  tab.type("Where the piece went", "Lost")
  tab.click("Save")
  expect told(tab).last() == "Crystal 1 from jar A broke, leaving 12 g. The piece was lost."
  expect balance(tab) == "40 g, 40 g, 12 g, 0 g, 8 g, 100 g"
  tab.click("Undo")
  expect told(tab).last() == written

  add(tab, "Break a crystal", 22, [
    ("What's left", "10"),
    ("Where the piece went", "Back into that jar"),
  ])
  expect balance(tab) == "40 g, 41.5 g, 10 g, 8.5 g, 0 g, 100 g"
}

test "a doubtful break stays as written until the pupil takes the guess" {
  tab = after_usual_mix([
    (20, weigh(1, 1, "20 g")),
    (21, breakage(1, 1, "12 g", "35 g", :leftovers)),
  ])
  expect tab.texts(css(".finding")) == [
    "The water in jar A holds on to its alum, so we'd expect 24.5 g at most. "
      + "That's for the whole crystal, with its piece.",
  ]
  expect balance(tab) == "40 g, 13 g, 12 g, 35 g, 0 g, 100 g"
  tab.click("I meant 12 g left and a piece of 3.5 g")
  expect tab.count(css(".question")) == 0
    and balance(tab) == "40 g, 44.5 g, 12 g, 3.5 g, 0 g, 100 g"
}

test "the sheet has the break, its drop and how much broke off" {
  set_time_limit(2m)
  tab = after_usual_mix([
    (20, weigh(1, 1, "20 g")),
    (21, breakage(1, 1, "12 g", "8.5 g", :leftovers)),
    (24, finish(1, 1, "17.5 g", "30 mm")),
  ])
  tab.click("My entry")
  expect tab.texts(css(".verdict")) == ["This weight is possible"]
  expect tab.has_text(css(".ledger"), "Crystal 1 from jar A broke, leaving 12 g.")
  expect tab.has_text(css(".summary"), "In all, 8.5 g of crystal broke off.")

  // The axes end at day 25 and at 25 g.
  expect tab.attribute(css(".main polyline"), "points") == "80.0,20.0 84.0,18.0 84.0,52.0 96.0,30.0"
}

test "the judges' note adds up the pieces, as far as they can be traced" {
  set_time_limit(2m)
  tab = after_usual_mix([
    (20, weigh(1, 1, "20 g")),
    (20, spill(1, "100 percent", with_solids: true)),
    (21, breakage(1, 1, "15 g", "5.4 g", :lost)),
    (21, breakage(1, 1, "12 g", none, :jar)),
    (21, finish(1, 1, "12 g", "30 mm")),
  ])
  tab.click("My entry")
  expect tab.has_text(css(".summary"), "In all, 8 g of crystal broke off.")
}
