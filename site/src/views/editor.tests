import json
import test_tabs { BrowserTab, css, open_tab }
import ../rules/helpers
import ../rules/notebook { Notebook }
import ./pupil { add, started, told }

with test_tabs

test "every kind of entry can be written" {
  tab = started()
  add(tab, "Pour between jars", 1, [("How much", "50")])
  add(tab, "Add water", 2, [("Water", "2"), ("Unit for Water", "tbsp")])
  add(tab, "Take a temperature", 2, [("Jar", "Jar A"), ("Temperature", "18")])
  add(tab, "Weigh a crystal", 3, [("Weight", "01,50")])
  add(tab, "Check a level", 3, [("Jar", "Jar B"), ("Liquid", "120")])
  add(tab, "Take out crust", 3, [("Weight", "4")])
  add(tab, "Lose powder", 3, [("Taken from", "My leftovers"), ("Powder", "1")])
  add(tab, "Spill liquid", 4, [("How much", "10"), ("Unit for How much", "ml")])
  add(tab, "Final crystal", 5, [
    ("Weight", "2"), ("Length", "1.5"), ("Unit for Length", "cm"), ("Width", "14"),
    ("Height", "12"),
  ])
  add(tab, "Redissolve", 6, [("Into", "Jar C (new)")])
  expect told(tab) == [
    "Poured 50% of jar A into jar B.",
    "Added 2 tbsp of water to jar B.",
    "Jar A was at 18 °C.",
    "Crystal 1 from jar A weighed 01,50 g.",
    "Jar B had 120 ml of liquid in it.",
    "Took 4 g of crust out of jar B, and put it in the leftovers.",
    "Lost 1 g from the leftovers.",
    "Lost 10 ml from jar B.",
    "Entered crystal 1 from jar A: 2 g, 1.5 cm × 14 mm × 12 mm.",
    "Redissolved crystal 1 in jar C.",
  ]
}

test "a half-filled form says what it needs, and leaves nothing behind when it's canceled" {
  tab = started()
  tab.click("Add water")
  tab.click("Add to diary")
  expect tab.is_visible("“Water” needs a number.")
  tab.type("Water", "a splash")
  tab.click("Add to diary")
  expect tab.is_visible("Write “Water” as a plain number, such as 4.5 or 1250.")
  expect tab.value("Water") == "a splash" and tab.value("Date") == "2027-03-01"
  tab.click("Cancel")
  expect told(tab).is_empty()
  tab.click("Add water")
  expect tab.value("Water") == ""
}

test "an entry can be changed and deleted, and both can be undone" {
  tab = started()
  add(tab, "Add water", 2, [("Water", "20.0")])
  tab.click("Change: Added 20.0 ml of water to jar A.")
  expect tab.value("Water") == "20.0"
  tab.type("Water", "25")
  tab.click("Save")
  tab.click("Change: Added 25 ml of water to jar A.")
  tab.click("Delete")
  expect told(tab).is_empty()
  tab.click("Undo")
  tab.click("Undo")
  expect told(tab) == ["Added 20.0 ml of water to jar A."]
  tab.click("Redo")
  expect told(tab) == ["Added 25 ml of water to jar A."]
}

test "a day's entries can be put in another order" {
  tab = started()
  add(tab, "Add water", 2, [("Water", "1")])
  add(tab, "Add water", 2, [("Water", "2")])
  tab.press_in("Move Added 2 ml of water to jar A.", "space")
  tab.press("up")
  tab.press("space")
  expect told(tab) == ["Added 2 ml of water to jar A.", "Added 1 ml of water to jar A."]
}

test "two tabs that write at the same time keep each other's work" {
  first = started()
  add(first, "Add water", 2, [("Water", "1")])
  second = open_tab("/")
  first.click("Change: Added 1 ml of water to jar A.")
  first.type("Water", "2")
  second.click("Change: Added 1 ml of water to jar A.")
  second.click("Delete")
  add(second, "Add water", 3, [("Water", "3")])
  first.click("Save")
  expect told(first) == ["Added 2 ml of water to jar A.", "Added 3 ml of water to jar A."]
  expect told(second) == told(first) and second.is_disabled("Undo")
}

// The second tab's Undo frees the id of the entry that the first tab has open, and its next entry
// takes that id.
fn with_form_overtaken() -> BrowserTab {
  second = started()
  add(second, "Add water", 2, [("Water", "1")])
  first = open_tab("/")
  first.click("Change: Added 1 ml of water to jar A.")
  second.click("Undo")
  add(second, "Weigh a crystal", 3, [("Weight", "40")])
  first
}

test "a form that's been left open never overwrites an entry that it wasn't opened on" {
  tab = with_form_overtaken()
  tab.type("Water", "2")
  tab.click("Save")
  expect told(tab) == ["Added 2 ml of water to jar A.", "Crystal 1 from jar A weighed 40 g."]
  expect tab.is_visible("Another tab has changed that entry, so this was added as a new one.")
}

test "a form that's been left open never deletes an entry that it wasn't opened on" {
  tab = with_form_overtaken()
  tab.click("Delete")
  expect told(tab) == ["Crystal 1 from jar A weighed 40 g."]
  expect tab.is_visible("Another tab has changed that entry, so nothing was deleted.")
}

test "an answer in another tab doesn't stop an entry from being changed" {
  first = started()
  add(first, "Weigh a crystal", 11, [("Weight", "40")])
  second = open_tab("/")
  first.click("Let me change it")
  second.click("It's right as it is")
  second.click("Keep it")
  first.type("Weight", "30")
  first.click("Save")
  expect told(first) == ["Crystal 1 from jar A weighed 30 g."]
}

test "one new jar is offered at a time, up to jar Z" {
  (last_used, choices, last_choice) = each((2, 3, "Jar C (new)"), (26, 26, "Jar Z"))
  tab = open_tab("/")
  diary = helpers.diary_of([(1, helpers.top_up(last_used, "5 ml"))])
  tab.store(:unsent, "crystal-notebook", json.encode(Notebook { diary }))
  tab.reload()
  tab.click("Take a temperature")
  jars = tab.texts(css("option")).filter(option => option.starts_with("Jar "))
  expect jars.size == choices and jars.last() == last_choice
}

test "the form says whose temperature a mix has" {
  tab = started()
  tab.click("Change: Mixed 50 g from the bag into jar A with 200 ml of water at 60 °C.")
  expect tab.has_text(css(".editor"), "Temperature is the whole jar's, once it's stirred.")
}
