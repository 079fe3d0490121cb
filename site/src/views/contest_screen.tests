import test_tabs { css, open_tab }
import ./pupil { add, started, told }

with test_tabs

test "the contest's own figures are shown, used and printed" {
  tab = started()
  add(tab, "Weigh a crystal", 11, [("Weight", "30")])
  tab.click("The check")
  tab.click("Change the contest's figures")
  tab.type("Powder issued, in g", "80")
  tab.type("Room temperature, in °C", "25")
  tab.type("Most drying in a day, in ml", "2")
  tab.type("Fastest growth, in g a day", "7.5")
  tab.type("Table: °C, then grams in 100 ml", "50 30\n0 6")
  tab.click("Save")
  expect tab.texts(css(".explanation b")) == ["80 g", "36 g", "25 °C", "2 ml", "7.5 g"]
  expect tab.texts(css("td")).filter(cell => cell != "") == ["0 °C", "6 g", "50 °C", "30 g"]
  expect tab.attribute(css("polyline"), "points") == "0.0,80.0 100.0,0.0"

  // At least 180 ml is left, and holds 32.4 g.
  tab.click("Diary")
  expect tab.has_text(css(".finding"), "expect 18.1 g at most")
  expect tab.texts(css(".balance dd")) == ["30 g", "20 g", "30 g", "0 g", "0 g", "80 g"]
  expect told(tab) == ["Crystal 1 from jar A weighed 30 g."]
  tab.click("My entry")
  expect tab.texts(css(".assumptions")) == [
    "Checked for a room at 25 °C, and up to 2 ml of drying a day. Fastest growth: 7.5 g a day. Grams that dissolve in 100 ml: 6 at 0 °C, 30 at 50 °C.",
  ]
}

test "figures that make no sense aren't saved" {
  tab = open_tab("/")
  tab.click("The check")
  tab.click("Change the contest's figures")
  tab.type("Powder issued, in g", "0")
  tab.click("Save")
  expect tab.is_visible("The powder has to be from 1 g to 100000 g.")
  tab.type("Powder issued, in g", "50")
  tab.type("Table: °C, then grams in 100 ml", "20 12")
  tab.click("Save")
  expect tab.is_visible("The table needs at least two lines.")
  tab.click("Cancel")
  expect tab.texts(css(".explanation b")) == ["100 g", "24 g", "20 °C", "5 ml", "5 g"]
}

test "the yield goes by the powder issued, which a new diary keeps" {
  set_time_limit(2m)
  tab = started()
  add(tab, "Final crystal", 4, [
    ("Weight", "20"), ("Length", "30"), ("Width", "30"), ("Height", "30"),
  ])
  tab.click("The check")
  tab.click("Change the contest's figures")
  tab.type("Powder issued, in g", "75")
  tab.click("Save")
  tab.click("My entry")
  expect tab.texts(css(".results dt + dd")) == ["20 g", "26.6%", "Day 4"]
  tab.click("Save, open or start again")
  tab.click("Start a new diary")
  tab.click("Replace")
  expect tab.texts(css(".balance dd")) == ["75 g", "0 g", "0 g", "0 g", "0 g", "75 g"]
}

test "the form opens with the figures in use, so saving it changes nothing" {
  tab = started()
  written = tab.stored(:unsent, "crystal-notebook")
  tab.click("The check")
  tab.click("Change the contest's figures")
  expect tab.value("Powder issued, in g") == "100"
  tab.click("Save")
  expect not tab.is_visible("Save") and tab.stored(:unsent, "crystal-notebook") == written
}

test "each figure has its own limit" {
  (label, typed, refusal) = each(
    ("Powder issued, in g", "100001", "The powder has to be from 1 g to 100000 g."),
    ("Powder issued, in g", "lots", "Each box needs a plain number."),
    ("Room temperature, in °C", "101", "The room has to be from 0 °C to 100 °C."),
    ("Most drying in a day, in ml", "1001", "Drying has to be from 0 ml to 1000 ml a day."),
    ("Fastest growth, in g a day", "0.099", "Fastest growth has to be from 0.1 g to 1000 g a day."),
    (
      "Fastest growth, in g a day",
      "1000.1",
      "Fastest growth has to be from 0.1 g to 1000 g a day.",
    ),
  )
  tab = open_tab("/")
  tab.click("The check")
  tab.click("Change the contest's figures")
  tab.type(label, typed)
  tab.click("Save")
  expect tab.texts(css(".alert")) == [refusal]
}
