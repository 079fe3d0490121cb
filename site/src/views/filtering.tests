import test_tabs { BrowserTab, css, open_tab }
import ./pupil { add }

with test_tabs

const mixed = "Mixed 60 g from the bag into jar A with 200 ml of water."

const assumed = "With no temperature to go on, we assumed 20 °C, "
  + "so some alum stayed in jar A when it was poured."

fn filtered() -> BrowserTab {
  tab = open_tab("/")
  add(tab, "Mix in alum", 1, [("Powder", "60"), ("Water", "200")])
  add(tab, "Pour between jars", 1, [("How much", "100")])
  tab
}

test "a mix that's filtered with no temperature is asked for one, and an answer moves no alum" {
  set_time_limit(2m)
  tab = filtered()
  expect tab.texts(css(".question strong")) == ["How warm was the mix?"]
  expect tab.texts(css(".finding")) == [assumed] and tab.count(css(".guess")) == 0
  shelf = tab.texts(css(".shelf"))
  expect tab.has_text(css(".shelf"), "36 g")

  tab.click("It's right as it is")
  tab.type("What should the judges know?", "It was tap water.")
  tab.click("Keep it")
  tab.reload()
  expect tab.is_visible("Kept as you wrote it.") and tab.texts(css(".shelf")) == shelf
  tab.click("My entry")
  expect tab.texts(css(".doubts li"))
    == ["Day 1: {mixed} {assumed} The pupil says that it's right: “It was tap water.”"]
}

test "once a filtered mix's temperature is written, the crystal that grew from it is possible" {
  set_time_limit(2m)
  tab = filtered()
  tab.click("Let me change it")
  tab.type("Temperature", "65")
  tab.click("Save")
  add(tab, "Final crystal", 20, [
    ("Weight", "30"), ("Length", "30"), ("Width", "30"), ("Height", "30"),
  ])
  tab.click("My entry")
  expect tab.texts(css(".verdict")) == ["This weight is possible"]
}
