// What a pupil does on the page, for the page tests to share.
import json
import test_tabs { BrowserTab, css, open_tab, role }
import ../rules/event { Event }
import ../rules/helpers { diary_of, usual_mix }
import ../rules/notebook { Notebook }

// Opens a kind of entry, fills in its fields by their labels, and adds it on a day of March 2027.
pub fn add(tab: BrowserTab, kind: Str, day: Int, fields: [(Str, Str)]) {
  tab.click(role(:button, kind))
  tab.type("Date", "2027-03-{day.zero_pad(2)}")
  for (label, text) in fields { tab.type(label, text) }
  tab.click("Add to diary")
}

// On day 1, jar A gets 50 g of the 100 g in 200 ml at 60 °C.
pub fn started() -> BrowserTab {
  tab = open_tab("/")
  add(tab, "Mix in alum", 1, [("Powder", "50"), ("Water", "200"), ("Temperature", "60")])
  tab
}

// What the diary says after that first mix.
pub fn told(tab: BrowserTab) -> List<Text> { tab.texts(css(".told"))[1..] }

// The figures are for the bag, the jars, the crystals, the leftovers, the losses and all of them.
pub fn balance(tab: BrowserTab) -> Text { tab.texts(css(".balance dd")).join(", ") }

// Opens a saved diary that has the usual mix, and then these events.
pub fn after_usual_mix(events: [(Int, Event)]) -> BrowserTab {
  diary = diary_of([usual_mix()] + events)
  tab = open_tab("/")
  tab.store(:unsent, "crystal-notebook", json.encode(Notebook { diary }))
  tab.reload()
  tab
}

pub fn set_fastest_growth(tab: BrowserTab, grams: Str) {
  tab.click("The check")
  tab.click("Change the contest's figures")
  tab.type("Fastest growth, in g a day", grams)
  tab.click("Save")
  tab.click("Diary")
}
