import test_tabs { BrowserTab, css, open_tab }
import ../rules/helpers { finish, move }
import ./pupil { add, after_usual_mix, started, told }

with test_tabs

test "a doubtful weight stays as written until the pupil takes the guess" {
  tab = started()
  add(tab, "Weigh a crystal", 11, [("Weight", "4200")])
  add(tab, "Weigh a crystal", 12, [("Weight", "5")])
  tab.reload()
  expect tab.texts(css(".finding"))
    == ["Even with all the alum in jar A, it would weigh only 50 g."]
  expect told(tab)[0] == "Crystal 1 from jar A weighed 4200 g."
  expect tab.is_visible("1 question for you")
  tab.click("I meant 4200 mg")
  expect told(tab) == ["Crystal 1 from jar A weighed 4200 mg.", "Crystal 1 from jar A weighed 5 g."]
  expect tab.count(css(".question")) == 0 and not tab.is_visible("1 question for you")
  tab.click("Undo")
  expect told(tab)[0] == "Crystal 1 from jar A weighed 4200 g."
}

test "a pupil can stand by a measurement, and think again" {
  tab = started()
  add(tab, "Weigh a crystal", 11, [("Weight", "40")])
  tab.click("It's right as it is")
  tab.type("What should the judges know?", "It was in the shed.")
  tab.click("Keep it")
  expect told(tab) == ["Crystal 1 from jar A weighed 40 g."]
  expect tab.is_visible("It was in the shed.") and not tab.is_visible("1 question for you")
  tab.click("Ask me again")
  expect tab.is_visible("1 question for you")
}

test "a forgotten cold day settles a question about growth" {
  tab = started()
  add(tab, "Weigh a crystal", 11, [("Weight", "38")])
  expect tab.texts(css(".finding"))
    == ["The water in jar A holds on to its alum, so we'd expect 32.5 g at most."]
  add(tab, "Take a temperature", 5, [("Temperature", "10")])
  expect tab.count(css(".question")) == 0
}

test "the example asks about its two slips and nothing else" {
  tab = open_tab("/")
  tab.click("Explore an example")
  expect tab.is_visible("2 questions for you")
  expect tab.texts(css(".day:has(.question) h3")).map(title => title.words().list()[1])
    == ["8", "18"]
  expect tab.texts(css(".guess")) == ["I meant 64 °F", "I meant 14.8 g"]
  tab.click("I meant 14.8 g")
  tab.click("I meant 64 °F")
  expect tab.count(css(".question")) == 0
}

test "each doubt gives its own figures" {
  tab = started()
  add(tab, "Spill liquid", 1, [("From", "Jar B (new)"), ("How much", "10")])
  add(tab, "Mix in alum", 1, [("Powder", "30"), ("Water", "50"), ("Temperature", "20")])
  add(tab, "Check a level", 2, [("Liquid", "90")])
  add(tab, "Add water", 2, [("Water", "0.2")])
  add(tab, "Lose powder", 2, [("Powder", "25")])
  add(tab, "Redissolve", 2, [])
  add(tab, "Weigh a crystal", 3, [("It grew in", "Jar A"), ("Weight", "8")])
  add(tab, "Weigh a crystal", 4, [("Weight", "2")])
  add(tab, "Final crystal", 5, [
    ("Weight", "20"), ("Length", "20"), ("Width", "20"), ("Height", "20"),
  ])
  expect tab.texts(css(".finding")) == [
    "The diary has no liquid in jar B at this point.",
    "That water would dissolve only about 6 g.",
    "Jar B should hold no more than about 53 ml.",
    "0.2 ml is far less than we'd expect.",
    "The diary leaves 20 g in the bag at this point.",
    "The diary has no crystal 1 at this point.",
    "This crystal weighed 8 g before, so it has shrunk a lot.",
    "An alum crystal of that size weighs from 1.75 g to 15.4 g.",
  ]
}

test "the powder can be written first and its water next, on the same day" {
  tab = open_tab("/")
  add(tab, "Mix in alum", 1, [("Powder", "50")])
  expect tab.is_visible("How much water did you use?")
  add(tab, "Add water", 1, [("Water", "200")])
  expect tab.count(css(".question")) == 0
  tab.click("Change: Added 200 ml of water to jar A.")
  tab.type("Date", "2027-03-02")
  tab.click("Save")
  expect tab.is_visible("How much water did you use?")
  expect tab.texts(css(".told"))[0] == "Mixed 50 g from the bag into jar A."
}

test "a crystal that's redissolved in a new jar is questioned until there's enough water" {
  tab = started()
  add(tab, "Weigh a crystal", 11, [("Weight", "20")])
  add(tab, "Redissolve", 11, [("Into", "Jar B (new)")])
  expect tab.texts(css(".question p"))
    == ["How much water did you use?", "The diary has no water in jar B for this crystal."]
  add(tab, "Add water", 11, [("Water", "5")])
  expect tab.texts(css(".question p")) == [
    "Did most of the crystal stay on the bottom?",
    "That water would dissolve only about 9.75 g.",
  ]
  add(tab, "Add water", 11, [("Water", "1")])
  expect tab.count(css(".question")) == 0
}

test "a level that's far too low is questioned, and stays as written until the guess is taken" {
  tab = open_tab("/")
  add(tab, "Mix in alum", 1, [("Powder", "60"), ("Water", "400"), ("Temperature", "60")])
  add(tab, "Check a level", 10, [("Liquid", "39")])
  add(tab, "Check a level", 12, [("Liquid", "385")])
  tab.reload()
  expect tab.texts(css("#entry-2 .question p")) == [
    "Is there a spill or a pour that isn't written down?",
    "Jar A should still hold at least about 355 ml.",
  ]
  expect tab.texts(css("#entry-2 .guess")) == ["I meant 390 ml"]
  expect tab.count(css("#entry-3 .question")) == 1 and tab.texts(css("#entry-3 .guess")) == []
  expect told(tab)[0] == "Jar A had 39 ml of liquid in it."
  tab.click("I meant 390 ml")
  expect told(tab) == ["Jar A had 390 ml of liquid in it.", "Jar A had 385 ml of liquid in it."]
  expect tab.count(css(".question")) == 0
}

test "looking, waiting, and opening and saving each entry leave a doubtful diary as it was" {
  set_time_limit(2m)
  tab = open_tab("/")
  tab.click("Explore an example")
  written = tab.stored(:unsent, "crystal-notebook")
  expect written?.contains(`"written":"148"`) == true

  tab.type("Replay the diary", "6")
  for told_as in tab.texts(css(".told")) {
    tab.click("Change: {told_as}")
    tab.click("Save")
  }

  tab.click("Change: Crystal 1 from jar B weighed 148 g.")
  tab.type("Weight", "14.8")
  test_tabs.wait(10m)
  tab.click("Cancel")
  tab.click("The check")
  tab.reload()
  test_tabs.wait(10m)
  expect tab.stored(:unsent, "crystal-notebook") == written
}

test "a long silence is questioned, and only a later question points back to an earlier one" {
  tab = started()
  expect tab.count(css(".question-count button")) == 0
  add(tab, "Weigh a crystal", 11, [("Weight", "45")])
  add(tab, "Add water", 12, [("Water", "5"), ("Date", "2027-04-26")])
  expect tab.texts(css("#entry-2 .question .muted")).is_empty()
  expect tab.texts(css("#entry-3 .question p")) == [
    "Are both dates right?",
    "This is 46 days after the entry before it.",
    "An earlier question might clear this one up too.",
  ]
}

test "going back from an answer leaves the question open" {
  tab = started()
  add(tab, "Add water", 2, [("Water", "50"), ("Unit for Water", "litres")])
  expect tab.texts(css(".finding")) == ["50 litres is far more than we'd expect."]
  tab.click("It's right as it is")
  tab.click("Back")
  expect tab.is_visible("1 question for you") and tab.is_visible("I meant 50 ml")
}

test "standing by a crystal's size doesn't answer for its growth" {
  tab = started()
  add(tab, "Final crystal", 2, [
    ("Weight", "48"), ("Length", "50"), ("Width", "50"), ("Height", "0.9"),
  ])
  tab.click("It's right as it is")
  tab.click("Keep it")
  expect tab.texts(css(".finding")) == [
    "0.9 mm is far less than we'd expect.",
    "The water in jar A holds on to its alum, so we'd expect 27.1 g at most.",
  ]
  expect tab.is_visible("1 question for you")
}

test "a guess at one side shows which side it would change" {
  tab = started()
  add(tab, "Final crystal", 5, [
    ("Weight", "2"), ("Length", "30"), ("Width", "30"), ("Height", "30"),
  ])
  expect tab.texts(css(".guess")) == ["I meant 3 × 30 × 30 mm", "I meant 30 × 3 × 30 mm"]
  tab.click("I meant 30 × 3 × 30 mm")
  expect told(tab) == ["Entered crystal 1 from jar A: 2 g, 30 × 3 × 30 mm."]
}

fn change_powder(tab: BrowserTab, grams: Str) {
  tab.click("Diary")
  tab.click(css("#entry-1 > button"))
  tab.type("Powder", grams)
  tab.click("Save")
}

fn verdict(tab: BrowserTab) -> Text {
  tab.click("My entry")
  tab.texts(css(".verdict")).join("")
}

// The table allows 23.9 g, and the pupil stands by 25 g.
fn with_rough_scales() -> BrowserTab {
  tab = after_usual_mix([(20, finish(1, 1, "25 g", "30 mm"))])
  expect tab.has_text(css(".finding"), "expect 23.9 g at most")
  tab.click("It's right as it is")
  tab.type("What should the judges know?", "Rough scales")
  tab.click("Keep it")
  tab
}

test "a question is open again while it reads differently, and offers the old reason" {
  set_time_limit(2m)
  tab = with_rough_scales()
  expect verdict(tab) == "Possible, with notes for the judges"

  change_powder(tab, "50")
  expect tab.has_text(css(".open .finding"), "expect 13.9 g at most")
  expect tab.texts(css(".open .jotting")) == ["Rough scales"]
  expect verdict(tab) == "Some questions are still open"
  expect tab.has_text(css(".doubts li"), "13.9 g at most. Not answered yet.")

  tab.reload()
  change_powder(tab, "60")
  expect verdict(tab) == "Possible, with notes for the judges"
  expect tab.has_text(css(".doubts li"), "“Rough scales”")
}

test "a reopened question's old reason can be kept or changed, and each finding then has its own" {
  set_time_limit(2m)
  tab = with_rough_scales()
  change_powder(tab, "50")
  tab.click("Keep my reason")
  expect tab.texts(css(".answered .jotting")) == ["Rough scales"]

  change_powder(tab, "55")
  tab.click("It's right as it is")
  expect tab.value("What should the judges know?") == "Rough scales"
  tab.type("What should the judges know?", "It froze")
  tab.click("Keep it")
  expect tab.texts(css(".answered .jotting")) == ["It froze"]

  change_powder(tab, "60")
  expect tab.texts(css(".answered .jotting")) == ["Rough scales"]
}

test "a change that's too small to show leaves a question answered" {
  tab = with_rough_scales()
  change_powder(tab, "60.001")
  expect tab.texts(css(".answered .jotting")) == ["Rough scales"]
}

// The crystal is moved into jar B, and then entered from jar A, too heavy and too small.
fn with_four_faults(last_day: Int) -> BrowserTab {
  after_usual_mix([(1, move(1, none, 2)), (last_day, finish(1, 1, "20 g", "10 mm"))])
}

test "an entry's questions come one at a time: the move, the table, the size and the pace" {
  tab = with_four_faults(2)
  for finding in [
    "The diary last had crystal 1 in jar B.",
    "The water in jar A holds on to its alum, so we'd expect 13.1 g at most.",
    "An alum crystal of that size weighs from 0.22 g to 1.93 g.",
    "Growing takes time, so on this day we'd expect 5 g at most.",
  ] {
    expect tab.texts(css(".open .finding")) == [finding]
    tab.click("It's right as it is")
    tab.click("Keep it")
  }

  expect verdict(tab) == "Possible, with notes for the judges"
}

test "a question about the dates comes first, and doesn't hold back the next" {
  expect with_four_faults(50).texts(css(".open strong"))
    == ["Are both dates right?", "Is a move missing from the diary?"]
}
