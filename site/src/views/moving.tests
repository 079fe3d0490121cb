import test_tabs { BrowserTab, css }
import ../rules/helpers { move, top_up }
import ./pupil { add, after_usual_mix, started, told }

with test_tabs

test "a crystal can be moved, taken out and put back, and each form starts where it is" {
  tab = started()
  add(tab, "Move a crystal", 2, [])
  add(tab, "Move a crystal", 3, [("To", "Out of the liquid")])
  add(tab, "Weigh a crystal", 4, [("Weight", "0.2")])
  add(tab, "Move a crystal", 5, [("To", "Jar C (new)")])
  tab.reload()
  expect told(tab) == [
    "Moved crystal 1 from jar A to jar B.",
    "Took crystal 1 out of jar B.",
    "Crystal 1 from jar B weighed 0.2 g.",
    "Put crystal 1 into jar C, from out of the liquid.",
  ]
}

test "choosing another crystal offers its place, but not in an entry that's being changed" {
  tab = after_usual_mix([(2, move(1, 1, 2)), (2, move(2, 1, 3))])
  add(tab, "Weigh a crystal", 3, [("Crystal", "Crystal 1"), ("Weight", "1")])
  add(tab, "Move a crystal", 4, [("Crystal", "Crystal 2"), ("To", "Jar A")])
  tab.click("Change: Moved crystal 2 from jar C to jar A.")
  tab.type("Crystal", "Crystal 1")
  tab.click("Save")
  expect told(tab)[2..]
    == ["Crystal 1 from jar B weighed 1 g.", "Moved crystal 1 from jar C to jar A."]
}

test "a move has to go somewhere, and can be changed and undone" {
  tab = after_usual_mix([(2, move(1, 1, none))])
  tab.click("Change: Took crystal 1 out of jar A.")
  tab.type("From", "Out of the liquid")
  tab.click("Save")
  expect tab.is_visible("Choose two different places.")
  tab.type("To", "Jar A")
  tab.click("Save")
  expect told(tab) == ["Put crystal 1 into jar A, from out of the liquid."]
  tab.click("Undo")
  expect told(tab) == ["Took crystal 1 out of jar A."]
}

// How many crystals are drawn in or on each thing on the shelf.
fn gems(tab: BrowserTab) -> List<Int> {
  List.filled_by(
    tab.count(css(".shelf li")),
    i => tab.count(css(".shelf li:nth-child({i + 1}) .gem")),
  )
}

test "the shelf shows where the crystal is" {
  tab = after_usual_mix([(2, top_up(2, "100 ml")), (2, move(1, 1, 2)), (3, move(1, 2, none))])
  expect gems(tab) == [0, 0, 0, 1]
  expect tab.texts(css(".shelf p"))[3] == "Crystal 1 0 g Out of the liquid"
  tab.type("Replay the diary", "3")
  expect gems(tab) == [0, 0, 1] and tab.count(css(".shelf .crust")) == 0
}

test "a doubtful move stays as written, and its answer is saved" {
  set_time_limit(2m)
  tab = after_usual_mix([(2, move(1, 1, 2)), (3, move(1, 1, none))])
  expect tab.texts(css(".question strong")) == ["Is a move missing from the diary?"]
  tab.click("It's right as it is")
  tab.click("Keep it")
  tab.reload()
  tab.click("My entry")
  expect tab.texts(css(".doubts li")) == [
    "Day 3: Took crystal 1 out of jar A. The diary last had crystal 1 in jar B. "
      + "The pupil says that it's right.",
  ]
}
