import test_tabs { BrowserTab, css, open_tab }
import ./pupil { add, started, told }

with test_tabs

fn open_file(tab: BrowserTab, bytes: [u8]) {
  tab.add_file("entry.json", "application/json", bytes)
  tab.click("Save, open or start again")
  tab.type(css("input[type=file]"), "entry.json")
}

test "a saved copy opens on another computer, with its doubtful reading and answer" {
  school = started()
  add(school, "Weigh a crystal", 11, [("Weight", "040,0")])
  school.click("It's right as it is")
  school.click("Keep it")
  school.click("Save, open or start again")
  school.click("Save a copy")
  home = open_tab("/", browser: "home")
  open_file(home, school.downloads()[0].body)
  expect told(home) == ["Crystal 1 from jar A weighed 040,0 g."]
  expect home.is_visible("Kept as you wrote it.")
}

test "a file that isn't a saved copy is refused, and the diary stays" {
  tab = started()
  open_file(tab, each("", `{}`, `{"diary": 3}`).bytes)
  expect tab.is_visible("That file isn't a saved crystal entry.")
  expect tab.count(css(".told")) == 1
}

test "starting again asks first" {
  tab = started()
  for (reply, entries) in [("Cancel", 1), ("Replace", 0)] {
    tab.click("Save, open or start again")
    tab.click("Start a new diary")
    tab.click(reply)
    expect tab.count(css(".told")) == entries
  }

  expect tab.is_disabled("Undo")
}

test "the example says that it's one, and has a way out" {
  tab = open_tab("/")
  tab.click("Explore an example")
  tab.click("Start my own")
  tab.click("Replace")
  expect tab.is_visible("Start my diary") and not tab.is_visible("Start my own")
}

test "the page says so if what the browser kept is damaged" {
  tab = started()
  tab.store(:unsent, "crystal-notebook", "[1, 2")
  tab.reload()
  expect tab.has_text(css(".alert"), "can't be read")
}

test "the example asks before it opens, if the pupil has written only a name" {
  set_time_limit(2m)
  tab = open_tab("/")
  tab.click("My entry")
  tab.type("Your name", "Ada")
  tab.click("Diary")
  tab.click("Explore an example")
  tab.click("Cancel")
  expect tab.is_visible("Start my diary")
}

// A tab with no diary yet, in a contest that issues 80 g.
fn with_own_figures() -> BrowserTab {
  tab = open_tab("/", browser: "teacher")
  tab.click("The check")
  tab.click("Change the contest's figures")
  tab.type("Powder issued, in g", "80")
  tab.click("Save")
  tab.click("Diary")
  tab
}

test "a copy asks before it replaces the contest's figures, though the diary is empty" {
  pupil = started()
  pupil.click("Save, open or start again")
  pupil.click("Save a copy")
  tab = with_own_figures()
  open_file(tab, pupil.downloads()[0].body)
  expect tab.is_visible("Open this copy?")
  tab.click("Cancel")
  expect tab.texts(css(".sum dd")) == ["80 g"]
}

test "the example keeps the contest's figures, so it needn't ask before it opens" {
  tab = with_own_figures()
  tab.click("Explore an example")
  expect tab.is_visible("Start my own") and tab.texts(css(".sum dd")) == ["80 g"]
}

test "the example asks if an entry could still be brought back" {
  (way_out, way_back) = each(("Delete", "Undo"), ("Undo", "Redo"))
  tab = started()
  if way_out == "Delete" { tab.click(css(".entry > button")) }
  tab.click(way_out)
  tab.click("Explore an example")
  expect tab.is_visible("Open the example?")
  tab.click("Cancel")
  tab.click(way_back)
  expect tab.count(css(".told")) == 1
}
