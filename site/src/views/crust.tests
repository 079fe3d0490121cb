import test_tabs { BrowserTab, css, open_tab }
import ../rules/helpers { finish, scrape, temperature }
import ./pupil { add, after_usual_mix, told }

with test_tabs

// The figures are for the bag, the jars, the crystals, the leftovers, the losses and all of them.
fn balance(tab: BrowserTab) -> Text { tab.texts(css(".balance dd")).join(", ") }

test "crust goes to the leftovers, unless the pupil says otherwise" {
  tab = after_usual_mix([])
  add(tab, "Take out crust", 2, [("Weight", "10")])
  expect told(tab) == ["Took 10 g of crust out of jar A, and put it in the leftovers."]
  expect balance(tab) == "40 g, 50 g, 0 g, 10 g, 0 g, 100 g"
}

test "where crust went is saved, and its form opens with it" {
  (choice, went, figures) = each(
    ("My leftovers", "put it in the leftovers", "40 g, 50 g, 0 g, 10 g, 0 g, 100 g"),
    ("Back in the bag", "put it back in the bag", "50 g, 50 g, 0 g, 0 g, 0 g, 100 g"),
    ("Thrown away", "threw it away", "40 g, 50 g, 0 g, 0 g, 10 g, 100 g"),
  )
  written = "Took 10 g of crust out of jar A, and {went}."
  tab = after_usual_mix([])
  add(tab, "Take out crust", 2, [("Weight", "10"), ("Where it went", choice)])
  tab.reload()
  tab.click("Change: {written}")
  tab.click("Save")
  expect told(tab) == [written] and balance(tab) == figures and tab.count(css(".question")) == 0
}

test "the judges' note doesn't count crust that's back in the bag as powder used" {
  set_time_limit(2m)
  tab = after_usual_mix([
    (2, scrape(1, "10 g", destination: :bag)),
    (20, finish(1, 1, "13 g", "30 mm")),
  ])
  tab.click("My entry")
  expect tab.has_text(
    css(".ledger"),
    "Took 10 g of crust out of jar A, and put it back in the bag.",
  )
  expect tab.texts(css(".summary")) == [
    "The diary takes 50 g from the 100 g of alum that was issued. "
      + "All 13 g of the crystal can be traced to that powder, and is 26% of it.",
  ]
}

test "the sheet is drawn though all the alum is back in the bag" {
  set_time_limit(2m)
  tab = after_usual_mix([
    (41, temperature(1, "20 celsius")),
    (81, scrape(1, "60 g", destination: :bag)),
    (81, finish(1, 1, "0.3 g", "7 mm")),
  ])
  tab.click("My entry")
  expect tab.texts(css(".summary")) == [
    "The diary takes 0 g from the 100 g of alum that was issued. "
      + "Of the crystal's 0.3 g, 0 g can be traced to that powder. "
      + "The other 0.3 g is put down to the scales.",
  ]
}

// This is how the page saved a diary before crust had a choice.
const saved_before = `{"contest":{"issued":100000,"solubility":[`
  + `{"temperature":20000,"dissolves":12000},{"temperature":60000,"dissolves":58000}],`
  + `"room_temperature":20000,"daily_evaporation":5000,"fastest_growth":5000},"diary":{"entries":[`
  + `{"id":1,"writing":{"date":"2027-03-01","event":{"mix":{"jar":1,"source":"bag",`
  + `"powder":{"written":"60","unit":"g"},"water":{"written":"400","unit":"ml"},`
  + `"temperature":{"written":"60","unit":"celsius"}}},"note":""},"answers":[]},`
  + `{"id":2,"writing":{"date":"2027-03-02","event":{"scrape":{"jar":1,`
  + `"weight":{"written":"13.7","unit":"g"}}},"note":""},`
  + `"answers":[{"topic":"growth","reason":"It was cold.",`
  + `"finding":"The water in jar A holds on to its alum, so we'd expect 13.1 g at most."}]}],`
  + `"next_id":3},"cover":{"pupil":"","class_name":"","crystal_name":"","note":""},`
  + `"is_example":false}`

test "an older diary's crust is in the leftovers, and its answer stands until that's changed" {
  tab = open_tab("/")
  tab.store(:unsent, "crystal-notebook", saved_before)
  tab.reload()
  kept = "40 g, 46.3 g, 0 g, 13.7 g, 0 g, 100 g"
  expect balance(tab) == kept and tab.is_visible("Kept as you wrote it.")

  tab.click("Change: Took 13.7 g of crust out of jar A, and put it in the leftovers.")
  tab.type("Where it went", "Thrown away")
  tab.click("Save")
  expect balance(tab) == "40 g, 46.3 g, 0 g, 0 g, 13.7 g, 100 g"
  expect tab.is_visible("1 question for you") and not tab.is_visible("Kept as you wrote it.")

  tab.click("Undo")
  expect balance(tab) == kept and tab.is_visible("Kept as you wrote it.")
  expect tab.is_visible("It was cold.") and not tab.is_visible("1 question for you")
}
