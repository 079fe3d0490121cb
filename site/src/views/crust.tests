import test_tabs { css, open_tab }
import ../rules/helpers { finish, mix, pour, scrape, spill, temperature, wash_out, weigh }
import ./pupil { add, after_usual_mix, balance, told }

with test_tabs

test "crust goes to the leftovers, unless the pupil says otherwise" {
  tab = after_usual_mix([])
  add(tab, "Take out crust", 2, [("Weight", "10")])
  expect told(tab) == ["Took 10 g of crust out of jar A, and put it in the leftovers."]
  expect balance(tab) == "40 g, 50 g, 0 g, 10 g, 0 g, 100 g"
}

test "where crust went is saved, and its form opens with it" {
  (choice, went, figures) = each(
    ("My leftovers", "put it in the leftovers", "40 g, 50 g, 0 g, 10 g, 0 g, 100 g"),
    ("Back in the bag", "put it back in the bag", "50 g, 50 g, 0 g, 0 g, 0 g, 100 g"),
    ("Thrown away", "threw it away", "40 g, 50 g, 0 g, 0 g, 10 g, 100 g"),
  )
  written = "Took 10 g of crust out of jar A, and {went}."
  tab = after_usual_mix([])
  add(tab, "Take out crust", 2, [("Weight", "10"), ("Where it went", choice)])
  tab.reload()
  tab.click("Change: {written}")
  tab.click("Save")
  expect told(tab) == [written] and balance(tab) == figures and tab.count(css(".question")) == 0
}

test "the judges' note still counts crust that's back in the bag as powder used" {
  set_time_limit(2m)
  tab = after_usual_mix([
    (2, scrape(1, "10 g", destination: :bag)),
    (20, finish(1, 1, "13 g", "30 mm")),
  ])
  tab.click("My entry")
  expect tab.has_text(
    css(".ledger"),
    "Took 10 g of crust out of jar A, and put it back in the bag.",
  )
  expect tab.texts(css(".summary")) == [
    "The diary takes 60 g from the 100 g of alum that was issued. "
      + "All 13 g of the crystal can be traced to that powder, and is 21.6% of it. "
      + "In all, 10 g of crust went back in the bag.",
  ]
}

test "tidying up after the final crystal changes neither its share nor the yield" {
  set_time_limit(2m)
  tab = open_tab("/")
  add(tab, "Mix in alum", 1, [("Powder", "100"), ("Water", "200"), ("Temperature", "60")])
  add(tab, "Final crystal", 5, [
    ("Weight", "20"), ("Length", "30"), ("Width", "30"), ("Height", "30"),
  ])
  add(tab, "Take out crust", 5, [("Weight", "58"), ("Where it went", "Back in the bag")])
  tab.click("My entry")
  expect tab.texts(css(".summary")) == [
    "The diary takes 100 g from the 100 g of alum that was issued. "
      + "All 20 g of the crystal can be traced to that powder, and is 20% of it. "
      + "In all, 58 g of crust went back in the bag.",
  ]
  expect tab.texts(css(".results dt + dd")) == ["20 g", "20%", "Day 5"]
  expect balance(tab) == "58 g, 22 g, 20 g, 0 g, 0 g, 100 g"
}

test "crust that's mixed again from the bag counts just once" {
  set_time_limit(2m)
  (powder, used, share) = each(("30 g", "80 g", "15%"), ("4 g", "60 g", "20%"))
  tab = after_usual_mix([
    (2, scrape(1, "10 g", destination: :bag)),
    (2, mix(2, powder, "200 ml")),
    (20, finish(1, 1, "12 g", "30 mm")),
  ])
  tab.click("My entry")
  expect tab.texts(css(".summary")) == [
    "The diary takes {used} from the 100 g of alum that was issued. "
      + "All 12 g of the crystal can be traced to that powder, and is {share} of it. "
      + "In all, 10 g of crust went back in the bag.",
  ]
}

test "the sheet is drawn though all the alum is back in the bag" {
  set_time_limit(2m)
  tab = after_usual_mix([
    (41, temperature(1, "20 celsius")),
    (81, scrape(1, "60 g", destination: :bag)),
    (81, finish(1, 1, "0.3 g", "7 mm")),
  ])
  tab.click("My entry")
  expect tab.texts(css(".summary")) == [
    "The diary takes 60 g from the 100 g of alum that was issued. "
      + "Of the crystal's 0.3 g, 0 g can be traced to that powder, and is 0% of it. "
      + "The other 0.3 g is put down to the scales. "
      + "In all, 60 g of crust went back in the bag.",
  ]
}

const washed = "Washed out jar A, and threw its crust away."

test "a jar that's washed out is saved and shown with no weight" {
  set_time_limit(2m)
  tab = after_usual_mix([(8, pour(1, 2, "100 percent"))])
  add(tab, "Take out crust", 8, [("From", "Jar A"), ("Where it went", "Thrown away")])
  tab.reload()
  tab.click("Change: {washed}")
  expect tab.value("Weight") == ""
  tab.click("Save")
  expect told(tab).last() == washed and tab.count(css(".question")) == 0
  expect balance(tab) == "40 g, 48 g, 0 g, 0 g, 12 g, 100 g"

  tab.click("My entry")
  expect tab.texts(css(".ledger td")).has(washed)
}

test "a jar that's washed out with liquid in it is asked about, and keeps its alum once answered" {
  set_time_limit(2m)
  tab = after_usual_mix([])
  add(tab, "Take out crust", 8, [("Where it went", "Thrown away")])
  untouched = "40 g, 60 g, 0 g, 0 g, 0 g, 100 g"
  expect tab.is_visible("Is a pour or a spill missing from the diary?")
    and balance(tab) == untouched
  tab.click("It's right as it is")
  tab.click("Keep it")
  expect tab.is_visible("Kept as you wrote it.") and balance(tab) == untouched

  tab.click("My entry")
  expect tab.texts(css(".doubts li")) == [
    "Day 8: {washed} The diary still has liquid in jar A, so we can't tell how much crust went. "
      + "The pupil says that it's right.",
  ]
}

test "the form says when Weight may be blank, and needs it for crust that's kept" {
  tab = after_usual_mix([])
  tab.click("Take out crust")
  expect tab.has_text(css(".editor"), "choose “Thrown away” and leave Weight blank")
  tab.type("Where it went", "Thrown away")
  expect tab.attribute("Weight", "placeholder") == "optional"

  tab.type("Where it went", each("My leftovers", "Back in the bag"))
  expect tab.attribute("Weight", "placeholder") == ""
  tab.click("Add to diary")
  expect tab.is_visible("“Weight” needs a number.") and told(tab).is_empty()
  tab.type("Weight", "1")
  tab.click("Add to diary")
  expect told(tab).size == 1
}

test "the form says to weigh or move a crystal before washing out" {
  tab = after_usual_mix([])
  tab.click("Take out crust")
  expect tab.has_text(css(".editor"), "Weigh or move any crystal before you wash it out.")
}

test "a crystal from a fresh batch can't have what was washed out" {
  set_time_limit(2m)
  tab = after_usual_mix([
    (31, spill(1, "100 percent")),
    (31, wash_out(1)),
    (31, mix(1, "20 g", "50 ml")),
    (32, weigh(1, 1, "0.2 g")),
    (41, finish(1, 1, "38 g", "35 mm")),
  ])
  tab.click("My entry")
  expect tab.texts(css(".verdict")) == ["The diary doesn't account for this weight"]
  expect tab.has_text(css(".summary"), "entered as 38 g, but only 20 g can be traced to it.")
  expect balance(tab) == "20 g, 0 g, 20 g, 0 g, 60 g, 100 g"
}

// This is how the page saved a diary before crust had a choice.
const saved_before = `{"contest":{"issued":100000,"solubility":[`
  + `{"temperature":20000,"dissolves":12000},{"temperature":60000,"dissolves":58000}],`
  + `"room_temperature":20000,"daily_evaporation":5000,"fastest_growth":5000},"diary":{"entries":[`
  + `{"id":1,"writing":{"date":"2027-03-01","event":{"mix":{"jar":1,"source":"bag",`
  + `"powder":{"written":"60","unit":"g"},"water":{"written":"400","unit":"ml"},`
  + `"temperature":{"written":"60","unit":"celsius"}}},"note":""},"answers":[]},`
  + `{"id":2,"writing":{"date":"2027-03-02","event":{"scrape":{"jar":1,`
  + `"weight":{"written":"13.7","unit":"g"}}},"note":""},`
  + `"answers":[{"topic":"growth","reason":"It was cold.",`
  + `"finding":"The water in jar A holds on to its alum, so we'd expect 13.1 g at most."}]}],`
  + `"next_id":3},"cover":{"pupil":"","class_name":"","crystal_name":"","note":""},`
  + `"is_example":false}`

test "an older diary's crust is in the leftovers, and its answer stands until that's changed" {
  tab = open_tab("/")
  tab.store(:unsent, "crystal-notebook", saved_before)
  tab.reload()
  kept = "40 g, 46.3 g, 0 g, 13.7 g, 0 g, 100 g"
  expect balance(tab) == kept and tab.is_visible("Kept as you wrote it.")

  tab.click("Change: Took 13.7 g of crust out of jar A, and put it in the leftovers.")
  tab.type("Where it went", "Thrown away")
  tab.click("Save")
  expect balance(tab) == "40 g, 46.3 g, 0 g, 0 g, 13.7 g, 100 g"
  expect tab.is_visible("1 question for you") and not tab.is_visible("Kept as you wrote it.")

  tab.click("Undo")
  expect balance(tab) == kept and tab.is_visible("Kept as you wrote it.")
  expect tab.is_visible("It was cold.") and not tab.is_visible("1 question for you")
}
