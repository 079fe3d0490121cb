// Every diary begins with the usual mix, and its crystal weighs 20 g on day 20.
import ./event { Event }
import ./helpers { breakage, doubts, finish, mix, move, spill, topics, weigh, with_usual_mix }
import ./ledger { Totals }
import ./outcome { outcome_of }
import ./review { Review }

fn after_growing(events: [(Int, Event)]) -> Review {
  with_usual_mix([(20, weigh(1, 1, "20 g"))] + events)
}

fn next_day(events: [Event]) -> Review { after_growing(events.map(event => (21, event))) }

test "a piece goes where the pupil says, and the crystal grows on from what's left" {
  broken = (21, breakage(1, 1, "12 g", "8.5 g", :leftovers))
  expect after_growing([broken]).bench.ledger.totals()
    == Totals { bag: 40_000, jars: 39_500, crystals: 12_000, leftovers: 8500 }
  expect outcome_of(after_growing([broken, (24, finish(1, 1, "17.8 g", "30 mm"))]))?.verdict
    == :possible
  expect doubts(after_growing([broken, (24, finish(1, 1, "17.9 g", "30 mm"))]))
    == [:unlikely_growth(1, 17_800)]
}

test "a piece that goes back into the jar isn't new powder" {
  expect next_day([breakage(1, 1, "12 g", "8.5 g", :jar)]).bench.ledger.totals()
    == Totals { bag: 40_000, jars: 48_000, crystals: 12_000 }
}

test "a break's two weights are checked together, and later ones against what's left" {
  expect doubts(next_day([breakage(1, 1, "12 g", "15 g", :leftovers)]))
    == [:unlikely_growth(1, 24_500)]
  expect doubts(next_day([breakage(1, 1, "12 g", "2 g", :lost)])) == [:shrank(20_000)]

  broken = breakage(1, 1, "12 g", "8 g", :lost)
  expect doubts(next_day([broken, weigh(1, 1, "9 g")])) == []
  expect doubts(next_day([broken, weigh(1, 1, "8.9 g")])) == [:shrank(12_000)]
}

test "a blank piece is what's missing from the traced weight, or nothing" {
  review = next_day([breakage(1, 1, "12 g", none, :lost)])
  expect doubts(review) == []
  expect review.bench.ledger.totals()
    == Totals { bag: 40_000, jars: 40_000, crystals: 12_000, lost: 8000 }
  expect next_day([breakage(1, 1, "22 g", none, :lost)]).bench.ledger.totals()
    == Totals { bag: 40_000, jars: 38_000, crystals: 22_000 }
}

test "if a break has too little alum for both parts, what's left is traced first" {
  expect next_day([breakage(1, 1, "50 g", "30 g", :lost)]).bench.ledger.totals()
    == Totals { bag: 40_000, crystals: 50_000, lost: 10_000 }
}

test "breaking the entered crystal withdraws it, until there's a new final crystal" {
  broken = [finish(1, 1, "20 g", "30 mm"), breakage(1, 1, "12 g", "8.5 g", :leftovers)]
  expect outcome_of(next_day(broken)) is none
  expect outcome_of(next_day(broken[..] + [finish(1, 1, "12 g", "30 mm")]))?.verdict == :possible
}

test "breaking a crystal again and again gets it just half a gram" {
  emptied = spill(1, "100 percent", with_solids: true)
  once = [
    each(emptied, move(1, 1, none)),
    weigh(1, 1, "20 g"),
    breakage(1, 1, "15 g", "5.5 g", :lost),
  ]
  expect doubts(next_day(once[..] + [breakage(1, 1, "10 g", "5 g", :lost)])) == []
  again = next_day(once[..] + [breakage(1, 1, "10 g", "5.1 g", :lost)])
  expect topics(again) == [:growth]
}

test "a break is a weighing to a moved crystal" {
  moved = move(1, 1, 2)
  review = next_day([moved, breakage(1, 2, "14 g", "10 g", :leftovers)])
  expect doubts(review) == [] and review.bench.alum_in(1) == 36_000
  expect topics(next_day([moved, breakage(1, 1, "14 g", none, :lost)])) == [:whereabouts]
}

test "a crystal that's out can't grow its piece back" {
  events = [move(1, 1, none), breakage(1, 1, "12 g", none, :jar), weigh(1, 1, "13 g")]
  expect doubts(next_day(events)) == [:grew_while_out(12_500)]
}

fn guessed(events: [Event]) -> List<Event> {
  next_day(events).steps
    .flat_map(step => step.questions)
    .flat_map(it => it.guesses.map(guess => guess.event))
}

test "a slip in either of a break's weights is guessed, or in both" {
  (left, piece) = each(("12 g", "85 g"), ("12 kg", "8.5 g"), ("12 mg", "8.5 mg"))
  expect guessed([breakage(1, 1, left, piece, :lost)]).first()
    == breakage(1, 1, "12 g", "8.5 g", :lost)
}

test "a guess leaves a blank piece at what was traced before the slip" {
  fed = [mix(1, "30 g", "20 ml"), move(1, 1, 2), breakage(1, 2, "12 kg", none, :lost)]
  expect guessed(fed) == [breakage(1, 2, "12 g", none, :lost), breakage(1, 2, "12 mg", none, :lost)]
}
