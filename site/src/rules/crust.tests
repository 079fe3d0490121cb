// Where crust went. Every diary begins with the usual mix.
import ./event { Destination, Event, Mix }
import ./helpers {
  doubts, entered, expect_limit, finish, level, mix, move, pour, redissolve, scrape, spill,
  spill_powder, temperature, top_up, wash_out, weigh, with_usual_mix, wrote,
}
import ./ledger { Totals }
import ./outcome { Verdict, outcome_of }

test "crust is counted where it went" {
  (destination, totals): (Destination, Totals) = each(
    (:leftovers, Totals { bag: 40_000, jars: 50_000, leftovers: 10_000 }),
    (:bag, Totals { bag: 50_000, jars: 50_000 }),
    (:lost, Totals { bag: 40_000, jars: 50_000, lost: 10_000 }),
  )
  review = with_usual_mix([(2, scrape(1, "10 g", destination: destination))])
  expect doubts(review) == [] and review.bench.ledger.totals() == totals
}

test "too much crust is questioned, wherever it went" (destination: Destination) {
  expect doubts(with_usual_mix([(2, scrape(1, "13.6 g", destination: destination))])) == []

  review = with_usual_mix([(2, scrape(1, "13.7 g", destination: destination))])
  expect doubts(review) == [:unlikely_growth(1, 13_100)]
  expect review.steps[1].questions[0].guesses.map(guess => guess.event)
    == [scrape(1, "13.7 mg", destination: destination)]
}

test "crust comes off what a crystal could gain, wherever it went" (destination: Destination) {
  expect_limit([(2, scrape(1, "10 g", destination: destination))], 20, 1, 13_900)
}

test "a moved crystal can't collect crust that was thrown away" {
  events = [
    (1, mix(2, "30 g", "200 ml")),
    (11, move(1, 1, 2)),
    (11, scrape(1, "10 g", destination: :lost)),
  ]
  expect_limit(events, 20, 2, 25_900)
  expect entered(events, 20, 2, each("25.9 g", "26 g")).bench.ledger.at(:lost) == 10_000
}

test "crust that was thrown away doesn't come back with a spill's estimate" {
  events = [(11, scrape(1, "10 g", destination: :lost)), (11, spill(1, "50 percent"))]
  expect_limit(events, 11, 1, 8500)
}

test "crust in the bag can be mixed or lost like the rest" {
  returned = (2, scrape(1, "10 g", destination: :bag))
  mixed = with_usual_mix([returned, (3, mix(2, "50 g", "200 ml"))])
  expect doubts(mixed) == [] and mixed.bench.ledger.totals() == Totals { jars: 100_000 }

  lost = with_usual_mix([returned, (3, spill_powder("50 g"))])
  expect doubts(lost) == [] and lost.bench.ledger.totals() == Totals { jars: 50_000, lost: 50_000 }
  expect doubts(with_usual_mix([returned, (3, mix(2, "50.6 g", "200 ml"))]))
    == [:not_enough(:bag, 50_000)]
}

test "too much crust puts no more in the bag than its jar had" {
  review = with_usual_mix([(2, scrape(1, "1 kg", destination: :bag))])
  expect review.bench.ledger.totals() == Totals { bag: 100_000 }
}

// By day 81, all of jar A's water may have dried up. The temperature breaks the long silence.
fn dried(later: [Event]) -> List<(Int, Event)> {
  [(41, temperature(1, "20 celsius"))] + later.map(event => (81, event))
}

test "a crystal that's redissolved and goes round by the bag is never new powder" {
  round = [
    weigh(1, 1, "30 g"),
    redissolve(1, 1),
    scrape(1, "30 g", destination: :bag),
    mix(1, "30 g", "50 ml"),
  ]
  events = dried(round[..] + round[..] + round[..])
  review = entered(events, 120, 1, "60 g")
  expect review.bench.ledger.out_of_bag() == 60_000 and review.bench.bag.new_powder_mixed == 60_000

  // The scales get no half gram beyond the powder that was mixed.
  expect outcome_of(review)?.accounted == 60_000
  expect outcome_of(entered(events, 120, 1, "60.1 g"))?.verdict == :unaccounted
}

test "only what a mix takes beyond the crust in the bag is new powder" {
  (powder, mixed) = each(("4 g", 60_000), ("10 g", 60_000), ("25 g", 75_000), ("50 g", 100_000))
  events = [(2, scrape(1, "10 g", destination: :bag)), (3, mix(2, powder, "200 ml"))]
  expect with_usual_mix(events).bench.bag.new_powder_mixed == mixed
}

test "a crystal with all the rest keeps its half gram, wherever the crust went" (
  destination: Destination,
) {
  events = dried([scrape(1, "25 g", destination: destination)])
  expect outcome_of(entered(events, 81, 1, "35.5 g"))?.verdict == :possible
  expect outcome_of(entered(events, 81, 1, "35.6 g"))?.verdict == :unaccounted
}

test "washing out a drained jar loses what was left in it" {
  events = [(8, pour(1, 2, "100 percent")), (8, wash_out(1))]
  expect doubts(with_usual_mix(events)) == []
  expect with_usual_mix(events).bench.ledger.totals()
    == Totals { bag: 40_000, jars: 48_000, lost: 12_000 }
  expect_limit(events, 15, 2, 8900)
}

test "a crystal that left before the washing out keeps what it could have gained" {
  events = [(8, pour(1, 2, "100 percent")), (8, move(1, 1, 2)), (8, wash_out(1))]
  expect_limit(events, 15, 2, 20_900)
  expect entered(events, 15, 2, "20.9 g").bench.ledger.totals()
    == Totals { bag: 40_000, jars: 39_100, crystals: 20_900 }
}

test "washing out a jar that has any liquid is questioned, and moves nothing" {
  earlier: List<(Int, Event)> = each([], [(8, pour(1, 2, "99.999 percent"))], dried([]))
  review = with_usual_mix(earlier + [(42, wash_out(1))])
  step = review.steps[review.steps.size - 1]
  expect doubts(review) == [:not_drained(1)] and step.questions[0].guesses == []
  expect step.after == step.before
}

test "an empty jar can be washed out" {
  review = with_usual_mix([(2, wash_out(2))])
  expect doubts(review) == [] and review.bench.ledger.at(:lost) == 0
}

// The level rules out the drying that the crust needs, but is believed only if the mix finds alum.
test "where crust went doesn't change its question by way of a later mix and level" (
  destination: Destination,
) {
  warm = wrote("40 celsius")
  review = with_usual_mix([
    (11, scrape(1, "17 g", destination: destination)),
    (11, :mix(Mix { jar: 1, source: :leftovers, powder: wrote("17 g"), temperature: warm })),
    (11, level(1, "470 ml")),
  ])
  expect review.steps[1].questions.map(it => it.doubt) == [:unlikely_growth(1, 12_500)]
}

// By day 31, drying may have left 18 g more in jar A than the 12 g that a spill leaves there.
fn emptied_by(emptying: Event) -> List<(Int, Event)> {
  [(31, spill(1, "100 percent")), (31, emptying)]
}

test "a fresh batch in a jar that was washed out has only its own alum" {
  afresh = emptied_by(wash_out(1)) + [(31, mix(1, "20 g", "50 ml")), (32, weigh(1, 1, "0.2 g"))]
  (weight, side, verdict): (Str, Str, Verdict) = each(
    ("38 g", "35 mm", :unaccounted),
    ("20.5 g", "30 mm", :possible),
    ("20.6 g", "30 mm", :unaccounted),
  )
  review = with_usual_mix(afresh + [(41, finish(1, 1, weight, side))])
  expect outcome_of(review)?.verdict == verdict and outcome_of(review)?.accounted == 20_000
  expect review.bench.ledger.at(:lost) == 60_000
}

test "an emptied jar with no fresh batch has nothing for a crystal or for crust" {
  emptied = emptied_by(each(wash_out(1), spill(1, "100 percent", with_solids: true)))
  grown = entered(emptied, 40, 1, "18 g")
  expect outcome_of(grown)?.verdict == :unaccounted
  expect grown.bench.ledger.totals() == Totals { bag: 40_000, lost: 60_000 }

  scraped = with_usual_mix(emptied + [(32, scrape(1, "18 g"))])
  expect doubts(scraped).last() == :not_enough(:jar(1), 0)
  expect scraped.bench.ledger.totals() == Totals { bag: 40_000, lost: 60_000 }
}

test "a washed-out jar gets nothing back from the jar with its liquid, where that can still grow" {
  events = [(21, pour(1, 2, "100 percent")), (21, wash_out(1))]
  review = entered(events, 30, 1, "12 g")
  expect outcome_of(review)?.verdict == :unaccounted
  expect review.bench.alum_in(2) == 48_000 and review.bench.ledger.at(:lost) == 12_000
  expect_limit(events, 21, 2, 12_500)
}

test "a crystal that's taken out between the spill and the washing out has all that dried" {
  events = [spill(1, "100 percent"), move(1, 1, none), wash_out(1)].map(event => (31, event))
  review = entered(events, 31, 1, "30 g")
  expect outcome_of(review)?.verdict == :possible and review.bench.ledger.at(:lost) == 30_000
}

// Jar A is fed from B before it's emptied, and from C afterwards. The top-up would dissolve all
// that C's drying released, so only A's own solid could explain a crystal.
test "solid that was washed out doesn't explain a crystal that's weighed after a top-up" {
  others = [(1, mix(2, "12 g", "100 ml")), (1, mix(3, "24 g", "200 ml"))]
  chores = [
    pour(2, 1, "100 percent"),
    spill(1, "100 percent"),
    wash_out(1),
    pour(3, 1, "100 percent"),
    top_up(1, "1 litres"),
  ]
  review = entered(others[..] + chores.map(event => (20, event)), 20, 1, "11 g")
  expect doubts(review) == [:unlikely_growth(1, 500)]
}
