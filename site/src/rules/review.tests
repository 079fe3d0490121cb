import ./event { Event }
import ./helpers { diary_of, mix, top_up, weigh }
import ./ledger { Label }

fn reviewed(events: [(Int, Event)]) -> Review { Review(Contest {}, diary_of(events).in_order()) }

test "an entry that's written late is followed on its own day" {
  review = reviewed([(12, weigh(1, 1, "30 g")), (2, mix(1, "50 g", "200 ml"))])
  expect review.steps.map(step => (step.day, step.after.alum_in(1))) == [(1, 50_000), (11, 20_000)]
  expect review.open_questions() == 0
}

test "a date far in the future is questioned" {
  review = reviewed([(1, top_up(1, "5 ml")), (46, top_up(1, "5 ml")), (900_046, top_up(1, "5 ml"))])
  expect review.steps.flat_map(step => step.questions.map(it => it.doubt)) == [:long_gap(900_000)]
}

// The jar starts just saturated. In twenty days it may lose 100 ml, which releases 12 g.
fn after_drying(events: [Event]) -> Review {
  reviewed([(1, mix(1, "24 g", "200 ml"))] + events.map(event => (21, event)))
}

test "a crystal can be weighed after its liquid has been poured away" {
  away = helpers.spill(1, "100 percent")
  review = after_drying([away, weigh(1, 1, "9 g"), helpers.scrape(1, "2 g")])
  expect review.open_questions() == 0
  expect review.steps.map(step => step.after.ledger.at(:lost)) == [0, 24_000, 15_000, 13_000]

  too_much = after_drying([away, weigh(1, 1, "9 g"), weigh(2, 1, "4 g")])
  expect too_much.steps[3].questions.map(it => it.doubt) == [:impossible_growth(1, 3000)]
}

test "the same drying can't grow a crystal in two jars" {
  across = helpers.pour(1, 2, "100 percent")
  expect after_drying([across, weigh(2, 2, "3 g"), weigh(1, 1, "9 g")]).open_questions() == 0
  expect after_drying([across, weigh(2, 2, "9 g"), weigh(1, 1, "9 g")]).open_questions() == 1
  expect after_drying([across, weigh(1, 1, "9 g"), weigh(2, 2, "9 g")]).open_questions() == 1
}

// A few jars and awkward numbers make generated events meet each other.
type Few = Label where it <= 3
type Pick = Int where 0 <= it < 12
data Jotting { kind: Pick, number: Pick, day: u8, jar: Few, crystal: Few }

const numbers: List<Text> = [
  "20", "50", "3.333", "100", "0.7", "250", "12.5", "0", "-4", "68", "0.001", "999999",
]

fn Jotting.event(self) -> Event {
  number = numbers[@number]
  match @kind {
    0 => mix(@jar, "{number} g", "150 ml")
    1 => weigh(@crystal, @jar, "{number} g")
    2 => helpers.redissolve(@crystal, @jar)
    3 => helpers.pour(@jar, @jar % 3 + 1, "{number} percent", with_solids: @crystal == 1)
    4 => helpers.spill(@jar, "{number} ml")
    5 => helpers.scrape(@jar, "{number} g")
    6 => helpers.reuse(@jar, "{number} g")
    7 => top_up(@jar, "{number} litres")
    8 => helpers.level(@jar, "{number} ml")
    9 => helpers.temperature(@jar, "{number} celsius")
    10 => helpers.spill_powder("{number} oz")
    else => helpers.finish(@crystal, @jar, "{number} kg", "{number} inches")
  }
}

test "any diary can be followed, and the figures that are shown add up" (jottings: List<Jotting>) {
  for step in reviewed(jottings.map(it => (Int(it.day), it.event()))).steps {
    totals = step.after.ledger.totals()
    expect totals.rounded().sum() == 100_000
    expect step.after.jars.keys().sum(jar => step.after.alum_in(jar)) == totals.jars
    expect step.after.crystals.keys().sum(it => step.after.ledger.at(:crystal(it)))
      == totals.crystals
    expect step.after.jars.all((_, jar) => 0 <= jar.least_water <= jar.water)
  }
}
