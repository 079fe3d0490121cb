// What holds in any diary, however odd. These are drawn from jottings.tests.
import ./contest { Contest }
import ./diary { Writing }
import ./event { Destination, Event }
import ./helpers {
  breakage, day, diary_of, mix, move, pour, reviewed, scrape, shown, spill, usual_mix, wash_out,
  weigh,
}
import ./jottings { Drying, Few, Jotting, Jottings, Pick, numbers }
import ./ledger { Label }
import ./review { Review }

// Each stop has a jotting, and then the place that the crystal is moved to.
type Journey = List<(Jotting, Few?)> where it.size <= 6

// After the usual mix, `middle` comes between these jottings on day 11. Many of them share that
// day.
fn around(earlier: [Jotting], middle: [Event], later: [Jotting]) -> Review {
  reviewed(
    [usual_mix()]
      + earlier.map(it => (11 - Int(it.day % 3), it.event()))
      + middle.map(event => (11, event))
      + later.map(it => (11 + Int(it.day % 3), it.event()))
  )
}

// The ways to leave a jar with nothing in it.
fn emptyings(jar: Few) -> List<List<Event>> {
  other = jar % 3 + 1
  tipped: List<Event> = [
    spill(jar, "100 percent", with_solids: true),
    spill(jar, "999999 litres", with_solids: true),
    pour(jar, other, "100 percent", with_solids: true),
  ]
  drains = [spill(jar, "100 percent"), pour(jar, other, "100 percent")]
  tipped.map(it => [it].list())
    + drains.flat_map(drain => (tipped + [wash_out(jar)]).map(it => [drain, it].list()))
}

// Whether an event could put alum into a jar, other than by mixing it in.
fn feeds(event: Event, jar: Label) -> Bool {
  event.jars().last() == jar and event is :pour(_) | :weigh(_) | :breakage(_) | :redissolve(_)
}

test "any diary can be followed, and the figures that are shown add up" (jottings: List<Jotting>) {
  for step in reviewed(jottings.map(it => (Int(it.day), it.event()))).steps {
    totals = step.after.ledger.totals()
    expect totals.rounded().sum() == 100_000
    expect step.after.jars.keys().sum(jar => step.after.alum_in(jar)) == totals.jars
    expect step.after.crystals.keys().sum(it => step.after.ledger.at(:crystal(it)))
      == totals.crystals
    expect step.after.jars.all((_, jar) => 0 <= jar.least_water <= jar.water)
  }
}

test "an answer stands just while its question reads as it did, whatever else changes" (
  jottings: Jottings,
  extra: Jotting,
  drying: Drying,
) {
  var diary =
    diary_of([(0, mix(1, "60 g", "400 ml"))] + jottings.map(it => (Int(it.day), it.event())))
  while shown(Contest {}, diary).first_where(it => it.2.answer is none) is some((id, read, asked)) {
    diary.answer(id, asked.doubt.topic(), read, "About: {read}")
  }

  answered = shown(Contest {}, diary).map(it => (it.0, it.1))
  var changed = copy diary
  _ = changed.add(Writing { date: day(extra.day), event: extra.event() })
  other_rules = Contest { daily_evaporation: drying, fastest_growth: 100 + drying }
  for (id, read, asked) in shown(Contest {}, changed) + shown(other_rules, diary) {
    expect asked.answer == if answered.has((id, read)) { some("About: {read}") } else { none }
  }
}

test "in any diary, crust gets the same question and guesses wherever it went" (
  earlier: Jottings,
  later: Jottings,
  jar: Few,
  number: Pick,
) {
  asked = Destination.all.map(destination => {
    crust = scrape(jar, "{numbers[number]} g", destination: destination)
    around(earlier, [crust], later).steps[earlier.size + 1].questions
      .map(it => (it.finding, it.guesses.map(guess => guess.event.reading(:weight))))
  })

  expect asked[1] == asked[0] and asked[2] == asked[0]
}

test "in any diary, washing out a drained jar is a spill with its solids, less the question" (
  earlier: Jottings,
  later: Jottings,
  jar: Few,
) {
  drain = each(pour(jar, jar % 3 + 1, "100 percent"), spill(jar, "100 percent"))
  washed = around(earlier, [drain, wash_out(jar)], later)
  spilled = around(earlier, [drain, spill(jar, "100 percent", with_solids: true)], later)
  for at, step in washed.steps {
    expect step.after == spilled.steps[at].after
    expect step.questions == if at == earlier.size + 2 { [] } else { spilled.steps[at].questions }
  }
}

test "in any diary, a jar that's been emptied gives only the alum that's mixed in afterward" (
  earlier: Jottings,
  later: Jottings,
  jar: Few,
) {
  emptying = each(emptyings(jar))
  steps = around(earlier, emptying, later.filter(it => not feeds(it.event(), jar))).steps
  mixed_in = steps[earlier.size + emptying.size + 1..]
    .filter(step => step.entry.writing.event is :mix(_))
    .sum(step => step.after.alum_in(jar) - step.before.alum_in(jar))

  // Crystal 4 is new, and is said to weigh more than it can.
  greedy: List<Event> = each([weigh(4, jar, "1 kg")], [move(4, jar, 4), weigh(4, 4, "1 kg")])
  written = steps.map(step => (step.day, step.entry.writing.event))
  ledger = reviewed(written + greedy.map(event => (40, event))).bench.ledger
  expect ledger.at(:crystal(4)) <= mixed_in
}

test "in any diary, a crystal gains nothing from the jars that it leaves on the day it's weighed" (
  earlier: Jottings,
  journey: Journey,
  later: Jottings,
  jar: Few,
) {
  // Crystal 4 ends up in jar D, and no jotting mentions either.
  var middle: List<Event> = [each(weigh(4, jar, "2 g"), breakage(4, jar, "2 g", "1 g", :jar))]
  var place: Label? = jar
  for (jotting, next) in journey {
    middle.push(jotting.event())
    if next != place { middle.push(move(4, place, next)) }
    place = next
  }

  steps = around(earlier, middle + [move(4, place, 4)], later).steps
  written = steps.map(step => (step.day, step.entry.writing.event))
  expect reviewed(written + [(40, weigh(4, 4, "1 kg"))]).bench.ledger.at(:crystal(4))
    == steps[earlier.size + 1].after.ledger.at(:crystal(4))
}
