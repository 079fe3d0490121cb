import ./diary { Diary, Writing }
import ./event { Destination, Event, Fate }
import ./helpers {
  diary_of, doubts, doubts_at, level, mix, reviewed, rough_mix, top_up, topics, topics_at,
  usual_mix, weigh,
}
import ./ledger { Label }
import ./reading

test "an entry that's written late is followed on its own day" {
  review = reviewed([(12, weigh(1, 1, "30 g")), (2, mix(1, "50 g", "200 ml"))])
  expect review.steps.map(step => (step.day, step.after.alum_in(1))) == [(1, 50_000), (11, 20_000)]
  expect review.open_questions() == 0
}

test "a date far in the future is questioned" {
  review = reviewed([(1, top_up(1, "5 ml")), (46, top_up(1, "5 ml")), (900_046, top_up(1, "5 ml"))])
  expect doubts(review) == [:long_gap(900_000)]
}

test "so is a silence of 46 days" {
  expect doubts(reviewed([(1, top_up(1, "5 ml")), (47, top_up(1, "5 ml"))])) == [:long_gap(46)]
}

// The jar starts just saturated. In twenty days it may lose 100 ml, which releases 12 g.
fn after_drying(events: [Event]) -> Review {
  reviewed([(1, mix(1, "24 g", "200 ml"))] + events.map(event => (21, event)))
}

test "a crystal can be weighed after its liquid has been poured away" {
  away = helpers.spill(1, "100 percent")
  review = after_drying([away, weigh(1, 1, "9 g"), helpers.scrape(1, "2 g")])
  expect review.open_questions() == 0
  expect review.steps.map(step => step.after.ledger.at(:lost)) == [0, 24_000, 15_000, 13_000]

  too_much = after_drying([away, weigh(1, 1, "9 g"), weigh(2, 1, "4 g")])
  expect doubts_at(too_much.steps[3]) == [:impossible_growth(1, 3000)]
}

test "the same drying can't grow a crystal in two jars" {
  across = helpers.pour(1, 2, "100 percent")
  expect after_drying([across, weigh(2, 2, "3 g"), weigh(1, 1, "9 g")]).open_questions() == 0
  expect after_drying([across, weigh(2, 2, "9 g"), weigh(1, 1, "9 g")]).open_questions() == 1
  expect after_drying([across, weigh(1, 1, "9 g"), weigh(2, 2, "9 g")]).open_questions() == 1
}

test "a crystal can be weighed after its liquid has been poured into water" {
  thinned = [top_up(2, "200 ml"), helpers.pour(1, 2, "100 percent")]
  review = after_drying(thinned + [weigh(1, 1, "9 g"), helpers.scrape(1, "3 g")])
  expect review.open_questions() == 0 and review.bench.alum_in(2) == 12_000
  expect after_drying(thinned + [weigh(1, 1, "12.5 g")]).bench.alum_in(2) == 12_000
  expect doubts_at(after_drying(thinned + [weigh(1, 1, "12.6 g")]).steps[3])
    == [:impossible_growth(1, 12_000)]
}

test "nor can the same drying be used twice by way of a scrape, a pour or a third jar" {
  across = helpers.pour(1, 2, "100 percent")
  late = weigh(1, 1, "9 g")
  expect after_drying([across, helpers.scrape(2, "9 g"), late]).open_questions() == 1
  onward = helpers.pour(2, 3, "50 percent")
  expect after_drying([across, onward, weigh(3, 3, "6 g"), late]).open_questions() == 1

  // Two jars release 24 g between them, so there isn't enough for three crystals of 9 g. It's jar
  // A's drying that would be used twice.
  both = [(1, mix(1, "24 g", "200 ml")), (1, mix(3, "24 g", "200 ml"))]
  later = [across, weigh(2, 2, "9 g"), helpers.pour(3, 2, "100 percent"), late, weigh(3, 3, "9 g")]
  expect doubts(reviewed(both + later.map(event => (21, event)))) == [:impossible_growth(1, 3500)]
}

test "two jars that are poured into the same water each keep what grew in them" {
  both = [(1, mix(1, "24 g", "200 ml")), (1, mix(3, "24 g", "200 ml")), (21, top_up(2, "1 litres"))]
  poured = [helpers.pour(1, 2, "100 percent"), helpers.pour(3, 2, "100 percent")]
  later = poured[..] + [weigh(1, 1, "12 g"), weigh(3, 3, "12 g")]
  expect doubts(reviewed(both + later.map(event => (21, event)))).is_empty()
}

test "a crystal can be weighed after its liquid has been poured off and then thrown away" {
  (across, away) = (helpers.pour(1, 2, "100 percent"), helpers.spill(2, "100 percent"))
  grown = weigh(1, 1, "9 g")
  expect after_drying([across, away, grown]).open_questions() == 0
  expect after_drying([level(1, "107 ml"), across, away, grown]).open_questions() == 0
  expect after_drying([across, grown, away]).open_questions() == 0
}

test "a crystal can be weighed after its liquid is filtered and topped up, with no level" {
  (out, back) = (helpers.pour(1, 2, "100 percent"), helpers.pour(2, 1, "100 percent"))
  chores = [out, back, top_up(1, "200 ml")]
  expect doubts(after_drying(chores[..] + [weigh(1, 1, "12 g")])) == []
  expect topics(after_drying(chores[..] + [weigh(1, 1, "12.6 g")])) == [:growth]
}

test "solid that a spill left behind can be weighed in the jar that it's then tipped into" {
  chores = [helpers.spill(1, "50 percent"), helpers.pour(1, 2, "100 percent", with_solids: true)]
  expect doubts(after_drying(chores[..] + [weigh(1, 2, "12 g")])) == []
  expect topics(after_drying(chores[..] + [weigh(1, 2, "12.6 g")])) == [:growth]
}

// By day 20, jar A's drying may have left 11.4 g solid, on top of the 12 g from its cooling.
fn on_day_twenty(earlier: [(Int, Event)], events: [Event]) -> List<Doubt> {
  doubts(reviewed([usual_mix()] + earlier + events.map(event => (20, event))))
}

test "solid that drying left in one jar can't be weighed in another, after a pour and a top-up" {
  damp = [(1, top_up(2, "10 ml"))]
  thinned = [helpers.pour(1, 2, "100 percent"), top_up(2, "1000 ml")]
  final = helpers.finish(1, 2, "11 g", "30 mm")
  expect on_day_twenty(damp, thinned[..] + [final]) == [:unlikely_growth(2, 500)]
  expect on_day_twenty(damp, thinned[..] + [helpers.scrape(2, "11 g")])
    == [:unlikely_growth(2, 500)]

  tipped = [helpers.spill(1, "50 percent"), helpers.pour(1, 2, "100 percent", with_solids: true)]
  expect on_day_twenty(damp, tipped[..] + [top_up(2, "1000 ml"), weigh(1, 2, "5 g")])
    == [:unlikely_growth(2, 500)]
}

test "with no top-up it still can, though that jar is then warmed" {
  warmed = [helpers.pour(1, 2, "100 percent"), helpers.temperature(2, "30 celsius")]
  expect on_day_twenty([(1, top_up(2, "10 ml"))], warmed[..] + [weigh(1, 2, "11.9 g")]) == []
}

test "and it can be weighed in its own jar, however its liquid went out and came back" {
  way_back: List<Event> = each(
    [helpers.pour(2, 1, "100 percent")],
    [helpers.pour(2, 3, "100 percent"), helpers.pour(3, 1, "100 percent")],
    [helpers.pour(2, 1, "50 percent"), helpers.pour(2, 1, "100 percent")],
  )
  chores = [helpers.pour(1, 2, "100 percent")] + way_back[..] + [top_up(1, "1000 ml")]
  expect on_day_twenty([], chores[..] + [helpers.finish(1, 1, "23 g", "30 mm")]) == []
  expect on_day_twenty([], chores[..] + [weigh(1, 1, "24 g")]) == [:unlikely_growth(1, 23_900)]
}

// Jar B starts saturated, so its own drying may have left 11.4 g too.
test "a jar that's poured into and topped up keeps its own solid, and gives it only once" {
  (before, own): (List<Event>, Int) = each(
    ([], 11_400),
    ([helpers.spill(2, "100 percent")], 11_400),
    ([helpers.spill(2, "100 percent", with_solids: true)], 0),
    ([helpers.pour(2, 3, "100 percent"), helpers.scrape(3, "11.9 g")], 0),
  )
  saturated = [(1, mix(2, "24 g", "200 ml"))]
  chores = before[..] + [helpers.pour(1, 2, "100 percent"), top_up(2, "1000 ml")]
  grown = weigh(1, 2, "{own + 500} mg")
  expect on_day_twenty(saturated, chores[..] + [grown]) == []
  expect on_day_twenty(saturated, chores[..] + [weigh(1, 2, "{own + 600} mg")])
    == [:unlikely_growth(2, own + 500)]
  expect on_day_twenty(saturated, chores[..] + [grown, weigh(2, 2, "0.1 g")])
    == [:unlikely_growth(2, 0)]
}

test "what has been counted as crystal doesn't come back, whatever else is there to take" {
  counted = [helpers.pour(1, 2, "100 percent"), weigh(2, 2, "9 g")]
  other: List<Event> = each(
    [helpers.spill(2, "100 percent"), helpers.spill_powder("20 g")],
    [mix(2, "40 g", "100 ml")],
  )
  expect doubts(after_drying(counted[..] + other + [weigh(1, 1, "9 g")]))
    == [:impossible_growth(1, 3500)]
}

test "alum comes back through a second pour, and then can't grow where it was poured" {
  onward: List<Event> = [
    helpers.pour(1, 2, "100 percent"), helpers.pour(2, 3, "100 percent"),
    weigh(1, 1, "20 g"), weigh(2, 3, "10 g"),
  ]
  steps = reviewed([usual_mix()] + onward.map(event => (20, event))).steps
  expect steps[..4].flat_map(doubts_at) == [] and steps[3].after.alum_in(3) == 40_000
  expect doubts_at(steps[4]) == [:unlikely_growth(3, 3900)]
}

// The jar's 24 g and 200 ml make 213.7 ml of liquid, so these levels show that it hasn't dried.
test "a level rules out drying, though it's read after the weighing, a pour or a spill" {
  grown = weigh(1, 1, "6 g")
  events: List<Event> = each(
    [grown, level(1, "213 ml")],
    [helpers.pour(1, 2, "100 percent"), level(2, "213 ml"), grown],
    [helpers.spill(1, "50 percent"), level(1, "106 ml"), grown],
  )
  expect topics(after_drying(events)) == [:growth]
}

test "a level says nothing of what came before it if it's a slip, a small part or a day late" {
  grown = weigh(1, 1, "6 g")
  expect topics(after_drying([grown, level(1, "1600 ml")])) == [:liquid]
  for portion in ["51 percent", "100 ml"] {
    expect after_drying([grown, helpers.spill(1, portion), level(1, "104 ml")]).open_questions()
      == 0
  }

  expect doubts(reviewed([(1, mix(1, "24 g", "200 ml")), (21, grown), (22, level(1, "213 ml"))]))
    == []
}

test "a later level allows the drying that it shows, whatever was added before it" {
  // The 150 ml that's left in the morning releases 6 g, and makes 160.3 ml of liquid.
  fed: List<Event> = [mix(1, "12 g", "100 ml", "20 celsius"), level(1, "267.1 ml")]
  expect after_drying([weigh(1, 1, "6.5 g")] + fed).open_questions() == 0
  expect topics(after_drying([weigh(1, 1, "6.6 g")] + fed)) == [:growth]
}

test "alum that comes today can't have grown this morning, in a jar that was nearly dry" {
  damp = (1, top_up(1, "5 ml"))
  grown = (2, weigh(1, 1, "95 g"))
  expect doubts(reviewed([damp, (2, mix(1, "100 g", "1 litres")), grown]))
    == [:unlikely_growth(1, 500)]

  across = (2, helpers.pour(2, 1, "100 percent"))
  expect doubts(reviewed([damp, (2, mix(2, "100 g", "1 litres")), across, grown]))
    == [:unlikely_growth(1, 500)]
}

test "nor can a crystal that's redissolved today grow back in the water that came with it" {
  thinned = [weigh(1, 1, "12 g"), top_up(1, "1 litres"), helpers.redissolve(1, 1)]
  review = after_drying(thinned + [weigh(2, 1, "12 g")])
  expect doubts(review) == [:unlikely_growth(1, 500)]
}

test "a crystal can be weighed after its jar has been drained and filled again" {
  (out, back) = (helpers.pour(1, 2, "100 percent"), helpers.pour(2, 1, "100 percent"))
  chores: List<Event> = each([out, top_up(1, "200 ml")], [out, back, top_up(1, "200 ml")])

  // The level leaves 100 ml of water, so 12 g is solid before anything is poured.
  before = [level(1, "106.857 ml")] + chores
  expect doubts(after_drying(before + [weigh(1, 1, "12 g")])) == []
  expect topics(after_drying(before + [weigh(1, 1, "12.6 g")])) == [:growth]
}

test "but draining a jar doesn't turn today's powder into this morning's growth" {
  chores = [rough_mix(1, "20 g"), helpers.spill(1, "100 percent"), top_up(1, "1 litres")]
  review = after_drying([level(1, "106.857 ml")] + chores[..] + [weigh(1, 1, "12.6 g")])
  expect doubts(review) == [:unlikely_growth(1, 12_500)]
}

// A few jars and awkward numbers make generated events meet each other.
type Few = Label where it <= 3
type Pick = Int where 0 <= it < 12
type Kind = Int where 0 <= it < 18
data Jotting { kind: Kind, number: Pick, day: u8, jar: Few, crystal: Few }

const numbers: List<Text> = [
  "20", "50", "3.333", "100", "0.7", "250", "12.5", "0", "-4", "68", "0.001", "999999",
]

fn Jotting.event(self) -> Event {
  number = numbers[@number]
  match @kind {
    0 => mix(@jar, "{number} g", "150 ml")
    1 => weigh(@crystal, @jar, "{number} g")
    2 => helpers.redissolve(@crystal, @jar)
    3 => helpers.pour(@jar, @jar % 3 + 1, "{number} percent", with_solids: @crystal == 1)
    4 => helpers.spill(@jar, "{number} ml")
    5 => helpers.scrape(@jar, "{number} g", destination: Destination.all[@crystal - 1])
    6 => helpers.reuse(@jar, "{number} g")
    7 => top_up(@jar, "{number} litres")
    8 => level(@jar, "{number} ml")
    9 => helpers.temperature(@jar, "{number} celsius")
    10 => helpers.spill_powder("{number} oz")
    11 => helpers.move(@crystal, @jar, @jar % 3 + 1)
    12 => helpers.move(@crystal, @jar, none)
    13 => helpers.move(@crystal, none, @jar)
    14 => helpers.breakage(@crystal, @jar, "{number} g", none, Fate.all[@day % 3])
    15 => helpers.breakage(@crystal, @jar, "3 g", "{number} g", Fate.all[@day % 3])
    16 => helpers.wash_out(@jar)
    else => helpers.finish(@crystal, @jar, "{number} kg", "{number} inches")
  }
}

test "any diary can be followed, and the figures that are shown add up" (jottings: List<Jotting>) {
  for step in reviewed(jottings.map(it => (Int(it.day), it.event()))).steps {
    totals = step.after.ledger.totals()
    expect totals.rounded().sum() == 100_000
    expect step.after.jars.keys().sum(jar => step.after.alum_in(jar)) == totals.jars
    expect step.after.crystals.keys().sum(it => step.after.ledger.at(:crystal(it)))
      == totals.crystals
    expect step.after.jars.all((_, jar) => 0 <= jar.least_water <= jar.water)
  }
}

// Each question that's asked of a diary, by its entry's id and what the pupil reads.
fn shown(rules: Contest, diary: Diary) -> List<(Int, Text, Question)> {
  Review(rules, diary.in_order()).steps
    .flat_map(step => step.questions.map(it => (step.entry.id, it.finding, it)))
}

type Jottings = List<Jotting> where it.size <= 12

test "an answer stands just while its question reads as it did, whatever else changes" (
  jottings: Jottings,
  extra: Jotting,
  drying: Drying,
) {
  var diary =
    diary_of([(0, mix(1, "60 g", "400 ml"))] + jottings.map(it => (Int(it.day), it.event())))
  while shown(Contest {}, diary).first_where(it => it.2.answer is none) is some((id, read, asked)) {
    diary.answer(id, asked.doubt.topic(), read, "About: {read}")
  }

  answered = shown(Contest {}, diary).map(it => (it.0, it.1))
  var changed = copy diary
  _ = changed.add(Writing { date: helpers.day(extra.day), event: extra.event() })
  other_rules = Contest { daily_evaporation: drying, fastest_growth: 100 + drying }
  for (id, read, asked) in shown(Contest {}, changed) + shown(other_rules, diary) {
    expect asked.answer == if answered.has((id, read)) { some("About: {read}") } else { none }
  }
}

// After the usual mix, `middle` comes between these jottings on day 11. Many of them share that
// day.
fn around(earlier: [Jotting], middle: [Event], later: [Jotting]) -> Review {
  reviewed(
    [usual_mix()]
      + earlier.map(it => (11 - Int(it.day % 3), it.event()))
      + middle.map(event => (11, event))
      + later.map(it => (11 + Int(it.day % 3), it.event()))
  )
}

test "in any diary, crust gets the same question and guesses wherever it went" (
  earlier: Jottings,
  later: Jottings,
  jar: Few,
  number: Pick,
) {
  asked = Destination.all.map(destination => {
    crust = helpers.scrape(jar, "{numbers[number]} g", destination: destination)
    around(earlier, [crust], later).steps[earlier.size + 1].questions
      .map(it => (it.finding, it.guesses.map(guess => guess.event.reading(:weight))))
  })

  expect asked[1] == asked[0] and asked[2] == asked[0]
}

test "in any diary, washing out a drained jar is a spill with its solids, less the question" (
  earlier: Jottings,
  later: Jottings,
  jar: Few,
) {
  drain = each(helpers.pour(jar, jar % 3 + 1, "100 percent"), helpers.spill(jar, "100 percent"))
  washed = around(earlier, [drain, helpers.wash_out(jar)], later)
  spilled = around(earlier, [drain, helpers.spill(jar, "100 percent", with_solids: true)], later)
  for at, step in washed.steps {
    expect step.after == spilled.steps[at].after
    expect step.questions == if at == earlier.size + 2 { [] } else { spilled.steps[at].questions }
  }
}

// The ways to leave a jar with nothing in it.
fn emptyings(jar: Few) -> List<List<Event>> {
  other = jar % 3 + 1
  tipped: List<Event> = [
    helpers.spill(jar, "100 percent", with_solids: true),
    helpers.spill(jar, "999999 litres", with_solids: true),
    helpers.pour(jar, other, "100 percent", with_solids: true),
  ]
  drains = [helpers.spill(jar, "100 percent"), helpers.pour(jar, other, "100 percent")]
  tipped.map(it => [it].list())
    + drains.flat_map(drain => (tipped + [helpers.wash_out(jar)]).map(it => [drain, it].list()))
}

// Whether an event could put alum into a jar, other than by mixing it in.
fn feeds(event: Event, jar: Label) -> Bool {
  event.jars().last() == jar and event is :pour(_) | :weigh(_) | :breakage(_) | :redissolve(_)
}

test "in any diary, a jar that's been emptied gives only the alum that's mixed in afterward" (
  earlier: Jottings,
  later: Jottings,
  jar: Few,
) {
  emptying = each(emptyings(jar))
  steps = around(earlier, emptying, later.filter(it => not feeds(it.event(), jar))).steps
  mixed_in = steps[earlier.size + emptying.size + 1..]
    .filter(step => step.entry.writing.event is :mix(_))
    .sum(step => step.after.alum_in(jar) - step.before.alum_in(jar))

  // Crystal 4 is new, and is said to weigh more than it can.
  greedy: List<Event> =
    each([weigh(4, jar, "1 kg")], [helpers.move(4, jar, 4), weigh(4, 4, "1 kg")])
  written = steps.map(step => (step.day, step.entry.writing.event))
  ledger = reviewed(written + greedy.map(event => (40, event))).bench.ledger
  expect ledger.at(:crystal(4)) <= mixed_in
}

// Each stop has a jotting, and then the place that the crystal is moved to.
type Journey = List<(Jotting, Few?)> where it.size <= 6

test "in any diary, a crystal gains nothing from the jars that it leaves on the day it's weighed" (
  earlier: Jottings,
  journey: Journey,
  later: Jottings,
  jar: Few,
) {
  // Crystal 4 ends up in jar D, and no jotting mentions either.
  var middle: List<Event> = [
    each(weigh(4, jar, "2 g"), helpers.breakage(4, jar, "2 g", "1 g", :jar)),
  ]
  var place: Label? = jar
  for (jotting, next) in journey {
    middle.push(jotting.event())
    if next != place { middle.push(helpers.move(4, place, next)) }
    place = next
  }

  steps = around(earlier, middle + [helpers.move(4, place, 4)], later).steps
  written = steps.map(step => (step.day, step.entry.writing.event))
  expect reviewed(written + [(40, weigh(4, 4, "1 kg"))]).bench.ledger.at(:crystal(4))
    == steps[earlier.size + 1].after.ledger.at(:crystal(4))
}

test "a blank temperature is taken as the table's hottest, for the mix's question only" {
  expect doubts(reviewed([(1, rough_mix(1, "100 g", water: "10 ml"))])) == [:wont_dissolve(19_500)]
  expect doubts(reviewed([(1, rough_mix(1, "39.1 g", water: "10 ml"))])) == [:wont_dissolve(19_500)]
  expect doubts(reviewed([(1, rough_mix(1, "39 g", water: "10 ml"))])).is_empty()

  review = reviewed([(1, rough_mix(1, "50 g", water: "200 ml"))])
  expect review.open_questions() == 0 and review.bench.dissolved_in(1) == 24_000
}

test "blank water counts what the jar gets later that day" {
  powder = (1, rough_mix(1, "50 g"))
  across = (1, helpers.pour(2, 1, "100 percent"))
  expect doubts(reviewed([powder])) == [:no_water(1)]
  expect doubts(reviewed([powder, (1, top_up(1, "200 ml"))])).is_empty()
  expect doubts(reviewed([powder, (2, top_up(1, "200 ml"))])) == [:no_water(1)]
  expect doubts(reviewed([powder, (1, top_up(2, "200 ml"))])) == [:no_water(1)]
  expect doubts(reviewed([powder, (1, top_up(2, "200 ml")), across])).is_empty()
  expect doubts(reviewed([powder, (1, mix(1, "5 g", "200 ml"))])).is_empty()
  expect doubts(reviewed([powder, (1, level(1, "200 ml"))]))
    == [:no_water(1), :too_much_liquid(1, 0)]
}

test "blank water counts what's already in the jar" {
  expect doubts(reviewed([usual_mix(), (8, rough_mix(1, "10 g"))])).is_empty()
  cold = rough_mix(1, "30 g", temperature: "20 celsius")
  expect doubts(reviewed([(1, top_up(1, "100 ml")), (1, cold)])) == [:wont_dissolve(12_000)]
}

test "later water isn't counted for a mix that gives its own" {
  expect doubts(reviewed([(1, rough_mix(1, "100 g", water: "10 ml")), (1, top_up(1, "200 ml"))]))
    == [:wont_dissolve(19_500)]
}

test "water that's poured out and back is counted once" {
  out = (1, helpers.pour(1, 2, "100 percent"))
  back = (1, helpers.pour(2, 1, "100 percent"))
  expect doubts(reviewed([
    (1, rough_mix(1, "100 g")),
    (1, top_up(1, "10 ml")),
    out,
    back,
    out,
    back,
  ])) == [:wont_dissolve(19_500)]
}

test "a mix with no water keeps a more basic question" {
  expect doubts(reviewed([(1, rough_mix(1, "500 g"))])) == [:not_enough(:bag, 100_000)]
  expect doubts(reviewed([(1, rough_mix(1, "50 mg"))])) == [:unusual(:powder, false)]
  expect doubts(reviewed([(1, rough_mix(1, "50 g", water: "0 ml"))])) == [:unusual(:water, false)]
}

test "a guess at a mix counts the later water too" {
  step = reviewed([(1, rough_mix(1, "50 kg")), (1, top_up(1, "200 ml"))]).steps[0]
  expect step.questions[0].guesses.map(guess => guess.event) == [rough_mix(1, "50 g")]
}

test "powder that's given no water raises a question, whatever else is written" (
  before: List<Jotting>,
  after: List<Jotting>,
) {
  events = before.map(it => it.event()) + [rough_mix(1, "20 g")] + after.map(it => it.event())
  waterless = events.filter(event => event.reading(:water) is none)
  expect reviewed(waterless.map(event => (1, event))).open_questions() > 0
}

type Grams = Int where 1 <= it <= 90
type Splash = Int where 1 <= it <= 30

test "a blank temperature spares a mix only if some row of the table would" (
  grams: Grams,
  splash: Splash?,
  before: List<Jotting>,
  after: List<Jotting>,
  is_cool_table: Bool,
) {
  cool = contest.parse_solubility("5 4\n25 9\n35 30")
  rules = if is_cool_table { Contest { solubility: cool } } else { Contest {} }
  water = splash.map(it => "{it} ml")
  heats = [none] + rules.solubility.map(row => some("{row.temperature / 1000} celsius"))
  asked = heats.map(heat => {
    mixed = rough_mix(1, "{grams} g", water: water, temperature: heat)
    events = before.map(it => it.event()) + [mixed] + after.map(it => it.event())
    topics_at(reviewed(events.map(event => (1, event)), contest: rules).steps[before.size])
  })

  // The blank itself may be asked about, once there's no other question.
  expect asked[0].all(topic => topic == :warmth) == asked[1..].any(it => it.is_empty())
}

type Tenths = Int where 1 <= it <= 6

// The jar starts saturated, with so little water that the half gram may be all that it holds.
test "creeping up on a weight gets it no further than weighing it once" (
  splash: Splash,
  days: Count,
  gains: List<Tenths>,
) {
  start = [(1, mix(2, "20 g", "200 ml")), (1, mix(1, "{120 * splash} mg", "{splash} ml"))]
  var creeping = List<(Int, Event)>(), weight = 0
  for gain in gains {
    weight += 100 * gain
    creeping.push((1 + days, weigh(1, 1, "{weight} mg")))
    is_questioned = not doubts(reviewed(start[..] + creeping)).is_empty()
    expect is_questioned == (weight > 120 * min(5 * days, splash) + 500)
    if is_questioned { return }
  }
}

// Water comes 12.8 ml at a time, which can be halved nine times with nothing to round.
type Chore = top_up(Few) | mix(Few) | pour(from: Few, is_back: Bool, is_half: Bool) | spill(Few)
type Chores = List<Chore> where it.size <= 9
type Count = Int where 0 <= it <= 9

fn Chore.event(self) -> Event {
  match self {
    :top_up(jar) => top_up(jar, "12.8 ml")
    :mix(jar) => mix(jar, "1 g", "12.8 ml")
    :pour(from, is_back, is_half) => helpers.pour(
      from,
      neighbour(from, is_back),
      if is_half { "50 percent" } else { "100 percent" },
    )
    :spill(jar) => helpers.spill(jar, "50 percent")
  }
}

fn neighbour(jar: Few, is_back: Bool) -> Label {
  (if is_back { jar + 1 } else { jar }) % 3 + 1
}

// The model follows each drop of water. One that's been spilled is in no jar.
data Drop { jar: Int?, water: Int = 12_800, has_met_powder: Bool = false }

fn moved(drops: [Drop], from: Int, to: Int?, is_half: Bool) -> List<Drop> {
  drops.flat_map(drop => {
    if drop.jar != from { return [drop] }
    water = if is_half { drop.water / 2 } else { drop.water }
    [Drop { ..drop, water: drop.water - water }, Drop { ..drop, water, jar: to }]
  })
}

// How much water is ever in jar A, from the time that `earlier` chores have been done.
fn water_that_meets_powder(chores: [Chore], earlier: Int) -> Int {
  var drops = List<Drop>()
  for done in 0..=chores.size {
    for edit drop in drops {
      if done >= earlier and drop.jar == 1 { drop.has_met_powder = true }
    }

    match chores.get(done) else break {
      :top_up(jar) | :mix(jar) => drops.push(Drop { jar })
      :pour(from, is_back, is_half) => drops = moved(drops, from, neighbour(from, is_back), is_half)
      :spill(jar) => drops = moved(drops, jar, none, true)
    }
  }

  drops.filter(drop => drop.has_met_powder).sum(drop => drop.water)
}

test "a mix with Water blank is checked against each drop that it meets that day" (
  grams: Grams,
  chores: Chores,
  place: Count,
  tomorrow: Chores,
  is_cold: Bool,
) {
  earlier = min(place, chores.size)
  var events = chores.map(chore => (1, chore.event())) + tomorrow.map(chore => (2, chore.event()))
  heat: Str? = if is_cold { "20 celsius" } else { none }
  events.insert(earlier, (1, rough_mix(1, "{grams} g", temperature: heat)))
  step = reviewed(events).steps[earlier]

  water = water_that_meets_powder(chores, earlier)
  dissolves = water * (if is_cold { 12 } else { 195 }) / 100
  if water == 0 {
    expect topics_at(step) == [:dissolving]
  } else if grams * 1000 > 2 * dissolves {
    expect doubts_at(step) == [:wont_dissolve(dissolves)]
  } else {
    expect doubts_at(step).is_empty() or (not is_cold and topics_at(step) == [:warmth])
  }
}

// On day 10, at least 355 ml of the 400 ml is left.
fn on_day_ten(events: [Event]) -> List<(Int, Event)> {
  [usual_mix()] + events.map(event => (10, event))
}

test "a level is questioned below half of the least water, unless a spill explains it" {
  expect doubts(reviewed(on_day_ten([level(1, "177.5 ml")]))).is_empty()
  expect doubts(reviewed(on_day_ten([level(1, "177 ml")]))) == [:too_little_liquid(1, 355_000)]
  expect doubts(reviewed(on_day_ten([helpers.spill(1, "90 percent"), level(1, "39 ml")])))
    .is_empty()
  expect doubts(reviewed(on_day_ten([level(1, "0.39 ml")]))) == [:unusual(:liquid, false)]
}

test "a level that's too low is still followed as written" {
  review = reviewed(on_day_ten([level(1, "39 ml")]))
  expect review.open_questions() == 1

  // Saturated at 20 °C, 100 ml of water makes 106.857 ml of liquid.
  expect review.bench.jar(1).water == 36_497 and review.bench.alum_in(1) == 60_000
}

// Each chore is followed by a wait of some days.
type Routine = List<(Chore, Count)> where it.size <= 9
type Drying = Int where 0 <= it <= 1500

// The water in each jar, if it loses `drying` every day that it has any.
fn water_left(routine: Routine, drying: Int) -> List<Int> {
  var jars = List.filled(4, 0)
  for (chore, days) in routine {
    match chore {
      :top_up(jar) | :mix(jar) => jars[jar] += 12_800
      :pour(from, is_back, is_half) => {
        poured = if is_half { jars[from] / 2 } else { jars[from] }
        jars[from] -= poured
        jars[neighbour(from, is_back)] += poured
      }
      :spill(jar) => jars[jar] -= jars[jar] / 2
    }

    for _ in 0..days { jars = jars.map(water => max(0, water - drying)) }
  }

  jars
}

test "a level is believed down to half of what drying would leave, and no lower" (
  routine: Routine,
  drying: Drying,
  jar: Few,
) {
  var events = List<(Int, Event)>(), today = 1
  for (chore, days) in routine {
    events.push((today, chore.event()))
    today += days
  }

  left = water_left(routine, drying)[jar]
  for liquid in [left / 10, left / 2 - 1, left / 2, left / 2 + 1, left] {
    read = (today, level(jar, "{reading.decimal_text(liquid, 3)} ml"))
    step =
      reviewed(events + [read], contest: Contest { daily_evaporation: drying }).steps[events.size]

    // Under a millilitre, any level is questioned.
    expect step.questions.is_empty() == (liquid >= 1000 and 2 * liquid >= left)
  }
}

type Places = Int where 1 <= it <= 3

// The levels are true, apart from one whose point is too far to the left. Jar B's are in litres by
// mistake, and have nothing to do with it.
test "while a low level is in question, no true level of that jar is offered a guess" (
  waits: List<Count>,
  slip: Count,
  places: Places,
) {
  var events = [(1, mix(1, "20 g", "900 ml")), (1, mix(2, "20 g", "900 ml"))].list(), today = 1
  for i, days in waits[..min(waits.size, 6)] {
    today += days
    liquid = reading.decimal_text(900 - today, if i == slip % waits.size { places } else { 0 })
    events.push((today, level(1, "{liquid} ml")))
  }

  steps = reviewed(events + [(today, level(2, "800 litres"))]).steps
  for i, step in steps[2..events.size] {
    is_offered_one = step.questions.any(question => not question.guesses.is_empty())
    expect is_offered_one == (i == slip % waits.size)
  }

  expect steps[events.size].questions[0].guesses.map(guess => guess.event) == [level(2, "800 ml")]
}

test "other entries keep their guesses, and later levels get theirs once the low one is answered" {
  var diary = diary_of(on_day_ten([level(1, "39 ml"), level(1, "385 ml"), weigh(1, 1, "9 kg")]))
  expect shown(Contest {}, diary).map(it => it.2.guesses.is_empty()) == [false, true, false]
  helpers.reply(edit diary, 2, :drying, "It boiled away.")
  expect shown(Contest {}, diary).map(it => it.2.guesses.is_empty()) == [false, false, false]
}

test "a level that's under a millilitre is too low as well" {
  diary = diary_of(on_day_ten([level(1, "0.39 ml"), top_up(1, "40 ml"), level(1, "430 ml")]))
  expect shown(Contest {}, diary).map(it => it.2.guesses.is_empty()) == [false, true]
}
