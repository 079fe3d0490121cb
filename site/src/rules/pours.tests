// What a crystal may weigh after its jar's liquid has been poured, spilled or topped up.
import ./doubt { Doubt }
import ./event { Event }
import ./helpers {
  after_drying, doubts, doubts_at, finish, level, mix, pour, redissolve, reviewed, rough_mix,
  scrape, spill, spill_powder, temperature, top_up, topics, weigh, with_usual_mix,
}

// By day 20, jar A's drying may have left 11.4 g solid, on top of the 12 g from its cooling.
fn on_day_twenty(earlier: [(Int, Event)], events: [Event]) -> List<Doubt> {
  doubts(with_usual_mix(earlier + events.map(event => (20, event))))
}

test "a crystal can be weighed after its liquid has been poured away" {
  away = spill(1, "100 percent")
  review = after_drying([away, weigh(1, 1, "9 g"), scrape(1, "2 g")])
  expect review.open_questions() == 0
  expect review.steps.map(step => step.after.ledger.at(:lost)) == [0, 24_000, 15_000, 13_000]

  too_much = after_drying([away, weigh(1, 1, "9 g"), weigh(2, 1, "4 g")])
  expect doubts_at(too_much.steps[3]) == [:impossible_growth(1, 3000)]
}

test "the same drying can't grow a crystal in two jars" {
  across = pour(1, 2, "100 percent")
  expect after_drying([across, weigh(2, 2, "3 g"), weigh(1, 1, "9 g")]).open_questions() == 0
  expect after_drying([across, weigh(2, 2, "9 g"), weigh(1, 1, "9 g")]).open_questions() == 1
  expect after_drying([across, weigh(1, 1, "9 g"), weigh(2, 2, "9 g")]).open_questions() == 1
}

test "a crystal can be weighed after its liquid has been poured into water" {
  thinned = [top_up(2, "200 ml"), pour(1, 2, "100 percent")]
  review = after_drying(thinned + [weigh(1, 1, "9 g"), scrape(1, "3 g")])
  expect review.open_questions() == 0 and review.bench.alum_in(2) == 12_000
  expect after_drying(thinned + [weigh(1, 1, "12.5 g")]).bench.alum_in(2) == 12_000
  expect doubts_at(after_drying(thinned + [weigh(1, 1, "12.6 g")]).steps[3])
    == [:impossible_growth(1, 12_000)]
}

test "the same drying can't be used twice by way of a scrape, a pour or a third jar" {
  across = pour(1, 2, "100 percent")
  late = weigh(1, 1, "9 g")
  expect after_drying([across, scrape(2, "9 g"), late]).open_questions() == 1
  onward = pour(2, 3, "50 percent")
  expect after_drying([across, onward, weigh(3, 3, "6 g"), late]).open_questions() == 1

  // Two jars release 24 g between them, so there isn't enough for three crystals of 9 g. It's jar
  // A's drying that would be used twice.
  both = [(1, mix(1, "24 g", "200 ml")), (1, mix(3, "24 g", "200 ml"))]
  later = [across, weigh(2, 2, "9 g"), pour(3, 2, "100 percent"), late, weigh(3, 3, "9 g")]
  expect doubts(reviewed(both + later.map(event => (21, event)))) == [:impossible_growth(1, 3500)]
}

test "two jars that are poured into the same water each keep what grew in them" {
  both = [(1, mix(1, "24 g", "200 ml")), (1, mix(3, "24 g", "200 ml")), (21, top_up(2, "1 litres"))]
  poured = [pour(1, 2, "100 percent"), pour(3, 2, "100 percent")]
  later = poured[..] + [weigh(1, 1, "12 g"), weigh(3, 3, "12 g")]
  expect doubts(reviewed(both + later.map(event => (21, event)))).is_empty()
}

test "a crystal can be weighed after its liquid has been poured off and then thrown away" {
  (across, away) = (pour(1, 2, "100 percent"), spill(2, "100 percent"))
  grown = weigh(1, 1, "9 g")
  expect after_drying([across, away, grown]).open_questions() == 0
  expect after_drying([level(1, "107 ml"), across, away, grown]).open_questions() == 0
  expect after_drying([across, grown, away]).open_questions() == 0
}

test "a crystal can be weighed after its liquid is filtered and topped up, with no level" {
  (out, back) = (pour(1, 2, "100 percent"), pour(2, 1, "100 percent"))
  chores = [out, back, top_up(1, "200 ml")]
  expect doubts(after_drying(chores[..] + [weigh(1, 1, "12 g")])) == []
  expect topics(after_drying(chores[..] + [weigh(1, 1, "12.6 g")])) == [:growth]
}

test "solid that a spill left behind can be weighed in the jar that it's then tipped into" {
  chores = [spill(1, "50 percent"), pour(1, 2, "100 percent", with_solids: true)]
  expect doubts(after_drying(chores[..] + [weigh(1, 2, "12 g")])) == []
  expect topics(after_drying(chores[..] + [weigh(1, 2, "12.6 g")])) == [:growth]
}

test "solid that drying left in one jar can't be weighed in another, after a pour and a top-up" {
  damp = [(1, top_up(2, "10 ml"))]
  thinned = [pour(1, 2, "100 percent"), top_up(2, "1000 ml")]
  final = finish(1, 2, "11 g", "30 mm")
  expect on_day_twenty(damp, thinned[..] + [final]) == [:unlikely_growth(2, 500)]
  expect on_day_twenty(damp, thinned[..] + [scrape(2, "11 g")]) == [:unlikely_growth(2, 500)]

  tipped = [spill(1, "50 percent"), pour(1, 2, "100 percent", with_solids: true)]
  expect on_day_twenty(damp, tipped[..] + [top_up(2, "1000 ml"), weigh(1, 2, "5 g")])
    == [:unlikely_growth(2, 500)]
}

test "with no top-up, one jar's drying can be weighed in another, though that's then warmed" {
  warmed = [pour(1, 2, "100 percent"), temperature(2, "30 celsius")]
  expect on_day_twenty([(1, top_up(2, "10 ml"))], warmed[..] + [weigh(1, 2, "11.9 g")]) == []
}

test "what drying left can be weighed in its own jar, however its liquid went out and came back" {
  way_back: List<Event> = each(
    [pour(2, 1, "100 percent")],
    [pour(2, 3, "100 percent"), pour(3, 1, "100 percent")],
    [pour(2, 1, "50 percent"), pour(2, 1, "100 percent")],
  )
  chores = [pour(1, 2, "100 percent")] + way_back[..] + [top_up(1, "1000 ml")]
  expect on_day_twenty([], chores[..] + [finish(1, 1, "23 g", "30 mm")]) == []
  expect on_day_twenty([], chores[..] + [weigh(1, 1, "24 g")]) == [:unlikely_growth(1, 23_900)]
}

// Jar B starts saturated, so its own drying may have left 11.4 g too.
test "a jar that's poured into and topped up keeps its own solid, and gives it only once" {
  (before, own): (List<Event>, Int) = each(
    ([], 11_400),
    ([spill(2, "100 percent")], 11_400),
    ([spill(2, "100 percent", with_solids: true)], 0),
    ([pour(2, 3, "100 percent"), scrape(3, "11.9 g")], 0),
  )
  saturated = [(1, mix(2, "24 g", "200 ml"))]
  chores = before[..] + [pour(1, 2, "100 percent"), top_up(2, "1000 ml")]
  grown = weigh(1, 2, "{own + 500} mg")
  expect on_day_twenty(saturated, chores[..] + [grown]) == []
  expect on_day_twenty(saturated, chores[..] + [weigh(1, 2, "{own + 600} mg")])
    == [:unlikely_growth(2, own + 500)]
  expect on_day_twenty(saturated, chores[..] + [grown, weigh(2, 2, "0.1 g")])
    == [:unlikely_growth(2, 0)]
}

test "what has been counted as crystal doesn't come back, whatever else is there to take" {
  counted = [pour(1, 2, "100 percent"), weigh(2, 2, "9 g")]
  other: List<Event> =
    each([spill(2, "100 percent"), spill_powder("20 g")], [mix(2, "40 g", "100 ml")])
  expect doubts(after_drying(counted[..] + other + [weigh(1, 1, "9 g")]))
    == [:impossible_growth(1, 3500)]
}

test "alum comes back through a second pour, and then can't grow where it was poured" {
  onward: List<Event> = [
    pour(1, 2, "100 percent"), pour(2, 3, "100 percent"),
    weigh(1, 1, "20 g"), weigh(2, 3, "10 g"),
  ]
  steps = with_usual_mix(onward.map(event => (20, event))).steps
  expect steps[..4].flat_map(doubts_at) == [] and steps[3].after.alum_in(3) == 40_000
  expect doubts_at(steps[4]) == [:unlikely_growth(3, 3900)]
}

test "alum that comes today can't have grown this morning, in a jar that was nearly dry" {
  damp = (1, top_up(1, "5 ml"))
  grown = (2, weigh(1, 1, "95 g"))
  expect doubts(reviewed([damp, (2, mix(1, "100 g", "1 litres")), grown]))
    == [:unlikely_growth(1, 500)]

  across = (2, pour(2, 1, "100 percent"))
  expect doubts(reviewed([damp, (2, mix(2, "100 g", "1 litres")), across, grown]))
    == [:unlikely_growth(1, 500)]
}

test "a crystal that's redissolved today can't grow back in the water that came with it" {
  thinned = [weigh(1, 1, "12 g"), top_up(1, "1 litres"), redissolve(1, 1)]
  review = after_drying(thinned + [weigh(2, 1, "12 g")])
  expect doubts(review) == [:unlikely_growth(1, 500)]
}

test "a crystal can be weighed after its jar has been drained and filled again" {
  (out, back) = (pour(1, 2, "100 percent"), pour(2, 1, "100 percent"))
  chores: List<Event> = each([out, top_up(1, "200 ml")], [out, back, top_up(1, "200 ml")])

  // The level leaves 100 ml of water, so 12 g is solid before anything is poured.
  before = [level(1, "106.857 ml")] + chores
  expect doubts(after_drying(before + [weigh(1, 1, "12 g")])) == []
  expect topics(after_drying(before + [weigh(1, 1, "12.6 g")])) == [:growth]
}

test "draining a jar doesn't turn today's powder into this morning's growth" {
  chores = [rough_mix(1, "20 g"), spill(1, "100 percent"), top_up(1, "1 litres")]
  review = after_drying([level(1, "106.857 ml")] + chores[..] + [weigh(1, 1, "12.6 g")])
  expect doubts(review) == [:unlikely_growth(1, 12_500)]
}
