// How a mix is checked when its Water or its Temperature is blank. filtering.tests has the question
// about how warm it was.
import ./contest { Contest, parse_solubility }
import ./helpers {
  doubts, doubts_at, level, mix, pour, reviewed, rough_mix, temperature, top_up, topics_at,
  usual_mix,
}
import ./jottings { Chore, Count, Jotting, Splash, neighbour }

type Grams = Int where 1 <= it <= 90
type Chores = List<Chore> where it.size <= 9

// The model follows each drop of water. One that's been spilled is in no jar.
data Drop { jar: Int?, water: Int = 12_800, has_met_powder: Bool = false }

fn moved(drops: [Drop], from: Int, to: Int?, is_half: Bool) -> List<Drop> {
  drops.flat_map(drop => {
    if drop.jar != from { return [drop] }
    water = if is_half { drop.water / 2 } else { drop.water }
    [Drop { ..drop, water: drop.water - water }, Drop { ..drop, water, jar: to }]
  })
}

// How much water is ever in jar A, from the time that `earlier` chores have been done.
fn water_that_meets_powder(chores: [Chore], earlier: Int) -> Int {
  var drops = List<Drop>()
  for done in 0..=chores.size {
    for edit drop in drops {
      if done >= earlier and drop.jar == 1 { drop.has_met_powder = true }
    }

    match chores.get(done) else break {
      :top_up(jar) | :mix(jar) => drops.push(Drop { jar })
      :pour(from, is_back, is_half) => drops = moved(drops, from, neighbour(from, is_back), is_half)
      :spill(jar) => drops = moved(drops, jar, none, true)
    }
  }

  drops.filter(drop => drop.has_met_powder).sum(drop => drop.water)
}

test "a blank temperature is taken as the table's hottest, for the mix's question only" {
  expect doubts(reviewed([(1, rough_mix(1, "100 g", water: "10 ml"))])) == [:wont_dissolve(19_500)]
  expect doubts(reviewed([(1, rough_mix(1, "39.1 g", water: "10 ml"))])) == [:wont_dissolve(19_500)]
  expect doubts(reviewed([(1, rough_mix(1, "39 g", water: "10 ml"))])).is_empty()

  review = reviewed([(1, rough_mix(1, "50 g", water: "200 ml"))])
  expect review.open_questions() == 0 and review.bench.dissolved_in(1) == 24_000
}

test "blank water counts what the jar gets later that day" {
  powder = (1, rough_mix(1, "50 g"))
  across = (1, pour(2, 1, "100 percent"))
  expect doubts(reviewed([powder])) == [:no_water(1)]
  expect doubts(reviewed([powder, (1, top_up(1, "200 ml"))])).is_empty()
  expect doubts(reviewed([powder, (2, top_up(1, "200 ml"))])) == [:no_water(1)]
  expect doubts(reviewed([powder, (1, top_up(2, "200 ml"))])) == [:no_water(1)]
  expect doubts(reviewed([powder, (1, top_up(2, "200 ml")), across])).is_empty()
  expect doubts(reviewed([powder, (1, mix(1, "5 g", "200 ml"))])).is_empty()
  expect doubts(reviewed([powder, (1, level(1, "200 ml"))]))
    == [:no_water(1), :too_much_liquid(1, 0)]
}

test "blank water counts what's already in the jar" {
  expect doubts(reviewed([usual_mix(), (8, rough_mix(1, "10 g"))])).is_empty()
  cold = rough_mix(1, "30 g", temperature: "20 celsius")
  expect doubts(reviewed([(1, top_up(1, "100 ml")), (1, cold)])) == [:wont_dissolve(12_000)]
}

test "later water isn't counted for a mix that gives its own" {
  expect doubts(reviewed([(1, rough_mix(1, "100 g", water: "10 ml")), (1, top_up(1, "200 ml"))]))
    == [:wont_dissolve(19_500)]
}

test "water that's poured out and back is counted once" {
  out = (1, pour(1, 2, "100 percent"))
  back = (1, pour(2, 1, "100 percent"))
  expect doubts(reviewed([
    (1, rough_mix(1, "100 g")),
    (1, top_up(1, "10 ml")),
    out,
    back,
    out,
    back,
  ])) == [:wont_dissolve(19_500)]
}

test "a mix with no water keeps a more basic question" {
  expect doubts(reviewed([(1, rough_mix(1, "500 g"))])) == [:not_enough(:bag, 100_000)]
  expect doubts(reviewed([(1, rough_mix(1, "50 mg"))])) == [:unusual(:powder, false)]
  expect doubts(reviewed([(1, rough_mix(1, "50 g", water: "0 ml"))])) == [:unusual(:water, false)]
}

test "a guess at a mix counts the later water too" {
  step = reviewed([(1, rough_mix(1, "50 kg")), (1, top_up(1, "200 ml"))]).steps[0]
  expect step.questions[0].guesses.map(guess => guess.event) == [rough_mix(1, "50 g")]
}

test "powder that's given no water raises a question, whatever else is written" (
  before: List<Jotting>,
  after: List<Jotting>,
) {
  events = before.map(it => it.event()) + [rough_mix(1, "20 g")] + after.map(it => it.event())
  waterless = events.filter(event => event.reading(:water) is none)
  expect reviewed(waterless.map(event => (1, event))).open_questions() > 0
}

test "a blank temperature spares a mix only if some row of the table would" (
  grams: Grams,
  splash: Splash?,
  before: List<Jotting>,
  after: List<Jotting>,
  is_cool_table: Bool,
) {
  cool = parse_solubility("5 4\n25 9\n35 30")
  rules = if is_cool_table { Contest { solubility: cool } } else { Contest {} }
  water = splash.map(it => "{it} ml")
  heats = [none] + rules.solubility.map(row => some("{row.temperature / 1000} celsius"))
  asked = heats.map(heat => {
    mixed = rough_mix(1, "{grams} g", water: water, temperature: heat)
    events = before.map(it => it.event()) + [mixed] + after.map(it => it.event())
    topics_at(reviewed(events.map(event => (1, event)), contest: rules).steps[before.size])
  })

  // The blank itself may be asked about, once there's no other question.
  expect asked[0].all(topic => topic == :warmth) == asked[1..].any(it => it.is_empty())
}

test "a mix with Water blank is checked against each drop that it meets that day" (
  grams: Grams,
  chores: Chores,
  place: Count,
  tomorrow: Chores,
  is_cold: Bool,
) {
  earlier = min(place, chores.size)
  var events = chores.map(chore => (1, chore.event())) + tomorrow.map(chore => (2, chore.event()))
  heat: Str? = if is_cold { "20 celsius" } else { none }
  events.insert(earlier, (1, rough_mix(1, "{grams} g", temperature: heat)))
  step = reviewed(events).steps[earlier]

  water = water_that_meets_powder(chores, earlier)
  dissolves = water * (if is_cold { 12 } else { 195 }) / 100
  if water == 0 {
    expect topics_at(step) == [:dissolving]
  } else if grams * 1000 > 2 * dissolves {
    expect doubts_at(step) == [:wont_dissolve(dissolves)]
  } else {
    expect doubts_at(step).is_empty() or (not is_cold and topics_at(step) == [:warmth])
  }
}
