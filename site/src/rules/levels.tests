// What a level rules out, and when one is too low.
import ./contest { Contest }
import ./helpers {
  after_drying, diary_of, doubts, level, mix, pour, reply, reviewed, shown, spill, top_up, topics,
  usual_mix, weigh,
}
import ./jottings { Chore, Count, Drying, Few, neighbour }
import ./reading { decimal_text }

// Each chore is followed by a wait of some days.
type Routine = List<(Chore, Count)> where it.size <= 9
type Places = Int where 1 <= it <= 3

// On day 10, at least 355 ml of the 400 ml is left.
fn on_day_ten(events: [Event]) -> List<(Int, Event)> {
  [usual_mix()] + events.map(event => (10, event))
}

// The water in each jar, if it loses `drying` every day that it has any.
fn water_left(routine: Routine, drying: Int) -> List<Int> {
  var jars = List.filled(4, 0)
  for (chore, days) in routine {
    match chore {
      :top_up(jar) | :mix(jar) => jars[jar] += 12_800
      :pour(from, is_back, is_half) => {
        poured = if is_half { jars[from] / 2 } else { jars[from] }
        jars[from] -= poured
        jars[neighbour(from, is_back)] += poured
      }
      :spill(jar) => jars[jar] -= jars[jar] / 2
    }

    for _ in 0..days { jars = jars.map(water => max(0, water - drying)) }
  }

  jars
}

// The jar's 24 g and 200 ml make 213.7 ml of liquid, so these levels show that it hasn't dried.
test "a level rules out drying, though it's read after the weighing, a pour or a spill" {
  grown = weigh(1, 1, "6 g")
  events: List<Event> = each(
    [grown, level(1, "213 ml")],
    [pour(1, 2, "100 percent"), level(2, "213 ml"), grown],
    [spill(1, "50 percent"), level(1, "106 ml"), grown],
  )
  expect topics(after_drying(events)) == [:growth]
}

test "a level says nothing of what came before it if it's a slip, a small part or a day late" {
  grown = weigh(1, 1, "6 g")
  expect topics(after_drying([grown, level(1, "1600 ml")])) == [:liquid]
  for portion in ["51 percent", "100 ml"] {
    expect after_drying([grown, spill(1, portion), level(1, "104 ml")]).open_questions() == 0
  }

  expect doubts(reviewed([(1, mix(1, "24 g", "200 ml")), (21, grown), (22, level(1, "213 ml"))]))
    == []
}

test "a later level allows the drying that it shows, whatever was added before it" {
  // The 150 ml that's left in the morning releases 6 g, and makes 160.3 ml of liquid.
  fed: List<Event> = [mix(1, "12 g", "100 ml", "20 celsius"), level(1, "267.1 ml")]
  expect after_drying([weigh(1, 1, "6.5 g")] + fed).open_questions() == 0
  expect topics(after_drying([weigh(1, 1, "6.6 g")] + fed)) == [:growth]
}

test "a level is questioned below half of the least water, unless a spill explains it" {
  expect doubts(reviewed(on_day_ten([level(1, "177.5 ml")]))).is_empty()
  expect doubts(reviewed(on_day_ten([level(1, "177 ml")]))) == [:too_little_liquid(1, 355_000)]
  expect doubts(reviewed(on_day_ten([spill(1, "90 percent"), level(1, "39 ml")]))).is_empty()
  expect doubts(reviewed(on_day_ten([level(1, "0.39 ml")]))) == [:unusual(:liquid, false)]
}

test "a level that's too low is still followed as written" {
  review = reviewed(on_day_ten([level(1, "39 ml")]))
  expect review.open_questions() == 1

  // Saturated at 20 °C, 100 ml of water makes 106.857 ml of liquid.
  expect review.bench.jar(1).water == 36_497 and review.bench.alum_in(1) == 60_000
}

test "a level is believed down to half of what drying would leave, and no lower" (
  routine: Routine,
  drying: Drying,
  jar: Few,
) {
  var events = List<(Int, Event)>(), today = 1
  for (chore, days) in routine {
    events.push((today, chore.event()))
    today += days
  }

  left = water_left(routine, drying)[jar]
  for liquid in [left / 10, left / 2 - 1, left / 2, left / 2 + 1, left] {
    read = (today, level(jar, "{decimal_text(liquid, 3)} ml"))
    step =
      reviewed(events + [read], contest: Contest { daily_evaporation: drying }).steps[events.size]

    // Under a millilitre, any level is questioned.
    expect step.questions.is_empty() == (liquid >= 1000 and 2 * liquid >= left)
  }
}

// The levels are true, apart from one whose point is too far to the left. Jar B's are in litres by
// mistake, and have nothing to do with it.
test "while a low level is in question, no true level of that jar is offered a guess" (
  waits: List<Count>,
  slip: Count,
  places: Places,
) {
  var events = [(1, mix(1, "20 g", "900 ml")), (1, mix(2, "20 g", "900 ml"))].list(), today = 1
  for i, days in waits[..min(waits.size, 6)] {
    today += days
    liquid = decimal_text(900 - today, if i == slip % waits.size { places } else { 0 })
    events.push((today, level(1, "{liquid} ml")))
  }

  steps = reviewed(events + [(today, level(2, "800 litres"))]).steps
  for i, step in steps[2..events.size] {
    is_offered_one = step.questions.any(question => not question.guesses.is_empty())
    expect is_offered_one == (i == slip % waits.size)
  }

  expect steps[events.size].questions[0].guesses.map(guess => guess.event) == [level(2, "800 ml")]
}

test "a low level holds back only later levels' guesses, and only until it's answered" {
  var diary = diary_of(on_day_ten([level(1, "39 ml"), level(1, "385 ml"), weigh(1, 1, "9 kg")]))
  expect shown(Contest {}, diary).map(it => it.2.guesses.is_empty()) == [false, true, false]
  reply(edit diary, 2, :drying, "It boiled away.")
  expect shown(Contest {}, diary).map(it => it.2.guesses.is_empty()) == [false, false, false]
}

test "a level that's under a millilitre holds back later levels' guesses, like any low one" {
  diary = diary_of(on_day_ten([level(1, "0.39 ml"), top_up(1, "40 ml"), level(1, "430 ml")]))
  expect shown(Contest {}, diary).map(it => it.2.guesses.is_empty()) == [false, true]
}
