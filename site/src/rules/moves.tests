// What a crystal may weigh once it has been moved. Most diaries begin with the usual mix.
import ./event { Event }
import ./growth { lives_in }
import ./helpers {
  breakage, doubts, entered, expect_limit, finish, level, mix, move, pour, redissolve, reviewed,
  scrape, spill, temperature, top_up, topics, weigh, with_usual_mix,
}
import ./ledger { Label, Totals }
import ./outcome { outcome_of }

// By day 20, jar B could release 17.4 g.
fn second_jar() -> List<(Int, Event)> { [(1, mix(2, "30 g", "200 ml"))] }

// By day 11, jar A could release 18 g.
fn moved(later: [(Int, Event)]) -> List<(Int, Event)> {
  second_jar() + [(11, move(1, 1, 2))] + later
}

test "a moved crystal draws on the earliest jar first, and then on the one that it's in" {
  review = entered(moved([]), 20, 2, "30 g")
  expect outcome_of(review)?.verdict == :possible
  expect review.bench.alum_in(1) == 42_000 and review.bench.alum_in(2) == 18_000
  expect_limit(moved([]), 20, 2, 35_900)
  expect doubts(entered(second_jar(), 20, 2, "30 g")) == [:unlikely_growth(2, 17_900)]
}

test "a crystal weighed from the jar it left is asked about a move, and draws on that jar alone" {
  review = entered(moved([]), 20, 1, "20 g")
  expect topics(review) == [:whereabouts]
  expect review.bench.alum_in(1) == 40_000 and review.bench.alum_in(2) == 30_000
}

test "a moved crystal keeps what it gained, though its old jar is then emptied" {
  review = entered(moved([(12, spill(1, "100 percent", with_solids: true))]), 20, 2, "30 g")
  expect outcome_of(review)?.verdict == :possible
  expect review.bench.ledger.totals()
    == Totals { bag: 10_000, jars: 18_000, crystals: 30_000, lost: 42_000 }
}

test "warming, topping up, pouring or spilling its old jar doesn't change a moved crystal's limit" {
  chores = [
    temperature(1, "70 celsius", was_heated: true),
    top_up(1, "500 ml"),
    pour(1, 3, "50 percent"),
    pour(1, 3, "100 percent", with_solids: true),
    spill(1, "25 percent"),
    spill(3, "100 percent"),
  ]
  later = moved([(12, each(chores)), (12, each(chores)), (13, each(chores))])

  // A chore is itself questioned if it finds its jar empty.
  of_chores = doubts(with_usual_mix(later))
  expect doubts(entered(later, 20, 2, "35.9 g")) == of_chores
  expect doubts(entered(later, 20, 2, "36 g")) == of_chores + [:unlikely_growth(2, 35_900)]
}

test "crust or another crystal comes off a moved crystal's promise, unless drying explains it" {
  expect doubts(entered(moved([(11, scrape(1, "15 g"))]), 20, 2, "30 g"))
    == [:unlikely_growth(2, 20_900)]
  expect_limit(moved([(11, weigh(2, 1, "15 g"))]), 20, 2, 20_900)
  expect_limit(moved([(19, scrape(1, "4.8 g"))]), 20, 2, 35_900)
  expect_limit(moved([(19, scrape(1, "5.8 g"))]), 20, 2, 34_900)
}

test "crust comes off a moved crystal's promise gram for gram, though the jar is topped up" {
  expect_limit(moved([(12, top_up(1, "1 litres")), (13, scrape(1, "0.3 g"))]), 20, 2, 35_600)
}

test "two crystals that leave one jar share what it released" {
  both = moved([(19, move(2, 1, none)), (19, weigh(2, 1, "10 g"))])
  expect_limit(both, 20, 2, 30_700)
}

test "a crystal that follows its liquid counts the drying once, whichever goes first" {
  (across, moving, fed) = (pour(1, 2, "100 percent"), move(1, 1, 2), mix(2, "10 g", "30 ml"))
  events = each([across, moving, fed], [moving, across, fed])
  expect_limit(events.map(event => (8, event)), 15, 2, 27_300)
}

test "what's harvested from a moved crystal's old liquid or old jar isn't counted for it too" {
  (across, moving) = (pour(1, 3, "100 percent"), move(1, 1, 2))
  parted = each([across, moving], [moving, across]).map(event => (20, event))
  weak = [(1, mix(2, "30 g", "1 litres"))]
  (harvests, most): (List<Event>, Int) = each(
    ([], 23_900),
    ([weigh(2, 3, "11.4 g")], 12_500),
    ([scrape(1, "20 g")], 3900),
    ([scrape(1, "10 g"), move(2, 3, none), weigh(2, 3, "5 g")], 8900),
  )
  review = with_usual_mix(
    weak[..] + parted + harvests.map(event => (20, event)) + [(25, weigh(1, 2, "1 g"))]
  )
  expect doubts(review) == []
  expect lives_in(review.steps).last()?.points.last()?.limit == most
}

test "moving to and fro gains nothing" {
  events = [top_up(2, "100 ml"), move(1, 1, 2), move(1, 2, 1), move(1, 1, 2), move(1, 2, 1)]
  expect_limit(events.map(event => (20, event)), 20, 1, 23_900)
}

test "a crystal that's out has only what its jar could release by the day that it left" {
  out = [(11, move(1, 1, none))]
  expect doubts(entered(out, 20, 1, "18.6 g")) == [:grew_while_out(18_500)]
  expect outcome_of(entered(out[..] + [(20, weigh(1, 1, "18 g"))], 21, 1, "18.1 g"))?.verdict
    == :possible
}

test "weighing a crystal again and again while it's out gets it just half a gram" {
  weighings = ["18 g", "18.3 g", "18.5 g"].map(weight => (20, weigh(1, 1, weight)))
  expect doubts(entered([(11, move(1, 1, none))] + weighings, 21, 1, "18.6 g"))
    == [:grew_while_out(18_500)]
}

test "a doubtful weight doesn't raise what's next expected of a crystal that's out" {
  events = [(11, move(1, 1, none)), (20, weigh(1, 1, "22 g"))]
  expect doubts(entered(events, 21, 1, "21 g"))
    == [:grew_while_out(18_500), :grew_while_out(18_500)]
}

test "a crystal that has had its half gram doesn't get another by being moved" {
  saturated = [(20, mix(2, "12 g", "100 ml")), (20, weigh(1, 1, "23.9 g"))]
  (events, jar): (List<Event>, Label) = each(
    ([move(1, 1, 2)], 2),
    ([move(1, 1, 2), weigh(1, 2, "23.9 g")], 2),
    ([move(1, 1, 2), move(1, 2, 1)], 1),
    ([pour(1, 3, "100 percent"), move(1, 1, 3)], 3),
    ([spill(1, "100 percent"), move(1, 1, 2)], 2),
  )
  expect_limit(saturated[..] + events.map(event => (20, event)), 20, jar, 23_900)
}

test "a moved crystal doesn't lose its half gram, as its liquid goes on drying" {
  (events, jar): (List<Event>, Label) =
    each(([move(1, 1, none), move(1, none, 1)], 1), ([pour(1, 3, "100 percent"), move(1, 1, 3)], 3))
  expect_limit(([weigh(1, 1, "23.9 g")] + events).map(event => (20, event)), 21, jar, 24_500)
  expect_limit(
    [(20, weigh(1, 1, "23.9 g")), (21, move(1, 1, 2)), (21, mix(2, "5 g", "1 litres"))],
    21,
    2,
    24_500,
  )
}

test "a promise that a weighing doesn't use is gone for good, even if the jar is then emptied" {
  (weighed, emptied) = (weigh(1, 1, "9 g"), spill(1, "100 percent", with_solids: true))
  events =
    [(11, move(1, 1, none))] + each([weighed, emptied], [emptied, weighed]).map(it => (12, it))
  expect doubts(entered(events, 20, 1, "10 g")) == [:grew_while_out(9500)]
  expect doubts(entered(events + [(13, move(1, none, 1))], 20, 1, "10 g"))
    == [:impossible_growth(1, 9000)]
}

test "an unused promise doesn't pass for drying, if the jar is warmed and its liquid is spilled" {
  heated = temperature(1, "70 celsius", was_heated: true)
  later = [weigh(1, 1, "9 g"), heated, spill(1, "100 percent"), move(1, none, 1)]
  expect doubts(entered([(11, move(1, 1, none))] + later.map(it => (12, it)), 20, 1, "10 g"))
    == [:impossible_growth(1, 9000)]
}

// The crystal really has 75 g, so jar B is left with 25 g in 200 ml, which is 214 ml of liquid.
test "a level of the warmed jar that a crystal has left doesn't make a later one too high" {
  heated = temperature(2, "60 celsius", was_heated: true)
  later = [move(1, 2, none), heated, level(2, "214 ml"), weigh(1, 2, "75 g"), level(2, "214 ml")]
  expect doubts(reviewed([(1, mix(2, "100 g", "200 ml"))] + later.map(event => (20, event)))) == []
}

test "redissolving moves only the traced weight, and the next crystal starts afresh" {
  events = moved([(12, redissolve(1, 2))])
  expect with_usual_mix(events).bench.alum_in(1) == 60_000
  expect_limit(events, 20, 2, 17_900)
}

test "the guesses and the chart's limit count the earlier jars, whatever weight is written" {
  review = with_usual_mix(moved([(20, weigh(1, 2, "3 g"))]))
  expect lives_in(review.steps)[0].points[0].limit == 35_900

  slip = with_usual_mix(moved([(10, weigh(1, 1, "10 g")), (20, weigh(1, 2, "3 g"))])).steps[4]
  expect slip.questions[0].guesses.map(guess => guess.event) == [weigh(1, 2, "30 g")]
}

// On day 20 jar B gets plain water, and these events follow.
fn into_plain_water(events: [Event]) -> List<(Int, Event)> {
  ([top_up(2, "400 ml")] + events).map(event => (20, event))
}

test "a crystal that's weighed and then moved that day gets no more from the jar that it left" {
  (across, back) = (move(1, 1, 2), move(1, 2, 1))
  moves: List<Event> = each([across], [across, back, across])
  events = into_plain_water([weigh(1, 1, "2 g")] + moves)
  review = entered(events, 25, 2, "23 g")
  expect outcome_of(review)?.verdict == :unaccounted and outcome_of(review)?.accounted == 2000
  expect review.bench.alum_in(1) == 58_000
  expect outcome_of(with_usual_mix(events + [(25, finish(1, 2, "2.5 g", "15 mm"))]))?.verdict
    == :possible
}

test "a crystal that's moved the day after it's weighed may have gone on growing till then" {
  events = [(19, weigh(1, 1, "2 g"))] + into_plain_water([move(1, 1, 2)])
  expect outcome_of(entered(events, 25, 2, "23 g"))?.verdict == :possible
}

test "a new seed that takes a redissolved crystal's number hasn't been weighed" {
  events = into_plain_water([weigh(1, 1, "2 g"), redissolve(1, 1), move(1, 1, 2)])
  expect outcome_of(entered(events, 25, 2, "20 g"))?.verdict == :possible
}

test "a seed that's weighed as it's moved takes nothing from a crystal that stays" {
  review = reviewed([
    (1, mix(1, "30 g", "150 ml")),
    (1, mix(2, "60 g", "300 ml")),
    (2, weigh(2, 1, "0.2 g")),
    (2, move(2, 1, 2)),
    (20, weigh(2, 2, "20 g")),
    (20, finish(1, 1, "22 g", "30 mm")),
  ])
  expect outcome_of(review)?.verdict == :possible
  expect review.bench.ledger.totals() == Totals { bag: 10_000, jars: 48_000, crystals: 42_000 }
}

type Few = Label where it <= 3
type Trick = move(Few?) | weigh | break_off | pour(Few, is_half: Bool) | spill | top_up

// The pupil claims the most that the check allows at every weighing. All of it happens on day 1,
// when jar A could release 12 g, jar B 1 g and jar C nothing.
test "however it's moved or broken, a crystal gains what its jars released and half a gram" (
  tricks: List<Trick>,
) {
  var events = [mix(2, "13 g", "100 ml"), mix(3, "12 g", "100 ml"), move(1, none, 1)].list()
  var jar: Label = 1, is_out = false, pieces = 0, pours = 0
  for trick in tricks + [Trick.weigh] {
    probe = with_usual_mix((events + [weigh(1, jar, "1 kg")]).map(event => (1, event)))
    most = lives_in(probe.steps)[0].points.last()?.limit else panic("it was weighed")

    // Each pour rounds its share to the milligram, which can leave the limit that much higher.
    // README.md lists that under "Limits", and known_limits.tests has an example.
    expect most + pieces <= 13_500 + pours
    match trick {
      :move(to) if to != (if is_out { none } else { some(jar) }) => {
        events.push(move(1, if is_out { none } else { jar }, to))
        (jar, is_out) = (to else jar, to is none)
      }
      :weigh => events.push(weigh(1, jar, "{most} mg"))
      :break_off => {
        events.push(breakage(1, jar, "{most - most / 4} mg", "{most / 4} mg", :lost))
        pieces += most / 4
      }
      :pour(to, is_half) if to != jar => {
        events.push(pour(jar, to, if is_half { "50 percent" } else { "100 percent" }))
        pours += 1
      }
      :spill => events.push(spill(jar, "100 percent", with_solids: true))
      :top_up => events.push(top_up(jar, "100 ml"))
      else => {}
    }
  }
}
