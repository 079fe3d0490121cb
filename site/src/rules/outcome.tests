import ./contest { Contest }
import ./diary { Diary }
import ./event { Event }
import ./helpers { diary_of, finish, mix, move, redissolve, reply, top_up, weigh }

fn ending_with(events: [Event]) -> Diary {
  diary_of([(1, mix(1, "50 g", "200 ml"))] + events.map(event => (11, event)))
}

fn outcome(diary: Diary) -> Outcome? { outcome_of(Review(Contest {}, diary.in_order())) }

test "a crystal is entered by its final measurement, until something else happens to it" {
  final = finish(1, 1, "20 g", "3 cm")
  expect outcome(Diary()) is none
  expect outcome(ending_with([weigh(1, 1, "20 g")])) is none
  expect outcome(ending_with([final, top_up(1, "5 ml"), weigh(2, 1, "1 g")]))?.verdict == :possible
  expect outcome(ending_with([final, redissolve(1, 1)])) is none
  expect outcome(ending_with([final, weigh(1, 1, "21 g")])) is none
  expect outcome(ending_with([final, finish(2, 1, "5 g", "2 cm")]))?.crystal == 2
}

test "moving the entered crystal into a jar withdraws it, and taking it out doesn't" {
  final = finish(1, 1, "20 g", "3 cm")
  expect outcome(ending_with([final, move(1, 1, none), move(2, 1, 2)]))?.verdict == :possible
  expect outcome(ending_with([final, move(1, 1, 2)])) is none
  expect outcome(ending_with([final, move(1, none, 1), move(1, 1, none)])) is none
  expect outcome(ending_with([final, move(1, none, 1), final]))?.verdict == :possible
}

test "an answer explains an unlikely weight" {
  var diary = ending_with([finish(1, 1, "40 g", "4 cm")])
  expect outcome(diary)?.verdict == :unanswered
  reply(edit diary, 2, :size, "That was another question.")
  expect outcome(diary)?.verdict == :unanswered
  reply(edit diary, 2, :growth, "It stood on a radiator.")
  expect outcome(diary)?.verdict == :explained
}

test "no answer makes an impossible weight count" {
  var diary = ending_with([finish(1, 1, "70 g", "4 cm")])
  reply(edit diary, 2, :growth, "Trust me.")
  expect outcome(diary)?.verdict == :unaccounted
  expect outcome(diary)?.accounted == 50_000
  expect outcome(diary)?.weight.text() == "70 g"
}

test "two crystals can't be made into one in a jar that has no water" {
  joined: List<Event> = [
    weigh(1, 1, "12 g"), weigh(2, 1, "13 g"), redissolve(1, 2), redissolve(2, 2),
  ]
  final = finish(1, 2, "25 g", "3 cm")
  expect outcome(ending_with(joined + [final]))?.verdict == :unanswered
  expect outcome(ending_with(joined + [top_up(2, "2 ml"), final]))?.verdict == :unanswered

  // The hot water that really dissolved them is written afterward, and 40 ml of it keeps 4.8 g.
  wet = joined + [top_up(2, "40 ml"), finish(1, 2, "20 g", "3 cm")]
  expect outcome(ending_with(wet))?.verdict == :possible
}

test "standing by a crystal's growth doesn't answer for its size" {
  var diary = ending_with([finish(1, 1, "40 g", "4 mm")])
  reply(edit diary, 2, :growth, "It stood on a radiator.")
  expect outcome(diary)?.verdict == :unanswered
  reply(edit diary, 2, :size, "It's very dense.")
  expect outcome(diary)?.verdict == :explained
}

test "rough scales don't excuse a crystal that outweighs the powder mixed so far" {
  grown = [(1, mix(1, "20 g", "100 ml")), (40, finish(1, 1, "20.1 g", "30 mm"))]
  expect outcome(diary_of(grown))?.verdict == :unaccounted
  expect outcome(diary_of(grown[..] + [(40, mix(2, "5 g", "100 ml"))]))?.verdict == :unaccounted
  expect outcome(diary_of([(1, helpers.spill_powder("5 g"))] + grown[..]))?.verdict == :unaccounted
  expect outcome(diary_of([(1, mix(2, "0.1 g", "100 ml"))] + grown[..]))?.verdict == :possible
}
