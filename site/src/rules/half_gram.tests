// The two rules for a crystal's half gram. By day 20, jar A could release 23.4 g of the usual mix,
// and jar B 17.4 g.
import ./event { Event }
import ./helpers { breakage, doubts, findings, mix, move, reviewed, weigh, with_usual_mix }
import ./jottings { Count, Splash }

type Tenths = Int where 1 <= it <= 6

// The crystal has all that jar A could release, and half a gram. After the events `between`, it's
// weighed from jar B.
fn found_from_b(between: [Event], weight: Str) -> List<Text> {
  events = [weigh(1, 1, "23.9 g")] + between + [weigh(1, 2, weight)]
  findings(with_usual_mix([(1, mix(2, "30 g", "200 ml"))] + events.map(event => (20, event))))
}

fn at_most(weight: Str) -> Text {
  "The water in jar B holds on to its alum, so we'd expect {weight} at most."
}

test "a crystal that's never moved or broken gets half a gram from each jar" {
  expect found_from_b([], "41.8 g") == []
  expect found_from_b([], "41.9 g") == [at_most("41.8 g")]
}

test "a crystal that's been moved gets one half gram in all" {
  expect found_from_b([move(1, 1, 2)], "41.3 g") == []
  expect found_from_b([move(1, 1, 2)], "41.4 g") == [at_most("41.3 g")]
}

test "a crystal that's been broken gets one half gram in all, though it's never moved" {
  broken = breakage(1, 1, "20 g", "3.9 g", :lost)
  expect found_from_b([broken], "37.4 g") == []
  expect found_from_b([broken], "37.5 g") == [at_most("37.4 g")]
}

// The jar starts saturated, with so little water that the half gram may be all that it holds.
test "creeping up on a weight gets it no further than weighing it once" (
  splash: Splash,
  days: Count,
  gains: List<Tenths>,
) {
  start = [(1, mix(2, "20 g", "200 ml")), (1, mix(1, "{120 * splash} mg", "{splash} ml"))]
  var creeping = List<(Int, Event)>(), weight = 0
  for gain in gains {
    weight += 100 * gain
    creeping.push((1 + days, weigh(1, 1, "{weight} mg")))
    is_questioned = not doubts(reviewed(start[..] + creeping)).is_empty()
    expect is_questioned == (weight > 120 * min(5 * days, splash) + 500)
    if is_questioned { return }
  }
}
