// The two rules for a crystal's half gram. By day 20, jar A could release 23.4 g of the usual mix,
// and jar B 17.4 g.
import ./event { Event }
import ./helpers { breakage, findings, mix, move, weigh, with_usual_mix }

// The crystal has all that jar A could release, and half a gram. After the events `between`, it's
// weighed from jar B.
fn found_from_b(between: [Event], weight: Str) -> List<Text> {
  events = [weigh(1, 1, "23.9 g")] + between + [weigh(1, 2, weight)]
  findings(with_usual_mix([(1, mix(2, "30 g", "200 ml"))] + events.map(event => (20, event))))
}

fn at_most(weight: Str) -> Text {
  "The water in jar B holds on to its alum, so we'd expect {weight} at most."
}

test "a crystal that's never moved or broken gets half a gram from each jar" {
  expect found_from_b([], "41.8 g") == []
  expect found_from_b([], "41.9 g") == [at_most("41.8 g")]
}

test "a crystal that's been moved gets one half gram in all" {
  expect found_from_b([move(1, 1, 2)], "41.3 g") == []
  expect found_from_b([move(1, 1, 2)], "41.4 g") == [at_most("41.3 g")]
}

test "a crystal that's been broken gets one half gram in all, though it's never moved" {
  broken = breakage(1, 1, "20 g", "3.9 g", :lost)
  expect found_from_b([broken], "37.4 g") == []
  expect found_from_b([broken], "37.5 g") == [at_most("37.4 g")]
}
