// The examples that README.md gives under "Limits". The owner has accepted these answers, so one
// that changes has to change there too.
import ./contest { Contest }
import ./helpers {
  doubts, entered, findings, finish, mix, move, pour, reviewed, rough_mix, spill, temperature,
  top_up, usual_mix, weigh, with_usual_mix,
}
import ./outcome { Verdict, outcome_of }

test "a temperature that's taken as a hot mix cools lasts, unless the jar is said to be heated" {
  expect findings(entered([(1, temperature(1, "40 celsius"))], 20, 1, "15 g"))
    == ["The water in jar A holds on to its alum, so we'd expect 0 g at most."]

  heated = (1, temperature(1, "40 celsius", was_heated: true))
  expect outcome_of(entered([heated], 20, 1, "23.9 g"))?.verdict == :possible
}

test "only tipping out all of a jar stops alum from coming back after an earlier spill" {
  (portion, verdict, lost): (Str, Verdict, Int) =
    each(("99 percent", :possible, 51_000), ("100 percent", :unaccounted, 60_000))
  review = with_usual_mix([
    (31, spill(1, "50 percent")),
    (31, spill(1, portion, with_solids: true)),
    (31, finish(1, 1, "9 g", "25 mm")),
  ])
  expect outcome_of(review)?.verdict == verdict and review.bench.ledger.at(:lost) == lost
}

test "dry alum passes as a crystal, if its jar gets water later that day" {
  events = [rough_mix(2, "40 g"), finish(1, 2, "40 g", "35 mm"), top_up(2, "400 ml")]
  expect outcome_of(with_usual_mix(events.map(event => (10, event))))?.verdict == :possible
}

// Jars A and B could release 13 g between them, so with no rounding the limit would be 13.5 g.
test "rounding at each pour can leave a limit a milligram high" {
  half = pour(2, 1, "50 percent")
  moved = [mix(2, "13 g", "100 ml"), move(1, none, 1), move(1, 1, 2), weigh(1, 2, "13.5 g")]
  (weight, questions) = each(("13.501 g", 0), ("13.502 g", 1))
  events = moved[..] + [half, half, half, weigh(1, 2, weight)]
  review = reviewed([usual_mix()] + events.map(event => (1, event)), contest: Contest {
    fastest_growth: 1_000_000,
  })

  expect doubts(review).size == questions
}
