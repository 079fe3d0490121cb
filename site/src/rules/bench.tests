import ./helpers {
  level, mix, pour, redissolve, reuse, scrape, spill, spill_powder, temperature, top_up, weigh,
}
import ./ledger { Totals }

// Jar A has 50 g in 200 ml at 60 °C. At 20 °C, that water holds 24 g.
fn hot_jar() -> Bench {
  var bench = Bench(Contest {})
  bench.follow(mix(1, "50 g", "200 ml"))
  bench
}

fn after(days: Int, events: [Event]) -> Bench {
  var bench = hot_jar()
  bench.stand(days)
  for event in events { bench.follow(event) }
  bench
}

test "a hot jar pours all its alum, and a cooled one leaves its crust behind" {
  expect after(0, [pour(1, 2, "50 percent")]).alum_in(2) == 25_000
  expect after(1, [pour(1, 2, "50 percent")]).alum_in(2) == 12_000
  expect after(1, [pour(1, 2, "50 percent", with_solids: true)]).alum_in(2) == 25_000
  expect after(1, [pour(1, 2, "25 percent")]).jars.values().map(jar => jar.water)
    == [150_000, 50_000]
}

test "hot and cold liquid meet in between" {
  expect after(0, [top_up(2, "300 ml"), pour(1, 2, "50 percent")]).jar(2).temperature() == 30_000
}

test "a spill in millilitres loses that share of the liquid" {
  // The 50 g of alum takes up 28.571 ml.
  expect hot_jar().liquid_in(1) == 228_571
  expect after(0, [spill(1, "32 ml")]).ledger.at(:lost) == 7000
  expect after(0, [spill(1, "5 litres")]).ledger.at(:lost) == 50_000
}

test "a crystal can grow by what cooling and drying release" {
  // After ten days at least 150 ml is left, which holds 18 g. Half a gram is allowed for.
  expect after(10, []).heaviest_likely(1, 1) == 32_500
  expect after(10, [temperature(1, "10 celsius")]).heaviest_likely(1, 1) == 38_500
  expect after(10, [scrape(1, "20 g")]).heaviest_likely(1, 1) == 12_500
  expect after(10, [weigh(2, 1, "5 g")]).heaviest_likely(1, 1) == 27_500
}

test "a top-up holds growth back from the next day on" {
  var bench = after(10, [top_up(1, "105 ml")])
  expect bench.heaviest_likely(1, 1) == 32_500
  bench.stand(1)
  expect bench.heaviest_likely(1, 1) == 20_500
}

test "a measured level replaces the guess at evaporation" {
  expect after(1, [level(1, "106.857 ml")]).jar(1).least_water == 100_000
  expect after(0, [level(1, "228.571 ml")]).jar(1).water == 200_000
}

test "a level counts on the day that it's read, apart from the water that was added that day" {
  // At 20 °C, 190 ml of water holds 22.8 g, and makes 203.029 ml of liquid.
  expect after(10, [level(1, "203.029 ml")]).heaviest_likely(1, 1) == 27_700
  expect after(10, [top_up(1, "10 ml"), level(1, "203.029 ml")]).heaviest_likely(1, 1) == 28_900
  poured_in = [top_up(2, "10 ml"), pour(2, 1, "100 percent"), level(1, "203.029 ml")]
  expect after(10, poured_in).heaviest_likely(1, 1) == 28_900
}

test "a room's temperature lasts, and heat doesn't" {
  var bench =
    after(1, [temperature(1, "25 celsius"), temperature(1, "40 celsius", was_heated: true)])
  expect bench.jar(1).temperature() == 40_000
  bench.stand(1)
  expect bench.jar(1).temperature() == 25_000
}

test "a jar that's over 45 °C has cooled by the next day, though nobody said it was heated" {
  (written, next_day) = each(("45 celsius", 45_000), ("45.1 celsius", 20_000))
  var bench = after(1, [temperature(1, written)])
  bench.stand(1)
  expect bench.jar(1).temperature() == next_day
}

test "growing and redissolving again and again uses no more powder" {
  var bench = after(1, [spill_powder("1 g")])
  for _ in 0..5 {
    for event in [weigh(1, 1, "20 g"), redissolve(1, 1), scrape(1, "6 g"), reuse(1, "5 g")] {
      bench.follow(event)
    }
  }

  expect bench.ledger.totals() == Totals { bag: 49_000, jars: 45_000, leftovers: 5000, lost: 1000 }
}

test "an impossible weight makes no alum, and the next weighing puts things right" {
  var bench = after(10, [weigh(1, 1, "4200 g")])
  expect bench.ledger.totals() == Totals { bag: 50_000, crystals: 50_000 }
  expect bench.heaviest_likely(1, 1) == 32_500
  bench.follow(weigh(1, 1, "5 g"))
  expect bench.ledger.totals() == Totals { bag: 50_000, jars: 45_000, crystals: 5000 }
}
