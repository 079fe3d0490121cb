import ./contest { Contest }
import ./helpers {
  bench_with_crystal, finish, level, mix, pour, redissolve, reuse, scrape, spill, spill_powder,
  temperature, top_up, weigh,
}

fn first_doubt(bench: Bench, event: Event) -> Doubt? { doubts_about_numbers(bench, event).first() }
fn doubt(event: Event) -> Doubt? { first_doubt(bench_with_crystal(), event) }

test "growth is likely up to the table's limit, and possible up to the jar's alum" {
  expect doubt(weigh(1, 1, "32.5 g")) is none
  expect doubt(weigh(1, 1, "32.501 g")) == :unlikely_growth(1, 32_500)
  expect doubt(weigh(1, 1, "50 g")) == :unlikely_growth(1, 32_500)
  expect doubt(weigh(1, 1, "50.001 g")) == :impossible_growth(1, 50_000)
  expect doubt(weigh(1, 2, "8 g")) is none and doubt(weigh(1, 2, "8.5 g")) is none
  expect doubt(weigh(1, 2, "8.501 g")) == :impossible_growth(2, 8000)
}

test "a crystal can't creep up by less than half a gram in a weak solution" {
  var bench = Bench(Contest {})
  bench.follow(mix(1, "24 g", "200 ml"))
  expect first_doubt(bench, weigh(1, 1, "0.4 g")) is none
  bench.follow(weigh(1, 1, "0.4 g"))
  expect first_doubt(bench, weigh(1, 1, "0.8 g")) == :unlikely_growth(1, 500)
}

test "a crystal can't creep up by taking a rinsed jar's last traces, and then reading high" {
  var bench = Bench(Contest {})
  for event in [mix(1, "50 g", "200 ml"), weigh(1, 1, "8 g"), mix(2, "0.4 g", "100 ml")] {
    bench.follow(event)
  }

  for weight in ["8.1 g", "8.4 g", "8.5 g"] {
    expect first_doubt(bench, weigh(1, 2, weight)) is none
    bench.follow(weigh(1, 2, weight))
  }

  expect first_doubt(bench, weigh(1, 2, "8.6 g")) == :unlikely_growth(2, 8500)
}

test "a crystal may shrink a little" {
  expect doubt(weigh(1, 1, "6 g")) is none
  expect doubt(weigh(1, 1, "5.9 g")) == :shrank(8000)
}

test "the weight has to suit the size" {
  expect doubt(finish(1, 1, "15.4 g", "2 cm")) is none
  expect doubt(finish(1, 1, "15.5 g", "2 cm")) == :wrong_size(1750, 15_400)
  expect doubt(finish(1, 1, "14 g", "40 mm")) is none
  expect doubt(finish(1, 1, "13.9 g", "40 mm")) == :wrong_size(14_000, 123_200)
}

test "nothing can be taken that isn't there" {
  expect doubt(mix(2, "50.5 g", "200 ml")) is none
  expect doubt(mix(2, "51 g", "200 ml")) == :not_enough(:bag, 50_000)
  expect doubt(spill_powder("51 g")) == :not_enough(:bag, 50_000)
  expect doubt(reuse(1, "2 g")) == :not_enough(:leftovers, 0)
  expect doubt(redissolve(1, 1)) is none
  expect doubt(redissolve(2, 1)) == :not_enough(:crystal(2), 0)
  expect doubt(scrape(1, "24 g")) is none
  expect doubt(scrape(1, "30 g")) == :unlikely_growth(1, 24_500)
  expect doubt(scrape(1, "43 g")) == :not_enough(:jar(1), 42_000)
}

test "a crystal needs water to redissolve in" { expect doubt(redissolve(1, 2)) == :no_water(2) }

test "a jar can't give or show more liquid than it has" {
  expect doubt(level(1, "230 ml")) is none
  expect doubt(level(1, "240 ml")) == :too_much_liquid(1, 213_714)
  expect doubt(spill(1, "240 ml")) == :too_much_liquid(1, 213_714)
  expect doubt(pour(1, 2, "100 percent")) is none
  expect doubt(pour(2, 1, "50 percent")) == :too_much_liquid(2, 0)
}

test "readings that don't belong on a school bench are questioned" {
  expect doubt(top_up(1, "0.05 ml")) == :unusual(:water, false)
  expect doubt(top_up(1, "50 litres")) == :unusual(:water, true)
  expect doubt(spill(1, "101 percent")) == :unusual(:portion, true)
  expect doubt(weigh(1, 1, "-8 g")) == :unusual(:weight, false)
  expect doubt(temperature(1, "68 celsius")) == :hot_room
  expect doubt(temperature(1, "68 celsius", was_heated: true)) is none
  expect doubt(mix(2, "50 g", "20 ml")) == :wont_dissolve(11_600)
}

test "a reading that's just on a limit isn't questioned" {
  expect doubt(temperature(1, "45 celsius")) is none
  expect doubt(temperature(1, "45.001 celsius")) == :hot_room
  expect doubt(temperature(1, "0 celsius")) is none and doubt(top_up(1, "1 ml")) is none
  expect doubt(level(1, "235.085 ml")) is none and doubt(level(1, "235.086 ml")) is not none
  expect doubt(scrape(1, "25 g")) is none and doubt(scrape(1, "25.001 g")) is not none
  expect doubt(scrape(1, "42.5 g")) == :unlikely_growth(1, 24_500)
}
