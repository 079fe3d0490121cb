import ./helpers { bench_with_crystal, finish, mix, temperature, top_up, weigh }

fn guessed(event: Event) -> List<Event> {
  guesses(bench_with_crystal(), event).map(guess => guess.event)
}

test "a wrong unit is guessed" {
  expect guessed(weigh(1, 1, "9500 g")) == [weigh(1, 1, "9500 mg")]
  expect guessed(weigh(1, 1, "9.5 kg")) == [weigh(1, 1, "9.5 g")]
  expect guessed(weigh(1, 1, "0.4 g")) == [weigh(1, 1, "0.4 oz")]
  expect guessed(top_up(1, "0.05 ml")) == [top_up(1, "0.05 litres")]
  expect guessed(temperature(1, "68 celsius")) == [temperature(1, "68 fahrenheit")]
  expect guessed(temperature(1, "20 fahrenheit")) == [temperature(1, "20 celsius")]
}

test "all three sides change their unit together" {
  expect guessed(finish(1, 1, "20 g", "3 mm")) == [finish(1, 1, "20 g", "3 cm")]
}

test "a missing decimal point is guessed" {
  expect guessed(weigh(1, 1, "124 g")) == [weigh(1, 1, "12.4 g")]
}

test "nothing is guessed if no slip explains a weight" {
  expect guessed(weigh(1, 1, "45 g")).is_empty()
}

test "a level that's too high isn't guessed to be one that's too low" {
  expect guessed(helpers.level(1, "1800 ml")) == [helpers.level(1, "180 ml")]
}

test "the point is tried up to two places each way, and two guesses are the most" {
  expect guessed(weigh(1, 1, "1.5 g")) == [weigh(1, 1, "15 g")]
  expect guessed(helpers.level(1, "1.8 ml")) == [helpers.level(1, "180 ml")]

  // A litre of water would settle this one too.
  expect guessed(mix(2, "38 g", "10 ml", "8 celsius"))
    == [mix(2, "38 g", "10 ml", "80 celsius"), mix(2, "0.38 g", "10 ml", "8 celsius")]
}
