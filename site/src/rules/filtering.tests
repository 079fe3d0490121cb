// A mix whose Temperature is blank, and whose jar is poured off the same day. At 20 °C, 200 ml of
// water holds 24 g.
import ./contest { Contest }
import ./event { Event }
import ./helpers { diary_of, finish, mix, pour, rough_mix, spill, temperature }
import ./outcome { outcome_of }
import ./review { Review }

fn reviewed(events: [(Int, Event)]) -> Review { Review(Contest {}, diary_of(events).in_order()) }

fn findings(review: Review) -> List<Text> {
  review.steps.flat_map(step => step.questions.map(question => question.finding))
}

fn assumed(degrees: Str, jar: Str = "A") -> Text {
  "With no temperature to go on, we assumed {degrees} °C, "
    + "so some alum stayed in jar {jar} when it was poured."
}

fn blank(powder: Str) -> Event { rough_mix(1, powder, water: "200 ml") }
fn filter() -> Event { pour(1, 2, "100 percent") }

test "a mix that's filtered the same day is asked how warm it was, and is offered no guess" {
  review = reviewed([(1, blank(each("60 g", "24.6 g"))), (1, filter())])
  expect findings(review) == [assumed("20")] and review.steps[0].questions[0].guesses == []
  expect review.bench.alum_in(2) == 24_000
}

test "with its temperature written, it's asked nothing, and its crystal is possible" {
  hot = mix(1, "60 g", "200 ml", "65 celsius")
  review = reviewed([(1, hot), (1, filter()), (20, finish(1, 2, "30 g", "30 mm"))])
  expect outcome_of(review)?.verdict == :possible
}

test "it isn't asked unless the blank could be why alum stayed behind" {
  heated = temperature(1, "65 celsius", was_heated: true)
  events: List<(Int, Event)> = each(
    [(1, blank("24.5 g")), (1, filter())],
    [(1, blank("60 g")), (2, filter())],
    [(1, blank("60 g")), (1, pour(1, 2, "100 percent", with_solids: true))],
    [(1, blank("60 g")), (1, spill(1, "100 percent"))],
    [(1, blank("60 g")), (1, heated), (1, filter())],
    [(1, temperature(1, "20 celsius")), (1, blank("60 g")), (1, filter())],
  )
  expect findings(reviewed(events)) == []
}

test "a temperature from an earlier day is what's assumed, and one after the pour is too late" {
  heated = temperature(1, "65 celsius", was_heated: true)
  events = [(1, temperature(1, "17.5 celsius")), (2, blank("60 g")), (2, filter()), (2, heated)]
  expect findings(reviewed(events)) == [assumed("17.5")]
}

test "a slip in the mix's numbers is asked about first, and keeps its guess" {
  review = reviewed([(1, blank("60 kg")), (1, filter())])
  expect findings(review) == ["The diary leaves 100 g in the bag at this point."]
  expect review.steps[0].questions[0].guesses.map(guess => guess.event) == [blank("60 g")]
}
