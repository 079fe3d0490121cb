// A mix whose Temperature is blank, and whose jar is poured off the same day. At 20 °C, 200 ml of
// water holds 24 g.
import ./contest { Contest }
import ./event { Event }
import ./helpers { diary_of, findings, finish, mix, pour, reviewed, rough_mix, spill, temperature }
import ./ledger { Label }
import ./outcome { outcome_of }
import ./reading { decimal_text }
import ./review { Review, Step }
import ../words { letter }

fn assumed(degrees: Str, jar: Str = "A") -> Text {
  "With no temperature to go on, we assumed {degrees} °C, "
    + "so some alum stayed in jar {jar} when it was poured."
}

fn blank(powder: Str) -> Event { rough_mix(1, powder, water: "200 ml") }
fn filter() -> Event { pour(1, 2, "100 percent") }

test "a mix that's filtered the same day is asked how warm it was, and is offered no guess" {
  review = reviewed([(1, blank(each("60 g", "24.6 g"))), (1, filter())])
  expect findings(review) == [assumed("20")] and review.steps[0].questions[0].guesses == []
  expect review.bench.alum_in(2) == 24_000
}

test "a filtered mix that gives its temperature is asked nothing, and its crystal is possible" {
  hot = mix(1, "60 g", "200 ml", "65 celsius")
  review = reviewed([(1, hot), (1, filter()), (20, finish(1, 2, "30 g", "30 mm"))])
  expect outcome_of(review)?.verdict == :possible
}

test "a mix isn't asked how warm it was unless the blank could be why alum stayed behind" {
  heated = temperature(1, "65 celsius", was_heated: true)
  events: List<(Int, Event)> = each(
    [(1, blank("24.5 g")), (1, filter())],
    [(1, blank("60 g")), (2, filter())],
    [(1, blank("60 g")), (1, pour(1, 2, "100 percent", with_solids: true))],
    [(1, blank("60 g")), (1, spill(1, "100 percent"))],
    [(1, blank("60 g")), (1, heated), (1, filter())],
    [(1, temperature(1, "20 celsius")), (1, blank("60 g")), (1, filter())],
  )
  expect findings(reviewed(events)) == []
}

test "a temperature from an earlier day is what's assumed, and one after the pour is too late" {
  heated = temperature(1, "65 celsius", was_heated: true)
  events = [(1, temperature(1, "17.5 celsius")), (2, blank("60 g")), (2, filter()), (2, heated)]
  expect findings(reviewed(events)) == [assumed("17.5")]
}

test "a slip in the mix's numbers is asked about first, and keeps its guess" {
  review = reviewed([(1, blank("60 kg")), (1, filter())])
  expect findings(review) == ["The diary leaves 100 g in the bag at this point."]
  expect review.steps[0].questions[0].guesses.map(guess => guess.event) == [blank("60 g")]
}

type Grams = Int where 10 <= it <= 100
type Millilitres = Int where 180 <= it <= 400
type Percent = Int where 50 <= it <= 100

// The water was really at 60 °C, and dissolved it all. By day 31, jar B has lost 150 ml.
test "an honest crystal from a hot mix is possible, or else the mix is the first to be asked" (
  grams: Grams,
  water: Millilitres,
  percent: Percent,
) {
  grown = 10 * grams * percent - 120 * max(0, water * percent / 100 + 1 - 150)
  if grown < 100 { return }

  side = (F64(grown) * 2.0 / 1.75).cbrt()
  review = reviewed([
    (1, rough_mix(1, "{grams} g", water: "{water} ml")),
    (1, pour(1, 2, "{percent} percent")),
    (31, finish(1, 2, "{grown} mg", "{side.to_fixed(1)} mm")),
  ])
  expect outcome_of(review)?.verdict == :possible or findings(review).first() == assumed("20")
}

type Few = Label where it <= 2
type Chore = blank(Few, is_weak: Bool) | hot(Few) | read(Few) | pour(Few, Bool) | water(Few) | wait
type Chores = List<Chore> where it.size <= 10

// Each of the questions is answered, so that all of them show.
fn answered(chores: [Chore]) -> Review {
  var events = List<(Int, Event)>(), today = 1
  for chore in chores {
    events.push(
      (
        today,
        match chore {
          :blank(jar, is_weak) =>
            rough_mix(jar, if is_weak { "1 g" } else { "9 g" }, water: "20 ml")
          :hot(jar) => mix(jar, "9 g", "20 ml", "40 celsius")
          :read(jar) => temperature(jar, "15 celsius")
          :pour(jar, with_solids) => pour(jar, 3 - jar, "50 percent", with_solids: with_solids)
          :water(jar) => helpers.top_up(jar, "50 ml")
          :wait => {
            today += 1
            continue
          }
        },
      )
    )
  }

  var diary = diary_of(events)
  loop {
    review = Review(Contest {}, diary.in_order())
    step = review.steps.first_where(it => it.open_questions() > 0) else return review
    for it in step.questions {
      diary.answer(step.entry.id, it.doubt.topic(), it.finding, "Yes.")
    }
  }
}

// What a step should be told, going by the bench that the review has just before each pour.
fn expected_of(steps: [Step], at: Int) -> Text? {
  :mix(mixed) = steps[at].entry.writing.event else return none
  if mixed.temperature is not none { return none }

  for i, step in steps {
    if step.day != steps[at].day { continue }
    match step.entry.writing.event {
      :mix(it) if it.jar == mixed.jar and it.temperature is not none => return none
      :temperature(it) if it.jar == mixed.jar => return none
      :pour(it) if i > at and it.from == mixed.jar and not it.with_solids => if step.before.alum_in(
        it.from
      ) - step.before.dissolved_in(it.from) > 500 {
        return assumed(
          decimal_text(step.before.jar(it.from).temperature(), 3),
          jar: letter(it.from),
        )
      }
      else => {}
    }
  }

  none
}

test "in any diary, a mix is asked how warm it was just if a pour left alum behind for want of it" (
  chores: Chores,
) {
  steps = answered(chores).steps
  for at, step in steps {
    asked = step.questions.first_where(it => it.finding.contains("we assumed"))
    expect asked?.finding == expected_of(steps, at) and asked?.guesses.first() is none
  }
}
