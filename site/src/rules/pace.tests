import ./contest { Contest }
import ./event { Event }
import ./helpers { diary_of, finish, level, mix, redissolve, rough_mix, top_up, weigh }
import ./ledger { Label }
import ./review { Review }

// The number of questions on each entry.
fn asked(events: [(Int, Event)], contest: Contest = Contest {}) -> List<Int> {
  Review(contest, diary_of(events).in_order()).steps.map(step => step.questions.size)
}

test "a crystal can't take all of a slurry on the day that it's mixed" {
  events = [(1, rough_mix(1, "100 g", water: "30 ml")), (1, finish(1, 1, "96 g", "50 mm"))]
  expect asked(events) == [0, 1]
  expect asked(events, contest: Contest { fastest_growth: 100_000 }) == [0, 0]
}

test "exactly the fastest growth passes, and a second weighing that day gets no more" {
  events = [
    (1, mix(1, "100 g", "200 ml")),
    (4, weigh(1, 1, "20 g")),
    (6, weigh(1, 1, "30 g")),
    (6, weigh(1, 1, "30.1 g")),
  ]
  expect asked(events) == [0, 0, 0, 1]
}

test "falling levels don't make a crystal possible overnight" {
  levels = ["270 ml", "135 ml", "68 ml"].map(liquid => (2, level(1, liquid)))
  events = [(1, mix(1, "60 g", "500 ml"))] + levels + [(2, finish(1, 1, "52 g", "40 mm"))]
  expect asked(events) == [0, 0, 0, 0, 1]
}

type Few = Label where it <= 2
type Days = Int where 0 <= it <= 3
type Grams = Int where 1 <= it <= 30
type Deed = wait(Days) | weigh(Few, Grams) | redissolve(Few) | stir
type Rate = Int where 1 <= it <= 8

// The model goes a day at a time. Each crystal has an allowance, which grows every night.
data Allowance { most: Int, weighed_today: Int? = none }

// The jar has enough solid for any of these weights, so only time stands in their way.
test "a weighing is questioned just if it outgrows the contest's pace" (
  rate: Rate,
  idle: Days,
  deeds: List<Deed>,
) {
  var events = [(1, top_up(2, "5 ml")), (1 + idle, rough_mix(1, "90 g", water: "30 ml"))].list()
  var today = 1 + idle, since_mixing = rate, limits = Map<Int, Int>()
  var allowances = List.filled(3, Allowance { most: rate })
  for deed in deeds {
    match deed {
      :wait(days) => for _ in 0..days {
        today += 1
        since_mixing += rate
        allowances =
          allowances.map(it => Allowance { most: (it.weighed_today else it.most) + rate })
      }
      :weigh(crystal, grams) => {
        if grams > allowances[crystal].most {
          limits[events.size] = 1000 * allowances[crystal].most
        }

        allowances[crystal].weighed_today = grams
        events.push((today, weigh(crystal, 1, "{grams} g")))
      }
      :redissolve(crystal) => {
        allowances[crystal] = Allowance { most: since_mixing }
        events.push((today, redissolve(crystal, 1)))
      }
      :stir => events.push((today, rough_mix(2, "0.1 g")))
    }
  }

  review = Review(Contest { fastest_growth: 1000 * rate }, diary_of(events).in_order())
  for at, step in review.steps {
    topics = step.questions.map(question => question.doubt.topic())
    if step.entry.writing.event is not :weigh(_) or topics.has(:shrinking) { continue }
    expect topics.any(topic => topic != :date) == limits.has(at)
  }
}
