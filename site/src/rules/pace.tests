import ./contest { Contest }
import ./diary { Topic }
import ./doubt { Doubt }
import ./event { Event }
import ./helpers {
  breakage, diary_of, doubts_at, finish, level, mix, move, redissolve, reply, reviewed, rough_mix,
  scrape, top_up, usual_mix, weigh,
}
import ./ledger { Label }
import ./review { Review }

// What's asked about the last entry. Nothing may be asked about the others.
fn asked(events: [(Int, Event)], contest: Contest = Contest {}) -> List<Doubt> {
  steps = reviewed(events, contest: contest).steps
  expect steps[..steps.size - 1].all(step => step.questions.is_empty())
  doubts_at(steps[steps.size - 1])
}

test "a crystal can't take all of a slurry on the day that it's mixed" {
  events = [(1, rough_mix(1, "100 g", water: "30 ml")), (1, finish(1, 1, "96 g", "50 mm"))]
  expect asked(events) == [:too_fast(5000)]
  expect asked(events, contest: Contest { fastest_growth: 100_000 }) == []
}

test "exactly the fastest growth passes, and a second weighing that day gets no more" {
  events = [
    (1, mix(1, "100 g", "200 ml")),
    (4, weigh(1, 1, "20 g")),
    (6, weigh(1, 1, "30 g")),
    (6, weigh(1, 1, "30.1 g")),
  ]
  expect asked(events) == [:too_fast(30_000)]
}

test "falling levels don't make a crystal possible overnight" {
  levels = ["270 ml", "135 ml", "68 ml"].map(liquid => (2, level(1, liquid)))
  events = [(1, mix(1, "60 g", "500 ml"))] + levels + [(2, finish(1, 1, "52 g", "40 mm"))]
  expect asked(events) == [:too_fast(10_000)]
}

test "crust can come as fast as it likes" {
  expect asked([(1, mix(1, "100 g", "200 ml")), (1, scrape(1, "70 g"))]) == []
}

test "the table is asked about first, and the pace needs an answer of its own" {
  var diary = diary_of([usual_mix(), (2, weigh(1, 1, "30 g"))])
  for (topic, doubts) in [
    (Topic.size, [Doubt.unlikely_growth(1, 13_100)].list()),
    (:growth, [:unlikely_growth(1, 13_100), :too_fast(10_000)]),
  ] {
    reply(edit diary, 2, topic, "")
    review = Review(Contest {}, diary.in_order())
    expect doubts_at(review.steps[1]) == doubts and review.open_questions() == 1
  }
}

test "the pace counts from an earlier weight as it's written, and from the first mix's date" {
  entries = diary_of([
    (1, weigh(1, 1, "1 g")),
    (5, weigh(2, 1, "4 kg")),
    (5, mix(1, "60 g", "400 ml")),
    (7, weigh(2, 1, "1 g")),
    (900_007, weigh(2, 1, "1 g")),
  ]).in_order()
  expect List.filled_by(5, at => heaviest_in_time(Contest {}, entries, at))
    == [0, 5000, none, 4_010_000, 4_500_001_000]
  expect heaviest_in_time(Contest {}, entries[..2], 1) == 0
}

test "a guess isn't offered if it would be too fast" {
  diary = diary_of([(1, mix(1, "100 g", "200 ml")), (2, weigh(1, 1, "0.9 kg"))])
  guesses = Review(Contest {}, diary.in_order()).steps[1].questions[0].guesses

  // The jar could give 0.9 oz, but not overnight.
  expect guesses.map(guess => guess.event) == [weigh(1, 1, "0.9 g")]
}

// Jar A has solid to spare, and the crystal weighs 10 g on day 3.
fn limit_after(events: [(Int, Event)]) -> Int? {
  entries = diary_of([(1, mix(1, "100 g", "200 ml")), (3, weigh(1, 1, "10 g"))] + events).in_order()
  heaviest_in_time(Contest {}, entries, entries.size - 1)
}

test "the nights that a crystal spends out aren't counted" {
  events = [
    (1, mix(1, "100 g", "200 ml")),
    (3, weigh(1, 1, "10 g")),
    (4, move(1, 1, none)),
    (10, move(1, none, 1)),
  ]
  expect asked(events[..] + [(12, weigh(1, 1, "25 g"))]) == []
  expect asked(events[..] + [(12, weigh(1, 1, "25.1 g"))]) == [:too_fast(25_000)]
}

test "the pace always allows one day, though every night was spent out" {
  expect limit_after([(3, move(1, 1, none)), (12, weigh(1, 1, "1 g"))]) == 15_000
}

test "an entry that disagrees with a move says where the nights since then were spent" {
  expect limit_after([(5, move(1, 1, none)), (12, weigh(1, 2, "1 g"))]) == 55_000
  expect limit_after([(5, move(1, 1, 2)), (10, move(1, none, 1)), (12, weigh(1, 1, "1 g"))])
    == 30_000
}

test "a new seed that comes from out of the liquid counts from that day" {
  expect limit_after([(10, move(2, none, 1)), (12, weigh(2, 1, "1 g"))]) == 10_000
  expect limit_after([(10, move(2, 2, 1)), (12, weigh(2, 1, "1 g"))]) == 60_000
}

test "a broken crystal counts from what's left, and its piece comes off that day's limit" {
  broken = [
    (1, mix(1, "100 g", "200 ml")),
    (4, weigh(1, 1, "20 g")),
    (5, breakage(1, 1, "10 g", "12 g", :jar)),
  ]
  (day, most) = each((5, 13_000), (6, 15_000))
  expect asked(broken[..] + [(day, weigh(1, 1, "{most} mg"))]) == []
  expect asked(broken[..] + [(day, weigh(1, 1, "{most + 100} mg"))]) == [:too_fast(most)]
}

test "a break's two weights count together, and so do a day's pieces, weighed or not" {
  grown = [(1, mix(1, "100 g", "200 ml")), (4, weigh(1, 1, "20 g"))]
  expect asked(grown[..] + [(5, breakage(1, 1, "13 g", "12.1 g", :lost))]) == [:too_fast(25_000)]

  twice = [(5, breakage(1, 1, "12 g", none, :lost)), (5, breakage(1, 1, "11 g", "2 g", :lost))]
  expect asked(grown[..] + twice + [(5, weigh(1, 1, "15.1 g"))]) == [:too_fast(15_000)]
  expect asked(grown[..] + twice + [(5, redissolve(1, 1)), (5, weigh(1, 1, "25 g"))]) == []
}

type Few = Label where it <= 2
type Days = Int where 0 <= it <= 3
type Grams = Int where 1 <= it <= 30
type Deed = wait(Days) | weigh(Few, Grams) | redissolve(Few) | take_out_or_put_back(Few) | stir
type Rate = Int where 1 <= it <= 8

// The model goes a day at a time. Each crystal has an allowance, which grows every night that it
// spends in its jar.
data Allowance { base: Int = 0, nights: Int, weighed_today: Int? = none, is_out: Bool = false }

fn Allowance.next_day(self) -> Allowance {
  grown = if @is_out { 0 } else { 1 }
  weight = @weighed_today else return Allowance { ..self, nights: @nights + grown }
  Allowance { base: weight, nights: grown, is_out: @is_out }
}

// The jar has enough solid for any of these weights, so only time stands in their way.
test "a weighing is questioned just if it outgrows the contest's pace" (
  rate: Rate,
  idle: Days,
  deeds: List<Deed>,
) {
  var events = [(1, top_up(2, "5 ml")), (1 + idle, rough_mix(1, "90 g", water: "30 ml"))].list()
  var today = 1 + idle, since_mixing = 1, limits = Map<Int, Int>()
  var allowances = List.filled(3, Allowance { nights: 1 })
  for deed in deeds {
    match deed {
      :wait(days) => for _ in 0..days {
        today += 1
        since_mixing += 1
        allowances = allowances.map(it => it.next_day())
      }
      :weigh(crystal, grams) => {
        most = allowances[crystal].base + rate * max(1, allowances[crystal].nights)
        if grams > most { limits[events.size] = 1000 * most }
        allowances[crystal].weighed_today = grams
        events.push((today, weigh(crystal, 1, "{grams} g")))
      }
      :redissolve(crystal) => {
        allowances[crystal] = Allowance { nights: since_mixing }
        events.push((today, redissolve(crystal, 1)))
      }
      :take_out_or_put_back(crystal) => {
        was_out = allowances[crystal].is_out
        allowances[crystal].is_out = not was_out
        events.push((today, if was_out { move(crystal, none, 1) } else { move(crystal, 1, none) }))
      }
      :stir => events.push((today, rough_mix(2, "0.1 g")))
    }
  }

  review = reviewed(events, contest: Contest { fastest_growth: 1000 * rate })
  for at, step in review.steps {
    doubts = doubts_at(step).filter(it => it.topic() != :date)
    if step.entry.writing.event is not :weigh(_) { continue }

    // One of these questions comes first, so the pace's limit is read directly.
    if doubts is [:shrank(_) | :grew_while_out(_)] {
      most = heaviest_in_time(review.bench.contest, review.steps.map(it => it.entry), at)
      weight = step.entry.writing.event.reading(:weight)?.amount() else 0
      expect limits.get(at) == if weight > (most else 0) { most } else { none }
      continue
    }

    expect doubts == if limits.get(at) is some(most) { [:too_fast(most)] } else { [] }
  }
}
