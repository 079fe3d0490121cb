import ./contest { Contest }
import ./event { Event }
import ./helpers { diary_of, finish, level, mix, rough_mix, weigh }
import ./review { Review }

// The number of questions on each entry.
fn asked(events: [(Int, Event)], contest: Contest = Contest {}) -> List<Int> {
  Review(contest, diary_of(events).in_order()).steps.map(step => step.questions.size)
}

test "a crystal can't take all of a slurry on the day that it's mixed" {
  events = [(1, rough_mix(1, "100 g", water: "30 ml")), (1, finish(1, 1, "96 g", "50 mm"))]
  expect asked(events) == [0, 1]
  expect asked(events, contest: Contest { fastest_growth: 100_000 }) == [0, 0]
}

test "exactly the fastest growth passes, and a second weighing that day gets no more" {
  events = [
    (1, mix(1, "100 g", "200 ml")),
    (4, weigh(1, 1, "20 g")),
    (6, weigh(1, 1, "30 g")),
    (6, weigh(1, 1, "30.1 g")),
  ]
  expect asked(events) == [0, 0, 0, 1]
}

test "falling levels don't make a crystal possible overnight" {
  levels = ["270 ml", "135 ml", "68 ml"].map(liquid => (2, level(1, liquid)))
  events = [(1, mix(1, "60 g", "500 ml"))] + levels + [(2, finish(1, 1, "52 g", "40 mm"))]
  expect asked(events) == [0, 0, 0, 0, 1]
}
