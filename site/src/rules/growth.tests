import ./event { Event }
import ./helpers { breakage, mix, move, redissolve, reviewed, weigh }

fn lives(events: [(Int, Event)]) -> List<Life> {
  lives_in(reviewed([(1, mix(1, "50 g", "200 ml"))] + events).steps)
}

test "a line on the chart ends where its crystal is redissolved" {
  found = lives([
    (2, weigh(1, 1, "1 g")), (3, weigh(2, 1, "2 g")), (4, weigh(1, 1, "3 g")),
    (5, redissolve(1, 1)), (6, weigh(1, 1, "1 g")),
  ])
  expect found.map(life => (life.crystal, life.points.map(point => point.day), life.redissolved_on))
    == [(1, [2, 4], 5), (2, [3], none), (1, [6], none)]
}

test "a line on the chart goes on where its crystal is moved" {
  found = lives([(2, weigh(1, 1, "1 g")), (3, move(1, 1, 2)), (4, weigh(1, 2, "1 g"))])
  expect found.map(life => (life.points.size, life.redissolved_on)) == [(2, none)]
}

test "a line on the chart drops at a break, and the chart reaches the whole crystal" {
  found =
    lives([(11, breakage(1, 1, "5 g", "15 g", :lost)), (12, breakage(1, 1, "4 g", none, :lost))])
  expect found[0].points.map(point => point.heights()) == [[20_000, 5000], [5000, 4000]]
  expect heaviest_to_show(found) == 32_500
}

test "a wild reading doesn't flatten the chart" {
  expect heaviest_to_show(lives([(11, weigh(1, 1, "20 g")), (11, weigh(1, 1, "20 kg"))])) == 32_500
  expect heaviest_to_show(lives([(11, weigh(1, 1, "20 g")), (11, weigh(1, 1, "38 g"))])) == 38_000
  expect heaviest_to_show(lives([(11, weigh(1, 1, "2 g"))])) == 4000
  expect heaviest_to_show([]) == 0
}

test "an axis reaches its value in a few round steps" (most: u32) {
  axis = Axis.reaching(most, 100)
  expect axis.end >= most and 2 <= axis.ticks().size <= 8
  expect Axis.reaching(32, 1).ticks() == [0, 5, 10, 15, 20, 25, 30, 35]
}

test "each point has the limit from before its weighing, and says whether it was questioned" {
  points = lives([
    (11, weigh(1, 1, "20 g")), (11, weigh(1, 1, "60 g")), (11, weigh(1, 1, "32.5 g")),
  ])[0].points
  expect points.map(point => (point.limit, point.is_questioned, point.is_within_limit()))
    == [(32_500, false, true), (32_500, true, false), (32_500, false, true)]
  expect lives([(11, weigh(1, 2, "5 g"))])[0].points[0].limit == 500
}

test "the chart reaches the highest limit, and a reading of up to twice that" {
  seed = (2, weigh(1, 1, "1 g"))
  expect heaviest_to_show(lives([seed, (11, weigh(1, 1, "20 g"))])) == 32_500
  grown = (11, weigh(1, 1, "32.5 g"))
  expect heaviest_to_show(lives([grown, (11, weigh(1, 1, "65 g"))])) == 65_000
  expect heaviest_to_show(lives([grown, (11, weigh(1, 1, "66 g"))])) == 32_500
}

test "an axis has the smallest step that will do" {
  expect [1, 7, 8, 14, 15, 36]
      .map(most => Axis.reaching(most, 1))
      .map(axis => (axis.step, axis.end))
    == [(1, 1), (1, 7), (2, 8), (2, 14), (5, 15), (10, 40)]
}

test "a limit shows if its line runs from one day to another on the chart, if only along the top" {
  rising = lives([(2, weigh(1, 1, "1 g")), (11, weigh(1, 1, "2 g"))])[0]
  expect rising.points.map(point => point.limit) == [27_100, 32_500]
  expect [27_100, 27_101].map(end => rising.has_limit_under(end)) == [false, true]

  // By day 41 the jar may have dried up.
  level = lives([(41, weigh(1, 1, "30 g")), (42, weigh(1, 1, "31 g"))])[0]
  expect [49_999, 50_000].map(end => level.has_limit_under(end)) == [false, true]
}
