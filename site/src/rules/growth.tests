import ./contest { Contest }
import ./event { Event }
import ./helpers { diary_of, mix, redissolve, weigh }
import ./review { Review }

fn lives(events: [(Int, Event)]) -> List<Life> {
  lives_in(Review(Contest {}, diary_of([(1, mix(1, "50 g", "200 ml"))] + events).in_order()).steps)
}

test "a line ends where its crystal is redissolved" {
  found = lives([
    (2, weigh(1, 1, "1 g")), (3, weigh(2, 1, "2 g")), (4, weigh(1, 1, "3 g")),
    (5, redissolve(1, 1)), (6, weigh(1, 1, "1 g")),
  ])
  expect found.map(life => (life.crystal, life.points.map(point => point.day), life.redissolved_on))
    == [(1, [2, 4], 5), (2, [3], none), (1, [6], none)]
}

test "a wild reading doesn't flatten the chart" {
  expect heaviest_to_show(lives([(11, weigh(1, 1, "20 g")), (11, weigh(1, 1, "20 kg"))])) == 32_500
  expect heaviest_to_show(lives([(11, weigh(1, 1, "20 g")), (11, weigh(1, 1, "38 g"))])) == 38_000
  expect heaviest_to_show(lives([(11, weigh(1, 1, "2 g"))])) == 4000
  expect heaviest_to_show([]) == 0
}

test "an axis reaches its value in a few round steps" (most: u32) {
  axis = Axis.reaching(most, 100)
  expect axis.end >= most and 2 <= axis.ticks().size <= 8
  expect Axis.reaching(32, 1).ticks() == [0, 5, 10, 15, 20, 25, 30, 35]
}
