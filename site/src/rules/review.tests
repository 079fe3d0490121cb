import ./helpers { doubts, mix, reviewed, top_up, weigh }

test "an entry that's written late is followed on its own day" {
  review = reviewed([(12, weigh(1, 1, "30 g")), (2, mix(1, "50 g", "200 ml"))])
  expect review.steps.map(step => (step.day, step.after.alum_in(1))) == [(1, 50_000), (11, 20_000)]
  expect review.open_questions() == 0
}

test "a date far in the future is questioned" {
  review = reviewed([(1, top_up(1, "5 ml")), (46, top_up(1, "5 ml")), (900_046, top_up(1, "5 ml"))])
  expect doubts(review) == [:long_gap(900_000)]
}

test "a silence of 46 days is questioned" {
  expect doubts(reviewed([(1, top_up(1, "5 ml")), (47, top_up(1, "5 ml"))])) == [:long_gap(46)]
}
