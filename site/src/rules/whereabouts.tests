import ./contest { Contest }
import ./diary { Topic }
import ./helpers {
  diary_of, findings, finish, mix, move, redissolve, reply, reviewed, usual_mix, weigh,
}
import ./review { Review }

// Jars A to C have solid to spare, and these events come on day 11.
fn found_in(events: [Event]) -> List<Text> {
  mixes = [mix(1, "30 g", "100 ml"), mix(2, "30 g", "100 ml"), mix(3, "30 g", "100 ml")]
  findings(reviewed(mixes.map(it => (1, it)) + events.map(it => (11, it))))
}

const in_b = "The diary last had crystal 1 in jar B."
const out_of_a = "Crystal 1 was taken out of jar A, and hasn't been moved back."

test "a move is missing if the next entry finds the crystal somewhere else" {
  (to_b, out) = (move(1, 1, 2), move(1, 1, none))
  expect found_in([to_b, each(weigh(1, 1, "1 g"), move(1, 3, 1), move(1, none, 1))]) == [in_b]
  expect found_in([out, each(weigh(1, 2, "1 g"), move(1, 1, 2))]) == [out_of_a]
}

test "no move is missing if the next entry agrees, or is about another crystal, or a new one" {
  events: List<Event> = each(
    [move(1, 1, 2), move(1, 2, none), weigh(1, 2, "1 g"), move(1, none, 3), weigh(1, 3, "1 g")],
    [move(1, none, 2), weigh(2, 1, "1 g"), move(3, 3, 1)],
    [move(1, 1, none), redissolve(1, 2), weigh(1, 3, "1 g")],
    [weigh(1, 1, "1 g"), move(1, none, 2)],
  )
  expect found_in(events) == []
}

test "once it's weighed, a crystal may name any jar, unless it's out" {
  weighed = [move(1, 1, 2), weigh(1, 2, "1 g")]
  expect found_in(weighed[..] + [weigh(1, 3, "1 g"), move(1, 1, 2)]) == []
  expect found_in(weighed[..] + [move(1, none, 1)]) == [in_b]
  expect found_in(weighed[..] + [finish(1, 2, "1 g", "1 cm"), move(1, none, 1)]) == []
  expect found_in([move(1, 1, none), weigh(1, 1, "1 g"), weigh(1, 2, "1 g")]) == [out_of_a]
}

test "an entry that disagrees with a move is followed as written, so it's asked about only once" {
  expect found_in([move(1, 1, 2), move(1, 3, 1), weigh(1, 1, "1 g")]) == [in_b]
  expect found_in([move(1, 1, none), weigh(1, 2, "1 g"), move(1, 2, 3)]) == [out_of_a]
}

test "a missing move is asked about first, and its answer doesn't settle the weight" {
  var diary = diary_of([usual_mix(), (2, move(1, 1, 2)), (9, weigh(1, 1, "9 kg"))])
  asked = Review(Contest {}, diary.in_order()).steps[2].questions
  expect asked.map(it => (it.doubt.topic(), it.guesses.size)) == [(Topic.whereabouts, 0)]

  reply(edit diary, 3, :whereabouts, "I moved it back.")
  next = Review(Contest {}, diary.in_order()).steps[2].questions[1]
  expect next.answer is none and next.guesses.map(guess => guess.event) == [weigh(1, 1, "9 g")]
}
