import ./helpers { day, weigh }

fn weighing(number: Int, weight: Str) -> Writing {
  Writing { date: day(number), event: weigh(1, 1, weight) }
}

test "entries go by date, and can be reordered within a day" {
  var diary = Diary()
  for number in [5, 2, 5, 5, 9] { _ = diary.add(weighing(number, "1 g")) }
  expect diary.in_order().map(entry => entry.id) == [2, 1, 3, 4, 5]
  diary.reorder(4, 1)
  expect diary.in_order().map(entry => entry.id) == [2, 4, 1, 3, 5]
  diary.reorder(1, none)
  expect diary.in_order().map(entry => entry.id) == [2, 4, 3, 1, 5]
}

test "an answer outlasts a new note, but not a new measurement" {
  var diary = Diary()
  id = diary.add(weighing(1, "42 g"))
  diary.answer(id, :growth, "Too heavy.", "It's huge.")
  diary.answer(id, :growth, "Too heavy.", "I weighed it twice.")
  diary.rewrite(id, Writing { ..weighing(1, "42 g"), note: "Look at that!" })
  expect diary.entries[0].answers
    == [Answer { topic: :growth, reason: "I weighed it twice.", finding: "Too heavy." }]
  diary.rewrite(id, weighing(1, "4.2 g"))
  expect diary.entries[0].answers.is_empty()
}

test "a removed entry's id isn't used again" {
  var diary = Diary()
  first = diary.add(weighing(1, "1 g"))
  diary.remove(diary.entries[0])
  expect diary.add(weighing(1, "2 g")) != first
}

test "an answer is about one entry, and a new date takes it back" {
  var diary = Diary()
  (first, second) = (diary.add(weighing(1, "42 g")), diary.add(weighing(1, "42 g")))
  diary.answer(first, :growth, "Too heavy.", "It's huge.")
  diary.answer(second, :growth, "Too heavy.", none)
  expect diary.entries.map(entry => entry.answers.size) == [1, 0]
  diary.rewrite(first, weighing(2, "42 g"))
  expect diary.entries.map(entry => entry.answers.size) == [0, 0]
}

test "each finding keeps its own answer, and only that one is taken back" {
  var diary = Diary()
  id = diary.add(weighing(1, "42 g"))
  diary.answer(id, :growth, "At most 30 g.", "It's huge.")
  diary.answer(id, :growth, "At most 20 g.", "It froze.")
  expect diary.entries[0].answers.map(answer => answer.reason) == ["It's huge.", "It froze."]
  diary.answer(id, :growth, "At most 30 g.", none)
  expect diary.entries[0].answers.map(answer => answer.reason) == ["It froze."]
}
