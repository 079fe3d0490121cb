import ./helpers { diary_of, move, pour, wash_out, weigh }

test "a file that's been edited into nonsense isn't read" {
  notebook = Notebook { diary: diary_of([(1, pour(1, 2, "5 ml")), (2, weigh(1, 1, "4,20 g"))]) }
  saved = json.encode(notebook)
  expect json.try_decode<Notebook>(saved) == notebook

  (sound, damaged) = each(
    (`"id":2`, `"id":1`),
    (`"next_id":3`, `"next_id":2`),
    (`"to":2`, `"to":1`),
    ("4,20", "lots"),
    (`"issued":100000`, `"issued":0`),
    (`"fastest_growth":5000`, `"fastest_growth":99`),
  )
  expect json.try_decode<Notebook>(saved.replace(sound, damaged)) is none
}

test "a move is saved, but isn't read if it goes nowhere" {
  notebook = Notebook { diary: diary_of([(1, move(1, 3, 4)), (2, move(1, 4, none))]) }
  saved = json.encode(notebook)
  expect json.try_decode<Notebook>(saved) == notebook

  (sound, damaged) = each((`"to":4`, `"to":3`), (`"from":4`, `"from":null`))
  expect json.try_decode<Notebook>(saved.replace(sound, damaged)) is none
}

test "crust with no weight is saved, but isn't read unless it was thrown away" {
  notebook = Notebook { diary: diary_of([(1, wash_out(1))]) }
  saved = json.encode(notebook)
  expect json.try_decode<Notebook>(saved) == notebook

  kept = each(`"bag"`, `"leftovers"`)
  expect json.try_decode<Notebook>(saved.replace(`"lost"`, kept)) is none
}
