test "the table is read at, between and beyond its rows" {
  contest = Contest {}
  expect contest.dissolves(20_000) == 12_000
  expect contest.dissolves(24_000) == 14_000
  expect contest.dissolves(-5000) == 5700
  expect contest.dissolves(99_000) == 195_000
  expect contest.capacity(250_000, 20_000) == 30_000
}

test "warmer water never dissolves less" (a: i32, b: i32) {
  expect Contest {}.dissolves(min(a, b)) <= Contest {}.dissolves(max(a, b))
}

test "a table can be pasted in any order, with tabs or commas" {
  expect solubility_text(parse_solubility("40\t24,5\n\n10, 7.6\n")) == "10 7.6\n40 24.5"
  expect parse_solubility("0 5\n100 5").size == 2
  expect parse_solubility(solubility_text(usual_solubility)) == usual_solubility
}

test "a table that makes no sense is refused" {
  expect parse_solubility("10 8\n\nwarm 12") fails :unreadable_line(3)
  expect parse_solubility("10 0\n20 12") fails :unreadable_line(1)
  expect parse_solubility("10 8\n101 12") fails :unreadable_line(2)
  expect parse_solubility("10 8 3\n20 12") fails :unreadable_line(1)
  expect parse_solubility("10 8") fails :too_short
  expect parse_solubility("10 8\n10 9") fails :not_rising
  expect parse_solubility("10 8\n20 7") fails :not_rising
}
