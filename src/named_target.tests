import ./model { bits, picture }
import ./rows { all_on }

test "a row is written from the left" {
  expect parse("1:100110") == NamedTarget { level: 1, row: bits("#..##.") }
  expect parse("12:0000000000000001") == NamedTarget { level: 12, row: bits("...............#") }
}

test "any row of a level's width is read as it was written" (level: Level, number: Row) {
  width = difficulty_of(level).automaton.width
  cells = picture(number, width).replace("#", "1").replace(".", "0")
  expect parse("{level}:{cells}") == NamedTarget { level, row: number & all_on(width) }
}

test "each mistake is told from the others" {
  expect parse(each("", "101101", "1 101101")) fails :no_colon
  expect parse(
    "{each("", "0", "13", "-1", "+1", " 1", "x", "9".repeat(30))}:101101"
  ) fails :bad_level
  expect parse(
    "1:{each("10110x", "101102", "101:01", "101101 ", "101101\n", "1011é")}"
  ) fails :bad_cell
  expect parse("3:{each("", "101101", "101101101", "1".repeat(17))}") fails :wrong_length(3)
}
