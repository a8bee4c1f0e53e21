import ./model { bits, picture }

fn next(rule: Rule, cells: Str) -> Text {
  picture(next_generation(rule, cells.size, bits(cells)), cells.size)
}

test "rule 30 grows its well-known triangle" {
  triangle = ["....#....", "...###...", "..##..#..", ".##.####.", "##..#...#"]
  for at in 1..triangle.size { expect next(30, triangle[at - 1]) == triangle[at] }
}

test "the cells beyond the edges are off, and nothing wraps around" {
  expect next(90, "#....") == ".#..."
  expect next(90, "...............#") == "..............#."
  expect next(1, ".") == "#"
}

test "a generation matches the plain version's" (rule: Rule, width: Width, row: Row) {
  expect next_generation(rule, width, row) == bits(model.step(rule, picture(row, width)))
}
