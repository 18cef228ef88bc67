expect at(-3, 0).distance(at(0, 4)) == 5
expect at(0, 0).distance(at(2, 2)) == 2

test "lines cross only if each passes through the other" {
  diagonal = Line { from: at(0, 0), to: at(10, 10) }
  expect diagonal.crosses(Line { from: at(10, 0), to: at(0, 10) })
  expect not diagonal.crosses(Line { from: at(10, 0), to: at(6, 4) })
  expect not diagonal.crosses(Line { from: at(30, 0), to: at(0, 30) })
  expect not diagonal.crosses(Line { from: at(20, 0), to: at(10, 10) })
  expect not diagonal.crosses(diagonal)
}
