import ./parser

test "totals link their counts into one group" {
  statements = parser.parse("a: at most 5\nb: at most 5\nc: at most 5\nb = 2\na + c = 4")
  expect split(statements).map(group => group.map(statement => statement.line))
    == [[1, 3, 5], [2, 4]]
}

test "every group has to be possible" {
  surveys = "a: at most 5\nb: at most 5\na = 1\n"
  expect solve(parser.parse(surveys + "b = 2"))?.values() == [1, 2]
  expect solve(parser.parse(surveys + "b = 6")) is none
}
