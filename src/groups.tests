import ./parser

test "totals link their counts into one group" {
  statements = parser.parse("a: at most 5\nb: at most 5\nc: at most 5\nb = 2\na + c = 4")
  expect split(statements).map(group => group.map(statement => statement.line))
    == [[1, 3, 5], [2, 4]]
}

test "every group has to be possible" {
  surveys = "a: at most 5\nb: at most 5\na = 1\n"
  expect solve(parser.parse(surveys + "b = 2"))?.values() == [1, 2]
  expect solve(parser.parse(surveys + "b = 6")) is none
}

test "a name may be kept from linking" {
  statements = parser.parse("n: at most 9\na: 50% of n half-up\nb: 50% of n half-up\na = 2")
  expect Set.of(group_labels(statements, _ => true)).size == 1
  labels = group_labels(statements, name => name != "n")
  expect Set.of(labels).size == 3 and labels[1] == labels[3]
}
