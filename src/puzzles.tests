import ./parser

fn solved(input: Str) -> List<Int>? {
  var effort = Effort.unlimited()
  solve(parser.parse(input), edit effort)?.values().map(count => Int(count))
}

test "claims about the same count narrow it" {
  expect solved("a: 40% of 1000 half-up\na: 20.2% of 2000 half-down") == [404]
  expect solved("a: 40% of 1000 half-up\na: 20.3% of 2000 half-down") is none
}

test "figures that are each possible may miss their total" {
  thirds = "a: 33% of 100 half-up\nb: 33% of 100 half-up\nc: 33% of 100 half-up\n"
  expect solved(thirds + "a + b + c = 99") == [33, 33, 33]
  expect solved(thirds + "a + b + c = 100") is none
}

test "a total may be another count, and may come before its claims" {
  expect solved("a + b = all\na: exactly 3\nb: at most 9\nall: 50% of 14 truncate") == [3, 4, 7]
  expect solved("a + b = all\na: exactly 8\nb: at most 9\nall: 50% of 14 truncate") is none
}
