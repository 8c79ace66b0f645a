import ./effort { no_limit }
import ./parser

fn solved(input: Str) -> List<Int>? {
  var effort = Effort(no_limit)
  solve(parser.parse(input), edit effort)?.values().map(count => Int(count))
}

test "claims about the same count narrow it" {
  expect solved("a: 40% of 1000 half-up\na: 20.2% of 2000 half-down") == [404]
  expect solved("a: 40% of 1000 half-up\na: 20.3% of 2000 half-down") is none
}

test "figures that are each possible may miss their total" {
  thirds = "a: 33% of 100 half-up\nb: 33% of 100 half-up\nc: 33% of 100 half-up\n"
  expect solved(thirds + "a + b + c = 99") == [33, 33, 33]
  expect solved(thirds + "a + b + c = 100") is none
}

test "a total may be another count, and may come before its claims" {
  expect solved("a + b = all\na: exactly 3\nb: at most 9\nall: 50% of 14 truncate") == [3, 4, 7]
  expect solved("a + b = all\na: exactly 8\nb: at most 9\nall: 50% of 14 truncate") is none
}

test "shares and totals with no number among them are solved with little effort" {
  figures = [
    [30, 28, 28, 37, 23, 29],
    [29, 30, 31, 31, 26, 30],
    [27, 28, 31, 20, 30, 29],
    [14, 14, 10, 12, 21, 12],
  ]
  bases = ["men", "women", "age0", "age1", "age2", "age3"]
  var lines = List<Text>()
  for answer, row in figures {
    parts = bases.map(base => "a{answer}{base}")
    for at, base in bases { lines.push("{parts[at]}: {row[at]}% of {base} truncate") }
    lines.extend(["{parts[..2].join(" + ")} = a{answer}", "{parts[2..].join(" + ")} = a{answer}"])
    lines.push("a{answer}: at most {Int.max_value()}")
  }

  for base in bases {
    lines.push(List.filled_by(4, answer => "a{answer}{base}").join(" + ") + " = {base}")
    lines.push("{base}: at most {Int.max_value()}")
  }

  var effort = Effort(1_000_000)
  expect solve(parser.parse(lines.join("\n")), edit effort) is not none
}
