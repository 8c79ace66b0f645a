import random
import ./groups
import ./model { Scale, file_text, random_file }
import ./model_report { squeezed }
import ./parser

fn reasons(input: Str) -> List<Text> {
  conflicts.find(parser.parse(input)).conflicts.map(conflict => explain(conflict))
}

test "an impossible figure is shown beside the nearest possible ones" {
  expect reasons("a: 40.0% of 47 half-up")
    == ["No count out of 47 gives 40.0%: 18 gives 38.3% and 19 gives 40.4%."]
  expect reasons("a: 13% of 8 half-even")
    == ["No count out of 8 gives 13%: 1 gives 12% and 2 gives 25%."]
  expect reasons("a: 120% of 10 truncate") == ["No count out of 10 gives 120%: 10 gives 100%."]
}

test "two claims about one count" {
  expect reasons("a: 50% of 10 half-up\na: 6% of 100 half-up") == ["No count fits both claims."]
}

test "a total says which way it's missed" {
  parts = "a: 40% of 1000 half-up\nb: exactly 100\n"
  expect reasons(parts + "a + b = 494")
    == ["The parts add up to at least 495, but the total is 494."]
  expect reasons(parts + "a + b = 505")
    == ["The parts add up to at most 504, but the total is 505."]
  expect reasons(parts + "a + b = c\nc: 48% of 1000 half-up")
    == ["The parts add up to at least 495, but c is at most 484."]
  expect reasons(parts + "a + b = c\nc: 51% of 1000 half-up")
    == ["The parts add up to at most 504, but c is at least 505."]
}

test "parts that add up to more than any count need no claim about their whole" {
  largest = Int.max_value()
  expect reasons("a: exactly {largest}\nb: exactly 1\nc: at most 9\na + b = c")
    == ["The parts add up to at least 9223372036854775808, but c is at most {largest}."]
}

test "totals that only conflict together" {
  expect reasons("a: at most 9\nb: at most 9\nc: at most 9\na + b = 5\nb + c = 5\na + c = 5")
    == ["No whole counts meet these 3 totals together."]
}

test "every word and number about a file's conflicts agrees with the model" {
  var rng = random.new(each(0..5)), reports = ""
  for scale in Scale.all {
    for round in 0..450 {
      file = random_file(edit rng, scale, if round < 300 { 0 } else { 1 + round % 3 })
      statements = parser.parse(file_text(file.lines))
      found = conflicts.find(statements)
      if found.conflicts.is_empty() { continue }
      text = impossible(found)
      numbers = found.conflicts.map(conflict => conflict.map(statement => statement.line))
      expect squeezed(text) == model_report.impossible(file, numbers)
      reports.add(text)
    }
  }

  // Each kind of reason was tried.
  for words in [
    "% and ", "both claims", "totals together", "the total is", "is at least", "is at most",
    "lines together", "% when", "% of c1.",
  ] {
    expect reports.contains(words)
  }
}

test "a name can't send commands to the terminal" {
  statements = parser.parse("a\u{1b}[2J: exactly 1\nb: exactly 2\nb = a\u{1b}[2J")
  expect not impossible(conflicts.find(statements)).contains("\u{1b}")
}

test "a base can't send commands to the terminal" {
  statements = parser.parse("b\u{1b}[2J: at most 2\na: {each(43, 101)}% of b\u{1b}[2J half-up")
  expect not impossible(conflicts.find(statements)).contains("\u{1b}")
}

test "a base that may be 0 or 1 has two sizes" {
  expect reasons("b: at most 1\na: 43% of b half-up") == ["No count gives 43% when b is 0 to 1."]
}

test "the report names each base whose range may have an end that doesn't work" {
  input = """
    all: at most 9
    yes: 100% of all half-up
    a: at most 99
    b: at most 99
    a + b = all
    a = b
    men: exactly 5
    no: 40% of men half-up
    """
  ending = """

    The search for the smallest and largest sizes was cut short. No size outside a range works.
    An end of the range for all may not work.

    """
  statements = parser.parse(input)
  counts = groups.solve(statements) else panic("the lines are impossible")
  expect possible(statements, counts, 0).ends_with("  2\n" + ending)
  expect possible(statements, counts).ends_with("  2\n")
}
