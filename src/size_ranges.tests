import ./parser
import ./samples { span }
import ./spans { Span }

fn ranges_in(lines: [Str], limit: Int) -> SizeRanges {
  statements = parser.parse(lines.join("\n"))
  of_bases(statements, groups.solve(statements) else panic("the lines are impossible"), limit)
}

fn sizes_in(lines: [Str]) -> Map<Text, Span> {
  found = ranges_in(lines, usual_limit)
  expect found.all((_, range) => range.is_exact)
  Map.of_pairs(found.map((base, range) => (copy base, range.span)))
}

test "both ends of a base's range work, though a size between them may not" {
  expect sizes_in(["men: 48% of 1000 half-up", "yes: 40.3% of men half-up"])["men"]
    == span(476, 484)
}

test "the ends work in a ring of totals" {
  // The base is twice `a`, so it's even.
  claims = ["a: at most 99", "b: at most 99", "all: at most 9", "yes: 100% of all half-up"]
  expect sizes_in(claims + ["a + b = all", "a = b"])["all"] == span(2, 8)
}

test "counts that are each other's base may be of any size" {
  expect sizes_in(["a: 100% of b half-up", "b: 100% of a truncate"]).values()
    == List.filled(2, span(1, Int.max_value()))
}

test "each survey in a file has its own sizes" {
  expect sizes_in(["a: 50% of b half-up", "c: 33% of d half-up", "b: at most 9", "d: at most 11"])
      .values()
    == [span(2, 8), span(3, 9)]
}

test "a precise share of billions gets its sizes without trying each of them" {
  people = "people: at most 9000000000"
  expect sizes_in([people, "yes: 50.0000001% of people half-up"])["people"]
    == span(333_333_335, 9_000_000_000)

  // Both have to be exactly on a boundary.
  halves = ["yes: 60.00000% of people half-up", "no: 40.00001% of people half-up"]
  expect sizes_in(halves + ["people: at most 8999999999", "yes + no = people"])["people"]
    == span(20_000_000, 8_980_000_000)
}

test "a hard survey leaves the ranges of the others exact, wherever it is in the file" {
  hard: List<Str> = [
    "people: at most 9000000000",
    "yes: 30.8641972209876548632716% of people half-up",
  ]
  easy: List<Str> = ["a: at most 99", "b: at most 99", "all: at most 9", "c: 100% of all half-up"]
    + ["a + b = all", "a = b"]
  found = ranges_in(each(hard + easy, easy + hard), 20_000)
  expect found["all"] == SizeRange { span: span(2, 8), is_exact: true }
  expect not found["people"].is_exact
  expect found["people"].span.has(4_000_000_007) and found["people"].span.has(8_000_000_014)
}

test "the ends of many bases under one total are all found" {
  // Each size is 95 to 104. With 2 of them in `yes`, only 98 to 102 give 2.0%.
  seats = List.filled_by(40, at => "seat{at}")
  var lines: List<Text> = [seats.join(" + ") + " = 4000"]
  for seat in seats {
    lines.push("{seat}: 10% of 1000 half-up")
    lines.push("yes {seat}: 2.0% of {seat} half-up")
  }

  expect sizes_in(lines).values() == List.filled(40, span(98, 102))
}
