import random
import ./samples { Totals, random_totals, span, sum_of }

// The least and the most that each count is in any solution.
fn exact_spans(solutions: [List<Int>]) -> List<Span> {
  List.filled_by(solutions[0].size, at => {
    values = solutions.map(counts => counts[at]).sorted()
    span(values[0], values[values.size - 1])
  })
}

test "one total narrows its parts exactly, and several never lose a count that works" {
  var rng = random.new(each(1, 2))
  for _ in 0..200 {
    drawn = random_totals(edit rng, 5, 5, 1 + rng.below(3))
    solutions = drawn.all_solutions()
    if solutions.is_empty() { continue }
    narrowed = narrow(drawn.spans, drawn.equations)
    if drawn.equations.size == 1 { expect narrowed == exact_spans(solutions) }
    for at, exact in exact_spans(solutions) {
      expect drawn.spans[at].low <= narrowed[at].low <= exact.low
      expect exact.high <= narrowed[at].high <= drawn.spans[at].high
    }
  }
}

test "a limit is carried along a chain of totals, against their order" {
  spans = [span(0, 9), span(0, 9), span(0, 9), span(2, 3)]
  equations = [sum_of([0, 1], 9), sum_of([1, 2], 8), sum_of([2, 3], 7)]
  expect narrow(spans, equations) == exact_spans(Totals { spans, equations }.all_solutions())
}

test "a limit reaches the far end of a long chain, which takes a round for each total" {
  size = each(1, 2, 3, 50)
  var spans = List.filled(size, span(0, 9))
  spans.push(span(4, 5))
  equations = List.filled_by(size, at => sum_of([at, at + 1], 9))
  expect narrow(spans, equations) == List.filled(size + 1, span(4, 5))
}

test "the widest spans don't overflow" {
  widest = span(0, Int.max_value())
  expect narrow(List.filled(3, widest), [sum_of([0, 1, 2], 5)]) == List.filled(3, span(0, 5))
}
