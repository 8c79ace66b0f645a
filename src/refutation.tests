import ./samples { share_of, span, sum_of, triangle }

fn refutation(weights: [Int], take flaw: Flaw) -> Refutation {
  Refutation { weights: weights.map(weight => Integer.from_int(weight)), flaw }
}

test "a total is refuted just when it's beyond either end of what its parts can reach" {
  target = each(0..12)
  reason = refutation([each(1, -1, 5)], :out_of_reach)
  expect reason.refutes_equations([span(1, 4), span(3, 5)], [sum_of([0, 1], target)])
    == (target < 4 or target > 9)
}

test "two totals that disagree are refuted by their difference" {
  spans = [span(0, 9), span(0, 9)]
  totals = [sum_of([0, 1], 7), sum_of([0, 1], 8)]
  expect refutation([1, -1], :out_of_reach).refutes_equations(spans, totals)
  expect not refutation([1, 1], :out_of_reach).refutes_equations(spans, totals)
  expect not refutation([0, 0], :out_of_reach).refutes_equations(spans, totals)
}

test "totals that need half a person are refuted by steps of two" {
  spans = [span(0, 9), span(0, 9), span(0, 9)]
  by_twos = refutation([1, 1, 1], :steps_of(Integer.from_int(2)))
  expect by_twos.refutes_equations(spans, triangle(7))
  expect not by_twos.refutes_equations(spans, triangle(8))

  wrong_step = refutation([1, 1, 1], :steps_of(Integer.from_int(each(-2, 0, 1, 4))))
  expect not wrong_step.refutes_equations(spans, triangle(7))
}

test "an inequality is only refuted by being too large, and can't be turned around" {
  half = Constraints { inequalities: share_of(0, "50", 1, :truncate) }
  count = each(49, 50, 51)
  spans = [span(count, count), span(100, 100)]
  expect refutation([1, 0], :out_of_reach).refutes_constraints(spans, half) == (count == 49)
  expect refutation([0, 1], :out_of_reach).refutes_constraints(spans, half) == (count == 51)
  expect not refutation([0, -1], :out_of_reach).refutes_constraints(spans, half)
}
