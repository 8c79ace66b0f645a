import random
import ./constraints { Constraints }
import ./effort { no_limit }
import ./equations { Term }
import ./samples { random_survey, share_of, span, sum_of, triangle }

// The counts, or none if the refutation is sound.
fn solved(spans: [Span], equations: [Equation]) -> List<Int>? {
  var effort = Effort(no_limit)
  var tableau = Tableau.new(spans, equations)
  reason = tableau.solve(spans, edit effort) else return tableau.counts()
  expect reason.refutes_equations(spans, equations)
  none
}

test "one total is met just when its parts can reach it" {
  target = each(0..12)
  spans = [span(1, 4), span(3, 5)]
  counts = solved(spans, [sum_of([0, 1], target)])
  expect (counts is not none) == (4 <= target <= 9)
  if counts is some([a, b]) {
    expect a + b == target and spans[0].has(a) and spans[1].has(b)
  }
}

test "a cross table's rows and columns have to agree, however wide its cells' spans" {
  spans = List.filled(4, span(0, Int.max_value()))
  rows = [sum_of([0, 1], 3_000_000_000), sum_of([2, 3], 1)]
  expect solved(spans, rows + [sum_of([0, 2], 3_000_000_001), sum_of([1, 3], 0)])
    == [3_000_000_000, 0, 1, 0]
  expect solved(spans, rows + [sum_of([0, 2], 2_000_000_000), sum_of([1, 3], 1_000_000_000)])
    is none
}

test "fractions count as a solution here" {
  expect solved(List.filled(3, span(0, 9)), triangle(each(6, 7))) == [3, 3, 3]
}

test "a tableau can be solved again within other spans" {
  var effort = Effort(no_limit)
  spans = [span(0, 9), span(0, 9)]
  var tableau = Tableau.new(spans, [sum_of([0, 1], 12)])
  for first in [9, 3, 2, 5] {
    is_solved = tableau.solve([span(first, first), span(0, 9)], edit effort) is none
    expect is_solved == (first >= 3)
    if is_solved { expect tableau.counts() == [first, 12 - first] }
  }
}

test "a count is found to be held at the end of its span that a total keeps it near" {
  var effort = Effort(no_limit)
  spans = List.filled(2, span(0, 100))
  (total, direction) = each((3, -1), (197, 1))
  var tableau = Tableau.new(spans, [sum_of([0, 1], total)])
  expect tableau.find_held(spans, [0], 3, edit effort) is none
  expect tableau.find_held(spans, [0], 4, edit effort) == Held { position: 0, direction }
  expect tableau.find_held(spans, [1, 0], 2, edit effort) == Held { position: 1, direction }
}

test "shares that can't add up to their base are refuted, however large it may be" {
  var effort = Effort(no_limit)
  (other, is_possible) = each(("39", false), ("40", true), ("41", true), ("42", false))
  spans = List.filled(3, span(1, Int.max_value()))
  var total = sum_of([0, 1], 0)
  total.terms.push(Term { position: 2, sign: -1 })
  inequalities = share_of(0, "60", 2) + share_of(1, other, 2)
  var tableau = Tableau.new(spans, [total], inequalities)
  reason = tableau.solve(spans, edit effort)
  expect (reason is none) == is_possible
  if reason is some(found) {
    expect found.refutes_constraints(spans, Constraints { equations: [total], inequalities })
  }
}

test "every refutation of drawn inequalities is sound" {
  var effort = Effort(no_limit)
  var rng = random.new(1), refuted_count = 0
  for _ in 0..500 {
    survey = random_survey(edit rng)
    var tableau =
      Tableau.new(survey.spans, survey.constraints.equations, survey.constraints.inequalities)
    reason = tableau.solve(survey.spans, edit effort) else continue
    expect reason.refutes_constraints(survey.spans, survey.constraints)
    refuted_count += 1
  }

  expect refuted_count > 10
}
