import random
import ./effort { no_limit }
import ./samples { random_survey, span }
import ./simplex { Tableau }

test "a sum that refutes one size refutes others, but never one that works" {
  var rng = random.new(each(0..3)), effort = Effort(no_limit), reused_count = 0
  for _ in 0..300 {
    survey = random_survey(edit rng)
    (base, constraints) = (survey.bases[0], survey.constraints)
    working = survey.all_solutions().map(counts => counts[base])
    var lessons = Lessons(), spans = copy survey.spans
    for size in survey.spans[base].low..=survey.spans[base].high {
      spans[base] = span(size, size)
      if lessons.refute(spans, edit effort) {
        expect not working.has(size)
        reused_count += 1
        continue
      }

      var tableau = Tableau.new(spans, constraints.equations, constraints.inequalities)
      refutation = tableau.solve(spans, edit effort) else continue
      lessons.add(refutation.sum_of(constraints, spans.size) else panic("a weight is negative"))
    }
  }

  expect reused_count > 100
}
