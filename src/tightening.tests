import random
import ./effort { no_limit }
import ./equations { Term }
import ./samples { Survey, random_survey, share_of, span, sum_of }

test "a base loses the sizes at its ends that no count fits" {
  var effort = Effort(no_limit)
  constraints = Constraints { inequalities: share_of(0, "40.3", 1) }
  expect tighten([span(0, 1000), span(475, 484)], constraints, 9, edit effort)
    == [span(192, 195), span(476, 484)]
  expect tighten([span(0, 1000), span(480, 480)], constraints, 9, edit effort) is none
}

test "it stops when spans wear each other down slowly" {
  var effort = Effort(no_limit)
  below = share_of(0, "99.99999999999999999999", 1, :truncate)
  constraints = Constraints { inequalities: below[1..] + share_of(1, "100", 0) }
  expect tighten(List.filled(2, span(1, Int.max_value())), constraints, 9, edit effort) is not none
}

test "no count that works is lost" {
  var effort = Effort(no_limit)
  var rng = random.new(each(1, 2)), refuted_count = 0
  for _ in 0..200 {
    survey = random_survey(edit rng)
    tight = tighten(survey.spans, survey.constraints, 9, edit effort)
    if tight is none { refuted_count += 1 }
    for counts in survey.all_solutions() {
      expect tight is some(spans) and survey.constraints.accept(counts, spans)
    }
  }

  expect 20 < refuted_count < 150  // Both answers were tried.
}

test "a base is worn down to the sizes that its shares add up to, in however few rounds" {
  var effort = Effort(no_limit), total = sum_of([0, 1], 0)
  total.terms.push(Term { position: 2, sign: -1 })
  inequalities = share_of(0, "37", 2, :truncate) + share_of(1, "63", 2, :truncate)
  spans = [span(0, 999), span(0, 999), span(101, 999)]
  tight = tighten(spans, Constraints { equations: [total], inequalities }, 1, edit effort)
  expect tight is some([_, _, sizes]) and sizes.low == 200
}

test "after one span changes, starting from its constraints is as good as starting from all" {
  var rng = random.new(1), effort = Effort(no_limit)
  for _ in 0..300 {
    Survey { spans, constraints, bases } = random_survey(edit rng)
    var tight = tighten(spans, constraints, 99, edit effort) else continue
    var agenda = Agenda(spans.size, constraints)
    size = tight[bases[0]].middle()
    tight[bases[0]] = span(size, size)
    expect tighten_from(bases[0], tight, constraints, 99, edit agenda, edit effort)
      == tighten(tight, constraints, 99, edit effort)
  }
}
