import random
import ./effort { no_limit }
import ./samples { Survey, check_on_surveys, random_survey }

test "drawn surveys agree with trying every choice" {
  var rng = random.new(each(0..4)), effort = Effort(no_limit)
  possible_count = check_on_surveys(edit rng, 200, survey => {
    solve_constraints(survey.spans, survey.constraints, survey.bases, edit effort)
  })

  expect 50 < possible_count < 180  // Both answers were tried.
}

test "with little effort, the search gives up or has the answer that it would have had anyway" {
  var rng = random.new(each(0..2)), stopped_count = 0
  for _ in 0..200 {
    Survey { spans, constraints, bases } = random_survey(edit rng)
    var little = Effort(rng.below(500)), plenty = Effort(no_limit)
    found = solve_constraints(spans, constraints, bases, edit little) catch _ {
      stopped_count += 1
      continue
    }

    expect found == solve_constraints(spans, constraints, bases, edit plenty)
  }

  expect 20 < stopped_count < 180  // Both were tried.
}
