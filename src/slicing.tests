import random
import ./effort { no_limit }
import ./samples { check_on_surveys, random_survey }

test "drawn surveys agree with trying every choice" {
  var rng = random.new(each(0..4)), effort = Effort(no_limit)
  _ = check_on_surveys(edit rng, 100, survey => {
    var slicing = Slicing(survey.constraints.open_counts(survey.spans).keys())
    var found: List<Int>? = none
    while found is none and not slicing.is_over() {
      found = slicing.step(survey.spans, survey.constraints, edit effort)
    }

    found
  })
}

test "a step that gives up loses no solution" {
  var rng = random.new(each(0..2)), stopped_count = 0
  for _ in 0..100 {
    survey = random_survey(edit rng)
    var slicing = Slicing(survey.constraints.open_counts(survey.spans).keys())
    var found: List<Int>? = none
    while found is none and not slicing.is_over() {
      var effort = Effort(rng.below(4.pow(1 + rng.below(10))))
      found = slicing.step(survey.spans, survey.constraints, edit effort) catch _ {
        stopped_count += 1
        none
      }
    }

    expect (found is none) == survey.all_solutions().is_empty()
  }

  expect stopped_count > 20
}
