import random
import ./samples { random_survey }

test "drawn surveys agree with trying every choice" {
  var rng = random.new(each(0..4))
  for _ in 0..100 {
    survey = random_survey(edit rng)
    var slicing = Slicing(survey.constraints.open_counts(survey.spans).keys())
    var found: List<Int>? = none
    while found is none and not slicing.is_over() {
      found = slicing.step(survey.spans, survey.constraints)
    }

    solutions = survey.all_solutions()
    expect if found is some(counts) { solutions.has(counts) } else { solutions.is_empty() }
  }
}
