import random
import ./samples { random_survey }

test "drawn surveys agree with trying every choice" {
  var rng = random.new(each(0..4)), possible_count = 0
  for _ in 0..200 {
    survey = random_survey(edit rng)
    solutions = survey.all_solutions()
    if find_counts(survey.spans, survey.constraints, survey.bases) is some(counts) {
      expect solutions.has(counts)
      possible_count += 1
    } else {
      expect solutions.is_empty()
    }
  }

  expect 50 < possible_count < 180  // Both answers were tried.
}
