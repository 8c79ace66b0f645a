import random
import ./samples { Survey, random_survey }

test "left to itself, the rival agrees with trying every choice" {
  var rng = random.new(each(0..4)), effort = Effort.unlimited(), possible_count = 0
  for _ in 0..200 {
    survey = random_survey(edit rng)
    var rival = Rival(survey.spans, survey.constraints, survey.bases)
    if rival.keep_up(1_000_000, edit effort) is some(counts) {
      expect survey.all_solutions().has(counts)
      expect rival.keep_up(0, edit effort) == counts
      possible_count += 1
    } else {
      expect rival.is_over() and survey.all_solutions().is_empty()
    }
  }

  expect 50 < possible_count < 180  // Both answers were tried.
}
