import random
import ./effort { no_limit }
import ./parser
import ./puzzles { Puzzle }
import ./samples { check_on_surveys }

test "left to itself, the rival agrees with trying every choice" {
  var rng = random.new(each(0..4)), effort = Effort(no_limit)
  possible_count = check_on_surveys(edit rng, 200, survey => {
    var rival = Rival(survey.spans, survey.constraints, survey.bases), lessons = Lessons()
    found = rival.keep_up(1_000_000, edit lessons, edit effort)
    expect if found is none {
      rival.is_over()
    } else {
      rival.keep_up(0, edit lessons, edit effort) == found
    }

    found
  })

  expect 50 < possible_count < 180  // Both answers were tried.
}

test "only a count that is no base, and is the whole of two short totals, shows several splits" {
  claims = "a: at most 9\nb: at most 9\nc: 50% of n half-up\nd: 50% of n half-up\n"
    + "n: at most 9\nyes: at most 9\n"
  seats = List.filled_by(max_groups_in_split + 1, seat => "s{seat}")
  votes = seats.map(seat => "{seat}: at most 9\n").join("") + seats.join(" + ")
  (totals, expected) = each(
    ("a + b = yes\nc + d = yes", true),
    ("a + b = yes\nc + d = 4", false),
    ("a + b = n\nc + d = n", false),
    ("a + b = yes\n{votes} = yes", false),
  )

  puzzle = Puzzle.of(parser.parse(claims + totals))
  expect has_several_splits(puzzle.constraints, puzzle.bases) == expected
}
