import random
import ./samples { random_puzzle, span, sum_of, triangle }

test "totals that only fractions can meet are impossible" {
  spans = List.filled(3, span(0, 9))
  expect find_counts(spans, triangle(6)) == [3, 3, 3]
  expect find_counts(spans, triangle(7)) is none
}

test "an empty span is impossible, and no totals are easy" {
  expect find_counts([span(0, 9), span(3, 2)], []) is none
  expect find_counts([span(4, 4)], []) == [4]
}

test "a total may be more than a machine number while it's added up" {
  largest = Int.max_value()
  totals = [sum_of([0, 1, 2], largest)]
  expect find_counts(List.filled(3, span(largest, largest)), totals) is none
  expect find_counts(List.filled(3, span(0, largest)), totals) is not none
}

test "small puzzles agree with trying every choice" {
  var rng = random.new(each(1, 2, 3, 4)), possible_count = 0
  for _ in 0..250 {
    puzzle = random_puzzle(edit rng, 7, 4, 1 + rng.below(6))
    solutions = puzzle.all_solutions()
    if find_counts(puzzle.spans, puzzle.equations) is some(counts) {
      expect solutions.has(counts)
      possible_count += 1
    } else {
      expect solutions.is_empty()
    }
  }

  expect 50 < possible_count < 225  // Both answers were tried.
}

test "half a person is noticed among billions, when no single count is pinned down" {
  spans = List.filled(6, span(0, 8_000_000_000))
  target = each(8_000_000_000, 8_000_000_001)
  totals = [
    sum_of([0, 1, 2, 3], target),
    sum_of([2, 3, 4, 5], target),
    sum_of([0, 1, 4, 5], target),
  ]
  expect (find_counts(spans, totals) is not none) == (target % 2 == 0)
}
