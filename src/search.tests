import random
import ./effort { no_limit }
import ./samples { random_totals, span, sum_of, triangle }

test "totals that only fractions can meet are impossible" {
  var effort = Effort(no_limit)
  spans = List.filled(3, span(0, 9))
  expect solve_equations(spans, triangle(6), edit effort) == [3, 3, 3]
  expect solve_equations(spans, triangle(7), edit effort) is none
}

test "an empty span is impossible, and no totals are easy" {
  var effort = Effort(no_limit)
  expect solve_equations([span(0, 9), span(3, 2)], [], edit effort) is none
  expect solve_equations([span(4, 4)], [], edit effort) == [4]
}

test "a total may be more than a machine number while it's added up" {
  var effort = Effort(no_limit)
  largest = Int.max_value()
  totals = [sum_of([0, 1, 2], largest)]
  expect solve_equations(List.filled(3, span(largest, largest)), totals, edit effort) is none
  expect solve_equations(List.filled(3, span(0, largest)), totals, edit effort) is not none
}

test "small drawn totals agree with trying every choice" {
  var effort = Effort(no_limit)
  var rng = random.new(each(1, 2, 3, 4)), possible_count = 0
  for _ in 0..250 {
    drawn = random_totals(edit rng, 7, 4, 1 + rng.below(6))
    solutions = drawn.all_solutions()
    if solve_equations(drawn.spans, drawn.equations, edit effort) is some(counts) {
      expect solutions.has(counts)
      possible_count += 1
    } else {
      expect solutions.is_empty()
    }
  }

  expect 50 < possible_count < 225  // Both answers were tried.
}

test "half a person is noticed among billions, when no single count is pinned down" {
  var effort = Effort(no_limit)
  spans = List.filled(6, span(0, 8_000_000_000))
  target = each(8_000_000_000, 8_000_000_001)
  totals = [
    sum_of([0, 1, 2, 3], target),
    sum_of([2, 3, 4, 5], target),
    sum_of([0, 1, 4, 5], target),
  ]
  expect (solve_equations(spans, totals, edit effort) is not none) == (target % 2 == 0)
}

// There are `step + 1` groups of counts, and each total leaves out one group. So the totals add up
// to a multiple of `step`, apart from one held count that is in the first of them. Every span is
// huge, and only other totals keep that count within a few of an end of its span.
test "a few totals get their answer in time, however wide the spans of counts that they hold" {
  var effort = Effort(no_limit)
  var rng = random.new(each(0..4)), possible_count = 0
  for _ in 0..60 {
    top = 10.pow(9 + rng.below(9))
    step = 2 + rng.below(3)
    leeway = rng.below(3)
    group_size = 1 + rng.below(3)
    var positions: List<Size> = List.filled_by(4 + (step + 1) * group_size, at => at)
    rng.shuffle(edit positions)

    // The held count and its partner have a total, which may have to be worked out from two.
    least_held = [0, top - leeway][rng.below(2)]
    pair_sum = 2 * least_held + leeway
    var totals: List<Equation> = if rng.below(2) == 0 {
      [sum_of(positions[..2], pair_sum)]
    } else {
      [sum_of(positions[..4], pair_sum + top), sum_of(positions[2..4], top)]
    }

    var targets = 0
    for left_out in 0..=step {
      var parts =
        positions[4..4 + left_out * group_size] + positions[4 + (left_out + 1) * group_size..]
      var target = top + rng.below(step)
      if left_out == 0 {
        parts.push(positions[0])
        target += least_held
      }

      totals.push(sum_of(parts, target))
      targets += target
    }

    rng.shuffle(edit totals)
    is_possible = any held in least_held..=least_held + leeway { (targets - held) % step == 0 }
    expect (solve_equations(List.filled(positions.size, span(0, top)), totals, edit effort)
        is not none)
      == is_possible
    if is_possible { possible_count += 1 }
  }

  expect 20 < possible_count < 55  // Both answers were tried.
}
