fn row_of(factors: [Int], rest: Int) -> Row {
  var row = Row.of(rest)
  for variable, factor in factors { row.add_to_factor(variable, Integer.from_int(factor)) }
  row
}

fn step_of(take rows: List<Row>) -> Int? { find_obstacle(rows, _ => true)?.step.to_int() }

test "one equation needs a multiple of what its factors share" {
  expect step_of([row_of([6, -10, 4], 7)]) == 2
  expect step_of([row_of([6, -10, 15], 7)]) is none
}

test "two equations that each have whole solutions may have none together" {
  // The third variable has to be odd for the first, and even for the second.
  expect step_of([row_of([2, 0, 1], 1), row_of([0, 2, 1], 0)]) == 2
  expect step_of([row_of([2, 0, 1], 1), row_of([0, 2, 1], 3)]) is none
}

test "a variable that is settled can't make up the difference" {
  expect find_obstacle([row_of([2, 1], 1)], variable => variable == 0) is not none
}
