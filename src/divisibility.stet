// Finds out whether equations have any solution in whole numbers, whatever their sizes. If they
// need half a person, splitting spans would only show it after trying every count.
import big { Integer }
import ./integers { floor_div, is_multiple }
import ./rows { Row }

// A sum of the rows whose unknowns can only move it in steps that skip over its `rest`.
pub data Obstacle { row: Row, step: Integer }

fn smallest_factor(row: Row, unknowns: [Size]) -> Size {
  var smallest = unknowns[0]
  for unknown in unknowns {
    if row.factors[unknown].magnitude.compare(row.factors[smallest].magnitude) < 0 {
      smallest = unknown
    }
  }

  smallest
}

// Euclid's algorithm on the first row's factors, until one unknown is left in it. Each step is a
// change of variables in all of the rows, which neither adds nor loses a whole solution.
fn isolate_unknown(edit rows: [Row], is_unknown: fn(Size) -> Bool) -> Size? {
  loop {
    unknowns = rows[0].factors.keys().filter(variable => is_unknown(variable))
    if unknowns.size <= 1 { return unknowns.first() }
    pivot = smallest_factor(rows[0], unknowns)
    changes = unknowns
      .filter(unknown => unknown != pivot)
      .map(unknown => (unknown, floor_div(rows[0].factors[unknown], rows[0].factors[pivot]).neg()))

    for edit row in rows {
      factor = row.factors.get(pivot) else continue
      for (unknown, times) in changes { row.add_to_factor(unknown, factor.mul(times)) }
    }
  }
}

// The rows must have a solution in fractions. The variables that aren't unknowns count as 0, and
// their factors are only carried along.
pub fn find_obstacle(take rows: List<Row>, is_unknown: fn(Size) -> Bool) -> Obstacle? {
  for at in 0..rows.size {
    unknown = isolate_unknown(edit rows[at..], is_unknown) else continue
    row = rows[at]
    step = row.factors[unknown].abs()
    if not is_multiple(row.rest, step) { return Obstacle { row, step } }
    for later in at + 1..rows.size { rows[later].eliminate(unknown, row) }
  }

  none
}
