// The smallest and the largest size that works for each base.
import ./groups
import ./puzzles { Sizes }
import ./statements { Statement }

pub fn of_bases(statements: [Statement]) -> Sizes {
  var sizes: Sizes = Map()
  if not statements.any(statement => statement.is_share()) { return sizes }
  for group in groups.split(statements) {
    for name, span in puzzles.base_sizes(group) { sizes[name] = span }
  }

  sizes
}
