import ./effort { no_limit }

fn vector(items: [Int]) -> Vector { items.map(item => Integer.from_int(item)) }

test "the shortest step along a thin strip is the fraction that's nearest to its slope" {
  var effort = Effort(no_limit)
  var basis = Basis(2)
  basis.reduce([vector([10_000_000, -31_415_927]), vector([0, 1])], edit effort)
  expect basis.steps[0].map(item => item.abs()) == vector([355, 113])
  for i, step in basis.steps {
    for j, gauge in basis.gauges {
      expect dot(step, gauge).to_int() == if i == j { 1 } else { 0 }
    }
  }
}
