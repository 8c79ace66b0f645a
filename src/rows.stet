// A sparse linear equation whose numbers can be of any size.
import big { Integer, Nat }
import ./integers { floor_div, is_unit }

// The variables, each times its factor, add up to `rest`. No stored factor is zero.
pub data Row { factors: Map<Size, Integer>, rest: Integer }

// A row with no variables yet.
pub fn Row.of(rest: Int) -> Row { Row { factors: Map(), rest: Integer.from_int(rest) } }

pub fn Row.add_to_factor(edit self, variable: Size, amount: Integer) {
  sum = if @factors.get(variable) is some(factor) { factor.add(amount) } else { amount }
  if sum.is_zero() { _ = @factors.swap_remove(variable) } else { @factors[variable] = sum }
}

pub fn Row.multiply(edit self, by: Integer) {
  for _, edit factor in @factors { factor = factor.mul(by) }
  @rest = @rest.mul(by)
}

// Divides out what all of the numbers have in common, or they would grow with every step.
fn Row.reduce(edit self) {
  var common: Nat = @rest.magnitude
  for _, factor in @factors {
    common = common.gcd(factor.magnitude)
    if common.to_u64() == 1 { return }
  }

  divisor = common.to_integer()
  for _, edit factor in @factors { factor = floor_div(factor, divisor) }
  @rest = floor_div(@rest, divisor)
}

// Cancels `variable` by adding a multiple of `other`. The variables that `other` lacks keep their
// signs.
pub fn Row.eliminate(edit self, variable: Size, other: Row) {
  own = @factors.get(variable) else return
  pivot = other.factors[variable]
  times = if pivot.negative { own } else { own.neg() }
  if not is_unit(pivot) { @multiply(pivot.abs()) }
  for each, factor in other.factors { @add_to_factor(each, factor.mul(times)) }
  @rest = @rest.add(other.rest.mul(times))
  if not is_unit(pivot) { @reduce() }
}
