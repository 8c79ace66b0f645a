// Division of whole numbers of any size.
import big { Integer }

pub fn is_unit(number: Integer) -> Bool { number.magnitude.to_u64() == 1 }

pub fn floor_div(dividend: Integer, divisor: Integer) -> Integer {
  division = dividend.div_rem_floor(divisor) else panic("the divisor isn't zero")
  division.quotient
}

pub fn nearest_div(dividend: Integer, divisor: Integer) -> Integer {
  dividend.div_rounded(divisor, :half_even) else panic("the divisor isn't zero")
}

// The least common multiple of two positive numbers.
pub fn lcm(one: Integer, other: Integer) -> Integer {
  one.mul(floor_div(other, one.magnitude.gcd(other.magnitude).to_integer()))
}

pub fn is_multiple(number: Integer, step: Integer) -> Bool {
  claim if step.value() > 0 { result == (number.value() % step.value() == 0) }

  division = number.div_rem_floor(step) else panic("the step isn't zero")
  division.remainder.is_zero()
}
