// Divisions and common factors of whole numbers of any size.
import big { Integer }

pub fn gcd(a: Integer, b: Integer) -> Integer { a.magnitude.gcd(b.magnitude).to_integer() }

// Panics unless `divisor` is a nonzero factor of `number`.
pub fn divide_exactly(number: Integer, divisor: Integer) -> Integer {
  claim divisor.value() != 0 and result.value() * divisor.value() == number.value()

  division = number.div_rem_truncated(divisor) else panic("the divisor is zero")
  if not division.remainder.is_zero() { panic("the divisor isn't a factor") }
  division.quotient
}

pub fn floor_divide(number: Integer, divisor: Integer) -> big.Division {
  number.div_rem_floor(divisor) else panic("the divisor is positive")
}

// Cancels all that the numerators and the denominator have in common, provided that each prime in
// the denominator divides `base`. The gcd of two numbers of a million digits takes over ten
// seconds, so this starts from the small one.
pub fn cancel_common_factors(edit numerators: [Integer], edit denominator: Integer, base: Integer) {
  var common = gcd(base, denominator)
  loop {
    for numerator in numerators {
      if common.to_int() != 1 { common = gcd(common, numerator) }
    }

    if common.to_int() == 1 { return }
    for edit numerator in numerators { numerator = divide_exactly(numerator, common) }
    denominator = divide_exactly(denominator, common)
    common = gcd(common.mul(common), denominator)
  }
}
