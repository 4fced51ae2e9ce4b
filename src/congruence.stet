// Remainders of fractions, modulo the number that --mod gives.
import big { Integer, is_congruent }
import ./fraction { Factor, is_common_factor, is_lowest }

// Unlike the search's moduli, it can be of any size, and needn't be prime.
pub type Modulus { pub readonly number: Integer }
  claim @number.value() >= 2

pub Modulus is Shown {
  fn text(self) -> Text { "{@number}" }
}

pub Modulus is FromText {
  misfit = "has to be a whole number of 2 or more"

  fn read(text: Str) -> Modulus? {
    number = try Integer.parse_decimal(text, max_digits: text.size)
    if number.compare(Integer.from_int(2)) < 0 { return none }
    Modulus { number }
  }
}

// `remainder` is that of the fraction `top / bottom`.
pub spec fn is_remainder(remainder: Int, top: Int, bottom: Int, modulus: Int) -> Bool {
  0 <= remainder < modulus and is_congruent(bottom * remainder, top, modulus)
}

// Returns the remainder of `top / bottom`, or none if `bottom` shares a factor with the modulus.
pub fn Modulus.divide(self, top: Integer, bottom: Integer) -> Integer? {
  claim (result is not none) == is_lowest(bottom.value(), @number.value())
  claim if result is some(remainder) {
    is_remainder(remainder.value(), top.value(), bottom.value(), @number.value())
  }

  @reduce(top.mul(try @inverse(bottom)))
}

pub fn Modulus.reduce(self, number: Integer) -> Integer {
  claim is_remainder(result.value(), number.value(), 1, @number.value())

  floor_divide(number, @number).remainder
}

// Like `reduce`, but it keeps the sign, so that -1 stays short however long the modulus is.
pub fn Modulus.shrink(self, number: Integer) -> Integer {
  division = number.div_rem_truncated(@number) else panic("the modulus isn't zero")
  division.remainder
}

// This is Euclid's algorithm. Each of its numbers is congruent to `number` times its own factor.
fn Modulus.inverse(self, number: Integer) -> Integer? {
  claim (result is not none) == is_lowest(number.value(), @number.value())
  claim if result is some(inverse) {
    is_congruent(number.value() * inverse.value(), 1, @number.value())
  }

  var larger = copy @number, larger_factor = Integer.from_int(0)
  var smaller = @reduce(number), smaller_factor = Integer.from_int(1)
  while not smaller.is_zero() {
    division = floor_divide(larger, smaller)
    larger = replace(edit smaller, division.remainder)
    larger_factor = larger_factor.sub(division.quotient.mul(smaller_factor))
    swap(edit larger_factor, edit smaller_factor)
  }

  if larger.to_int() == 1 { larger_factor } else { none }
}

fn floor_divide(number: Integer, divisor: Integer) -> big.Division {
  number.div_rem_floor(divisor) else panic("the divisor is positive")
}
