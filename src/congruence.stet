// Remainders of fractions, modulo the number that --mod gives.
import big { Integer, is_congruent }
import ./fraction { Factor, is_common_factor, is_lowest }
import ./integers { floor_divide }

// Unlike the search's primes, it can be of any size, and needn't be prime.
pub type Modulus { pub readonly number: Integer }
  claim @number.value() >= 2

pub Modulus is Shown {
  fn text(self) -> Text { "{@number}" }
}

pub Modulus is FromText {
  misfit = "has to be a whole number of 2 or more"

  fn read(text: Str) -> Modulus? {
    number = try Integer.parse_decimal(text, max_digits: text.size)
    if number.compare(Integer.from_int(2)) < 0 { return none }
    Modulus { number }
  }
}

// `remainder` is that of the fraction `top / bottom`.
pub spec fn is_remainder(remainder: Int, top: Int, bottom: Int, modulus: Int) -> Bool {
  0 <= remainder < modulus and is_congruent(bottom * remainder, top, modulus)
}

// Returns the remainder of `top / bottom`, or none if `bottom` shares a factor with the modulus.
pub fn Modulus.divide(self, top: Integer, bottom: Integer) -> Integer? {
  claim (result is not none) == is_lowest(bottom.value(), @number.value())
  claim if result is some(remainder) {
    is_remainder(remainder.value(), top.value(), bottom.value(), @number.value())
  }

  @reduce(top.mul(try @inverse(bottom)))
}

pub fn Modulus.reduce(self, number: Integer) -> Integer {
  claim is_remainder(result.value(), number.value(), 1, @number.value())

  floor_divide(number, @number).remainder
}

// Like `reduce`, but it keeps the sign, so that -1 stays short however long the modulus is.
pub fn Modulus.shrink(self, number: Integer) -> Integer {
  division = number.div_rem_truncated(@number) else panic("the modulus isn't zero")
  division.remainder
}

// This is Euclid's algorithm. Each of its numbers is congruent to `number` times its own factor.
fn Modulus.inverse(self, number: Integer) -> Integer? {
  claim (result is not none) == is_lowest(number.value(), @number.value())
  claim if result is some(inverse) {
    is_congruent(number.value() * inverse.value(), 1, @number.value())
  }

  var larger = copy @number, larger_factor = Integer.from_int(0)
  var smaller = @reduce(number), smaller_factor = Integer.from_int(1)
  spec x = number.value()
  spec m = @number.value()
  spec turns = (x - smaller.value()) / m
  spec var larger_turns = 1, smaller_turns = -turns
  spec var x_mix = Mix { larger: turns, smaller: 1 }, m_mix = Mix { larger: 1, smaller: 0 }
  while not smaller.is_zero() {
    // The pair can be made from x and m, and they from it, so the two have the same common factors.
    invariant larger.value() == larger_factor.value() * x + larger_turns * m
    invariant smaller.value() == smaller_factor.value() * x + smaller_turns * m
    invariant x == x_mix.larger * larger.value() + x_mix.smaller * smaller.value()
    invariant m == m_mix.larger * larger.value() + m_mix.smaller * smaller.value()
    invariant 0 <= smaller.value() < larger.value()

    division = floor_divide(larger, smaller)
    spec quotient = division.quotient.value()
    larger = replace(edit smaller, division.remainder)
    larger_factor = larger_factor.sub(division.quotient.mul(smaller_factor))
    swap(edit larger_factor, edit smaller_factor)
    spec next_turns = larger_turns - quotient * smaller_turns
    spec larger_turns = smaller_turns
    spec smaller_turns = next_turns
    spec x_mix = x_mix.after(quotient)
    spec m_mix = m_mix.after(quotient)
  }

  if larger.to_int() != 1 {
    proof shares_a_factor(x, m, Factor { value: larger.value() }, x_mix.larger, m_mix.larger)
    return none
  }

  proof shares_no_factor(x, m, larger_factor.value(), larger_turns)
  larger_factor
}

// How many of each of Euclid's two numbers make up another number.
spec data Mix { larger: Int, smaller: Int }

spec fn Mix.after(self, quotient: Int) -> Mix {
  Mix { larger: @larger * quotient + @smaller, smaller: @larger }
}

proof fn shares_a_factor(a: Int, b: Int, factor: Factor, a_part: Int, b_part: Int) {
  require factor.value > 1, a == a_part * factor.value, b == b_part * factor.value
  claim not is_lowest(a, b)
}

proof fn shares_no_factor(a: Int, b: Int, a_count: Int, b_count: Int) {
  require a_count * a + b_count * b == 1
  claim is_lowest(a, b)

  prove every factor: Factor {
    if is_common_factor(factor.value, a, b) { factor.value == 1 }
  } by {
    prove factor.value * (a_count * (a / factor.value) + b_count * (b / factor.value)) == 1
  }
}
