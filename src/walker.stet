// Carries a rule forward modulo any number, one term at a time.
//
// It never divides on the way. The recent terms stand over one denominator, which takes on each
// number that the rule divides by. So its numbers are just those that exact arithmetic would have,
// less multiples of the modulus.
import big { Integer }
import ./congruence { Modulus }
import ./polynomial { Polynomial }
import ./scaled { Scaled }
import ./trial { Confirmed }

// A way to hold a number that matters only up to a multiple of the modulus.
pub trait Congruent: Copy + Owned {
  of_integer(number: Integer, modulus: Modulus) -> Self
  as_integer(self) -> Integer

  // Returns self * factor + addend.
  multiply_add(self, factor: Self, addend: Self, modulus: Self) -> Self
}

pub Integer is Congruent {
  fn of_integer(number: Integer, modulus: Modulus) -> Integer { modulus.shrink(number) }

  fn as_integer(self) -> Integer { self }

  fn multiply_add(self, factor: Integer, addend: Integer, modulus: Integer) -> Integer {
    sum = @mul(factor).add(addend)
    division = sum.div_rem_truncated(modulus) else panic("the modulus isn't zero")
    division.remainder
  }
}

// This is many times quicker, for a modulus that fits. Each number is kept below it.
pub u64 is Congruent {
  fn of_integer(number: Integer, modulus: Modulus) -> u64 {
    modulus.reduce(number).magnitude.to_u64() else panic("the modulus fits in a u64")
  }

  fn as_integer(self) -> Integer { Integer.from_i128(self) }

  fn multiply_add(self, factor: u64, addend: u64, modulus: u64) -> u64 {
    claim modulus > 0 and result == (self * factor + addend) % modulus

    low = self *% factor +% addend
    carry: u64 = if low < addend { 1 } else { 0 }
    (@mul_high(factor) + carry).div_wide(low, modulus).1
  }
}

// How often the denominator is checked, so that a walk that can't succeed is soon given up.
const steps_between_checks = 4096

pub type Walker<T> {
  modulus: Modulus,
  // The same number as a T, which is what each step works with.
  working_modulus: T,
  // Each polynomial's highest coefficient comes first, and so does the oldest term's multiplier.
  lead: List<T>,
  multipliers: List<List<T>>,
  step: T,
  zero: T,
  one: T,
  // How many terms it has gone past the given ones, and the position that it has reached.
  count: u64,
  position: T,
  numerators: List<T>,
  denominator: T,
}

// The rule has to reach back at least one term.
pub fn Walker.new<T: Congruent>(
  found: Confirmed,
  modulus: Modulus,
  working_modulus: T,
) -> Walker<T> {
  sequence = found.sequence
  recent = Scaled.of(sequence.terms.last_items(found.rule.order()))
  Walker {
    modulus,
    working_modulus,
    lead: highest_first<T>(found.rule.lead, modulus),
    multipliers: found.rule.multipliers.reversed().map(each => highest_first<T>(each, modulus)),
    step: T.of_integer(Integer.from_int(sequence.step), modulus),
    zero: T.of_integer(Integer.from_int(0), modulus),
    one: T.of_integer(Integer.from_int(1), modulus),
    count: 0,
    position: T.of_integer(Integer.from_int(sequence.position(sequence.terms.size - 1)), modulus),
    numerators: recent.numerators.map(numerator => T.of_integer(numerator, modulus)),
    denominator: T.of_integer(recent.denominator, modulus),
  }
}

fn highest_first<T: Congruent>(polynomial: Polynomial, modulus: Modulus) -> List<T> {
  polynomial.coefficients.reversed().map(coefficient => T.of_integer(coefficient, modulus))
}

// Returns the remainder of the term that's `count` after the last given one, or none if a
// denominator on the way shares a factor with the modulus. Counts have to come in rising order.
pub fn Walker.remainder_after<T: Congruent>(edit self, count: u64) -> Integer? {
  loop {
    for _ in 0..min(count - @count, steps_between_checks) { @advance() }
    newest = @numerators[@numerators.size - 1]
    remainder = try @modulus.divide(newest.as_integer(), @denominator.as_integer())
    if @count == count { return remainder }
  }
}

fn Walker.advance<T: Congruent>(edit self) {
  @count += 1
  @position = @position.multiply_add(@one, @step, @working_modulus)
  lead = @evaluate(@lead)
  var sum = copy @zero
  for at, multiplier in @multipliers {
    sum = @evaluate(multiplier).multiply_add(@numerators[at], sum, @working_modulus)
    if at > 0 {
      @numerators[at - 1] = @numerators[at].multiply_add(lead, @zero, @working_modulus)
    }
  }

  @numerators[@numerators.size - 1] = sum
  @denominator = @denominator.multiply_add(lead, @zero, @working_modulus)
}

fn Walker.evaluate<T: Congruent>(self, coefficients: [T]) -> T {
  var total = copy coefficients[0]
  for coefficient in coefficients[1..] {
    total = total.multiply_add(@position, coefficient, @working_modulus)
  }

  total
}
