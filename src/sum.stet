// Adds up multiples of fractions.
import big { Integer }
import ./fraction { Fraction }
import ./integers { divide_exactly, gcd }

// A fraction that isn't reduced.
pub data Sum { numerator: Integer, denominator: Integer }

// Keeps the least common denominator. The product of a long rule's denominators would be many times
// longer, and take minutes to work with.
pub fn Sum.add(edit self, multiple: Integer, term: Fraction) {
  claim if old @denominator.value() != 0 { @denominator.value() != 0 }
  claim @numerator.value() * old @denominator.value() * term.denominator.value()
    == @denominator.value() * (
      old @numerator.value() * term.denominator.value()
        + multiple.value() * term.numerator.value() * old @denominator.value()
    )

  // Skipped terms, whole numbers and the first summand are much quicker without a gcd.
  summand = multiple.mul(term.numerator)
  if summand.is_zero() { return }
  if @denominator == term.denominator {
    @numerator = @numerator.add(summand)
  } else if @numerator.is_zero() {
    self = Sum { numerator: summand, denominator: term.denominator }
  } else {
    common = gcd(@denominator, term.denominator)
    own_scale = divide_exactly(term.denominator, common)
    term_scale = divide_exactly(@denominator, common)
    @numerator = @numerator.mul(own_scale).add(summand.mul(term_scale))
    @denominator = @denominator.mul(own_scale)
  }
}
