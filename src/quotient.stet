// Fractions that may not be reduced, since reducing after each step would be slow.
import big { Integer }
import ./fraction { Fraction }
import ./integers { cancel_common_factors, divide_exactly, gcd }
import ./out_of_reach

// Unlike a Fraction's, its denominator may be negative, or even zero.
pub data Quotient { numerator: Integer, denominator: Integer }

// Adds a multiple of a term. It keeps the least common denominator. The product of a long rule's
// denominators would be many times longer, and take minutes to work with.
pub fn Quotient.add(edit self, multiple: Integer, term: Fraction) {
  claim if old @denominator.value() != 0 { @denominator.value() != 0 }
  claim @numerator.value() * old @denominator.value() * term.denominator.value()
    == @denominator.value() * (
      old @numerator.value() * term.denominator.value()
        + multiple.value() * term.numerator.value() * old @denominator.value()
    )

  // Skipped terms, whole numbers and the first summand are much quicker without a gcd.
  summand = multiple.mul(term.numerator)
  if summand.is_zero() { return }
  if @denominator == term.denominator {
    @numerator = @numerator.add(summand)
  } else if @numerator.is_zero() {
    self = Quotient { numerator: summand, denominator: term.denominator }
  } else {
    common = gcd(@denominator, term.denominator)
    own_scale = divide_exactly(term.denominator, common)
    term_scale = divide_exactly(@denominator, common)
    @numerator = @numerator.mul(own_scale).add(summand.mul(term_scale))
    @denominator = @denominator.mul(own_scale)
  }
}

// Puts it in lowest terms, provided that each prime in the denominator divides `base`.
pub fn Quotient.cancel(edit self, base: Integer) {
  var numerators = [@numerator]
  cancel_common_factors(edit numerators, edit @denominator, base)
  @numerator = numerators[0]
}

pub fn Quotient.is_huge(self) -> Bool {
  out_of_reach.is_huge(@numerator) or out_of_reach.is_huge(@denominator)
}
