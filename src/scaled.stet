// Fractions over one denominator. They can be added up and multiplied without any division.
import big { Integer }
import ./congruence { Modulus }
import ./fraction { Fraction }
import ./integers { cancel_common_factors, divide_exactly, gcd }
import ./out_of_reach

pub data Scaled { numerators: List<Integer>, denominator: Integer }

// The denominator is the least that will do.
pub fn Scaled.of(terms: [Fraction]) -> Scaled {
  var denominator = Integer.from_int(1)
  for term in terms {
    denominator =
      denominator.mul(divide_exactly(term.denominator, gcd(denominator, term.denominator)))
  }

  numerators = terms.map(term => term.numerator.mul(divide_exactly(denominator, term.denominator)))
  Scaled { numerators, denominator }
}

// Puts it in lowest terms, provided that each prime in the denominator divides `base`.
pub fn Scaled.cancel(edit self, base: Integer) {
  cancel_common_factors(edit @numerators, edit @denominator, base)
}

// Takes multiples of the modulus out of each number.
pub fn Scaled.shrink(edit self, modulus: Modulus) {
  for edit numerator in @numerators { numerator = modulus.shrink(numerator) }
  @denominator = modulus.shrink(@denominator)
}

pub fn Scaled.is_huge(self) -> Bool {
  out_of_reach.is_huge(@denominator)
    or @numerators.any(numerator => out_of_reach.is_huge(numerator))
}
