// Fractions over one denominator. They can be added up and multiplied without any division.
import big { Integer }
import ./congruence { Modulus }
import ./fraction { Fraction }
import ./integers { divide_exactly, gcd }
import ./out_of_reach

pub data Scaled { numerators: List<Integer>, denominator: Integer }

// The denominator is the least that will do.
pub fn Scaled.of(terms: [Fraction]) -> Scaled {
  var denominator = Integer.from_int(1)
  for term in terms {
    denominator =
      denominator.mul(divide_exactly(term.denominator, gcd(denominator, term.denominator)))
  }

  numerators = terms.map(term => term.numerator.mul(divide_exactly(denominator, term.denominator)))
  Scaled { numerators, denominator }
}

// Cancels all that the numerators and the denominator have in common, provided that each prime in
// the denominator divides `base`. The gcd of two numbers of a million digits takes over ten
// seconds, so this starts from the small one.
pub fn Scaled.cancel(edit self, base: Integer) {
  var common = gcd(base, @denominator)
  loop {
    for numerator in @numerators {
      if common.to_int() != 1 { common = gcd(common, numerator) }
    }

    if common.to_int() == 1 { return }
    for edit numerator in @numerators { numerator = divide_exactly(numerator, common) }
    @denominator = divide_exactly(@denominator, common)
    common = gcd(common.mul(common), @denominator)
  }
}

// Takes multiples of the modulus out of each number.
pub fn Scaled.shrink(edit self, modulus: Modulus) {
  for edit numerator in @numerators { numerator = modulus.shrink(numerator) }
  @denominator = modulus.shrink(@denominator)
}

pub fn Scaled.is_huge(self) -> Bool {
  out_of_reach.is_huge(@denominator)
    or @numerators.any(numerator => out_of_reach.is_huge(numerator))
}
