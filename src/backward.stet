// Solves a rule's equation for the term that's furthest back in it.
import big { Integer }
import ./fraction { Fraction, divide_exactly, gcd }
import ./recurrence { Recurrence }

// How many terms back the printed equation goes. It leaves out a multiplier that's always zero.
pub fn depth(rule: Recurrence) -> Size {
  last = rule.multipliers.find_last_where(multiplier => not multiplier.is_zero()) else return 0
  last + 1
}

// A fraction that isn't reduced.
data Sum { numerator: Integer, denominator: Integer }

// Keeps the least common denominator. Earlier terms are seldom whole, and the product of a long
// rule's denominators would take minutes to reduce.
fn Sum.minus(self, multiple: Integer, term: Fraction) -> Sum {
  common = gcd(@denominator, term.denominator)
  own_scale = divide_exactly(term.denominator, common)
  term_scale = divide_exactly(@denominator, common)
  Sum {
    numerator: @numerator.mul(own_scale).sub(multiple.mul(term_scale).mul(term.numerator)),
    denominator: @denominator.mul(own_scale),
  }
}

// The equation's left side less its right side, as far back as `terms` go. They end with a(n).
fn imbalance(rule: Recurrence, n: Int, terms: [Fraction]) -> Sum {
  require 1 <= terms.size <= rule.order() + 1

  newest = terms[terms.size - 1]
  earlier = terms[..terms.size - 1]
  var sum = Sum {
    numerator: rule.lead.at(n).mul(newest.numerator),
    denominator: newest.denominator,
  }

  for done in 0..earlier.size {
    sum = sum.minus(rule.multipliers[done].at(n), earlier[earlier.size - 1 - done])
  }

  sum
}

// True if the equation holds at n, even as 0 = 0. `terms` has all of its terms, and ends with a(n).
pub fn is_met(rule: Recurrence, n: Int, terms: [Fraction]) -> Bool {
  require terms.size == depth(rule) + 1

  imbalance(rule, n, terms).numerator.is_zero()
}

// `later` has the equation's other terms, which end with a(n). Returns none where solving it would
// divide by zero.
pub fn term_before(rule: Recurrence, n: Int, later: [Fraction]) -> Fraction? {
  require later.size == depth(rule)

  if later.is_empty() { return Fraction.of(Integer.from_int(0), rule.lead.at(n)) }
  rest = imbalance(rule, n, later)
  Fraction.of(rest.numerator, rest.denominator.mul(rule.multipliers[later.size - 1].at(n)))
}
