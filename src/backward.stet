// Solves a rule's equation for the term that's furthest back in it.
import big { Integer }
import ./fraction { Fraction }
import ./polynomial { value_at }
import ./quotient { Quotient }
import ./recurrence { Recurrence, sum_denominator, sum_numerator }

// The rule's equation holds at n for these terms, which end with a(n).
pub spec fn balances(rule: Recurrence, n: Int, terms: [Fraction]) -> Bool {
  terms.size == rule.depth() + 1 and gap(rule, n, terms, terms.size - 1) == 0
}

// The left side less the first `count` summands of the right, times their terms' denominators.
pub spec fn gap(rule: Recurrence, n: Int, terms: [Fraction], count: Int) -> Int {
  newest = terms.last() else return 0
  earlier = terms[..terms.size - 1]
  value_at(rule.lead.coefficients, n) * newest.numerator.value() * sum_denominator(earlier, count)
    - sum_numerator(rule.multipliers, n, earlier, count) * newest.denominator.value()
}

// What the term that's furthest back is multiplied by, at n.
pub spec fn oldest_multiplier(rule: Recurrence, n: Int) -> Int {
  if rule.depth() == 0 { return value_at(rule.lead.coefficients, n) }
  value_at(rule.multipliers[rule.depth() - 1].coefficients, n)
}

// The equation's left side less its right side, as far back as `terms` go. They end with a(n).
fn imbalance(rule: Recurrence, n: Int, terms: [Fraction]) -> Quotient {
  require 1 <= terms.size <= rule.order() + 1
  claim result.denominator.value() != 0
  claim sum_denominator(terms[..terms.size - 1], terms.size - 1) > 0
  claim result.numerator.value() * terms[terms.size - 1].denominator.value()
      * sum_denominator(terms[..terms.size - 1], terms.size - 1)
    == gap(rule, n, terms, terms.size - 1) * result.denominator.value()

  newest = terms[terms.size - 1]
  earlier = terms[..terms.size - 1]
  var sum = Quotient {
    numerator: rule.lead.at(n).mul(newest.numerator),
    denominator: newest.denominator,
  }

  for done in 0..earlier.size {
    // The sum is the left side less the first `done` summands of the right.
    invariant sum.denominator.value() != 0 and sum_denominator(earlier, done) > 0
    invariant sum.numerator.value() * newest.denominator.value() * sum_denominator(earlier, done)
      == gap(rule, n, terms, done) * sum.denominator.value()

    term = earlier[earlier.size - 1 - done]
    multiple = rule.multipliers[done].at(n).neg()
    prove gap(rule, n, terms, done + 1)
      == gap(rule, n, terms, done) * term.denominator.value()
        + multiple.value() * term.numerator.value() * newest.denominator.value()
          * sum_denominator(earlier, done)
    sum.add(multiple, term)
  }

  sum
}

// True if the equation holds at n, even as 0 = 0. `terms` has all of its terms, and ends with a(n).
pub fn is_met(rule: Recurrence, n: Int, terms: [Fraction]) -> Bool {
  require terms.size == rule.depth() + 1
  claim result == balances(rule, n, terms)

  imbalance(rule, n, terms).numerator.is_zero()
}

// `later` has the equation's other terms, which end with a(n). Returns none where solving it would
// divide by zero.
pub fn term_before(rule: Recurrence, n: Int, later: [Fraction]) -> Fraction? {
  require later.size == rule.depth()
  claim (result is none) == (oldest_multiplier(rule, n) == 0)
  claim if result is some(term) { balances(rule, n, [term] + later) }

  if later.is_empty() { return Fraction.of(Integer.from_int(0), rule.lead.at(n)) }
  rest = imbalance(rule, n, later)
  multiplier = rule.multipliers[later.size - 1].at(n)
  term = try Fraction.of(rest.numerator, rest.denominator.mul(multiplier))
  proof older_term_widens_the_gap(rule, n, term, later)
  proof quotient_closes_the_gap(
    gap(rule, n, later, later.size - 1),
    later[later.size - 1].denominator.value()
      * sum_denominator(later[..later.size - 1], later.size - 1),
    rest,
    multiplier.value(),
    term,
  )
  term
}

proof fn older_term_widens_the_gap(rule: Recurrence, n: Int, term: Fraction, later: [Fraction]) {
  require 1 <= later.size <= rule.multipliers.size
  claim gap(rule, n, [term] + later, later.size)
    == gap(rule, n, later, later.size - 1) * term.denominator.value()
      - value_at(rule.multipliers[later.size - 1].coefficients, n) * term.numerator.value()
        * later[later.size - 1].denominator.value()
        * sum_denominator(later[..later.size - 1], later.size - 1)

  prove ([term] + later)[..later.size] == [term] + later[..later.size - 1]

  older_term_is_not_summed(rule, n, term, later[..later.size - 1], later.size - 1)
}

proof fn older_term_is_not_summed(
  rule: Recurrence,
  n: Int,
  term: Fraction,
  terms: [Fraction],
  count: Int,
) {
  require 0 <= count <= terms.size
  claim sum_denominator([term] + terms, count) == sum_denominator(terms, count)
  claim sum_numerator(rule.multipliers, n, [term] + terms, count)
    == sum_numerator(rule.multipliers, n, terms, count)

  if count > 0 { older_term_is_not_summed(rule, n, term, terms, count - 1) }
}

// `rest` is `top / bottom`, and `term` is that divided by the multiplier.
proof fn quotient_closes_the_gap(
  top: Int,
  bottom: Int,
  rest: Quotient,
  multiplier: Int,
  term: Fraction,
) {
  require rest.denominator.value() != 0
  require rest.numerator.value() * bottom == top * rest.denominator.value()
  require term.numerator.value() * rest.denominator.value() * multiplier
    == rest.numerator.value() * term.denominator.value()
  claim top * term.denominator.value() == multiplier * term.numerator.value() * bottom
}
