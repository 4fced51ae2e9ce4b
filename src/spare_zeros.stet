// Tells whether the spare terms can test a rule. Zeros that come only from other zeros can't, since
// any multipliers would give them.
import ./fraction { Fraction }

// `terms` ends with the spare ones. `lags` says how far back each term of the rule's equation is,
// and includes 0 for a(n).
pub fn can_test(terms: [Fraction], spare_count: Size, lags: [Size]) -> Bool {
  // Then the rule predicts nothing but zeros, and no multiplier could change that.
  only_zeros_follow = lags.all(lag => lag <= last_zeros(terms))

  // Otherwise a wrong multiplier shows only if some spare term's equation is more than 0 = 0.
  only_zeros_follow or lags.any(lag => has_nonzero_at_lag(terms, spare_count, lag))
}

// True if some term that stands `lag` back from a spare one isn't zero.
fn has_nonzero_at_lag(terms: [Fraction], spare_count: Size, lag: Size) -> Bool {
  last_zeros(terms[..terms.size - lag]) < spare_count
}

// How far a rule has to reach back, to give the terms from the index `from` on and be confirmed.
// It's none if no rule at all could be.
pub fn least_order(terms: [Fraction], spare_count: Size, from: Size) -> Size? {
  var previous: Size? = none, spacing = 0, order: Size = 0
  for index, term in terms {
    if term.numerator.is_zero() { continue }
    if previous is some(before) {
      spacing = spacing.gcd(index - before)

      // Zeros alone give only zeros.
      if index >= from { order = max(order, index - before) }
    }

    previous = index
  }

  // If all but the zeros stand multiples of `spacing` apart, so do the terms in the equation of any
  // rule that's cross-checked. Spare zeros that end before the next such place can't test it.
  if order > 0 and spare_count <= last_zeros(terms) < spacing { none } else { order }
}

// How many zeros the terms end in.
fn last_zeros(terms: [Fraction]) -> Size {
  last = terms.find_last_where(term => not term.numerator.is_zero()) else return terms.size
  terms.size - 1 - last
}
