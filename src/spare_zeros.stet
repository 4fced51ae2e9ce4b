// Tells whether the spare terms can test a rule. Zeros that come only from other zeros can't, since
// any multipliers would give them.
import ./fraction { Fraction }

// `terms` ends with the spare ones. `lags` says how far back each term of the rule's equation is.
pub fn can_test(terms: [Fraction], spare_count: Size, lags: [Size]) -> Bool {
  only_zeros_follow = lags.all(lag => lag <= last_zeros(terms))
  only_zeros_follow or lags.any(lag => last_zeros(terms[..terms.size - lag]) < spare_count)
}

// How many zeros the terms end in.
fn last_zeros(terms: [Fraction]) -> Size {
  last = terms.find_last_where(term => not term.numerator.is_zero()) else return terms.size
  terms.size - 1 - last
}
