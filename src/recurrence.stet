// What a recurrence means: which term it gives at each position.
import big { Integer }
import ./fraction { Fraction }
import ./polynomial { Polynomial, value_at }
import ./quotient { Quotient }
import ./sequence { Sequence }

// lead(n)*a(n) = multipliers[0](n)*a(n-1) + multipliers[1](n)*a(n-2) + ...
//
// It gives the terms from the index `start` on. Those before that are its starting point.
pub data Recurrence { lead: Polynomial, multipliers: List<Polynomial>, start: Size }
  where multipliers.size <= start

// How many terms back it reaches.
pub fn Recurrence.order(self) -> Size { @multipliers.size }

// Whether its printed equation has the term that's `lag` back. It has a(n), at a lag of 0, and
// leaves out a term whose multiplier is always zero.
pub fn Recurrence.has_lag(self, lag: Size) -> Bool {
  lag == 0 or not @multipliers[lag - 1].is_zero()
}

// How far back each term of its printed equation is, in rising order.
pub fn Recurrence.lags(self) -> List<Size> {
  var lags = List<Size>()
  for lag in 0..=@order() {
    if @has_lag(lag) { lags.push(lag) }
  }

  lags
}

// The highest of those lags.
pub fn Recurrence.depth(self) -> Size {
  claim result <= @order()
  claim result == 0 or not @multipliers[result - 1].is_zero()
  claim every index in result..@order() { @multipliers[index].is_zero() }

  var lag = @order()
  while not @has_lag(lag) { lag -= 1 }
  lag
}

// True if no multiplier depends on position, including the one on the left side.
pub fn Recurrence.is_constant(self) -> Bool {
  @lead.is_constant() and @multipliers.all(multiplier => multiplier.is_constant())
}

// How many 64-bit words its longest coefficient takes.
pub fn Recurrence.coefficient_words(self) -> Size {
  claim result >= 1

  var words: Size = 1
  for polynomial in [@lead] + @multipliers {
    for value in polynomial.coefficients { words = max(words, value.magnitude.limbs.size) }
  }

  words
}

// The first `count` summands of the right side add up to `sum_numerator / sum_denominator`.
pub spec fn sum_denominator(earlier: [Fraction], count: Int) -> Int {
  if not (0 < count <= earlier.size) { return 1 }
  sum_denominator(earlier, count - 1) * earlier[earlier.size - count].denominator.value()
}

pub spec fn sum_numerator(
  multipliers: [Polynomial],
  n: Int,
  earlier: [Fraction],
  count: Int,
) -> Int {
  if not (0 < count <= earlier.size and count <= multipliers.size) { return 0 }
  term = earlier[earlier.size - count]
  sum_numerator(multipliers, n, earlier, count - 1) * term.denominator.value()
    + value_at(multipliers[count - 1].coefficients, n) * term.numerator.value()
      * sum_denominator(earlier, count - 1)
}

// For whole numbers, that's just the sum that someone would work out by hand.
pub proof fn whole_terms_add_up_plainly(
  multipliers: [Polynomial],
  n: Int,
  earlier: [Fraction],
  count: Int,
) {
  require 0 <= count <= multipliers.size and count <= earlier.size
  require every term in earlier { term.denominator.value() == 1 }
  claim sum_denominator(earlier, count) == 1
  claim sum_numerator(multipliers, n, earlier, count) == range_list(0, count).sum(i => {
    value_at(multipliers[i].coefficients, n) * earlier[earlier.size - 1 - i].numerator.value()
  })

  if count > 0 {
    whole_terms_add_up_plainly(multipliers, n, earlier, count - 1)
  }
}

// After the terms `earlier`, `term` is the one solution of the rule's equation at position n.
pub spec fn determines(rule: Recurrence, n: Int, earlier: [Fraction], term: Fraction) -> Bool {
  lead = value_at(rule.lead.coefficients, n)
  order = rule.multipliers.size
  divisor = lead * sum_denominator(earlier, order)
  order <= earlier.size
    and divisor != 0
    and term.numerator.value() * divisor
      == sum_numerator(rule.multipliers, n, earlier, order) * term.denominator.value()
}

// The rule gives every term of the sequence from its start to just before the index `end`.
pub spec fn reproduces(rule: Recurrence, sequence: Sequence, end: Int) -> Bool {
  end <= sequence.terms.size and every index in rule.start..end {
    determines(rule, sequence.position(index), sequence.terms[..index], sequence.terms[index])
  }
}

// A rule gives the same term from just the last `kept` terms, if it reaches back no further.
pub proof fn older_terms_are_ignored(
  rule: Recurrence,
  n: Int,
  earlier: [Fraction],
  kept: Int,
  term: Fraction,
) {
  require rule.multipliers.size <= kept <= earlier.size
  claim determines(rule, n, earlier, term)
    == determines(rule, n, earlier[earlier.size - kept..], term)
}

// The equation solved for a(n). Its denominator is zero where the rule divides by zero.
fn Recurrence.solve(self, n: Int, earlier: [Fraction]) -> Quotient {
  require @order() <= earlier.size
  claim sum_denominator(earlier, @order()) > 0
  claim (result.denominator.value() == 0) == (value_at(@lead.coefficients, n) == 0)
  claim result.numerator.value() * value_at(@lead.coefficients, n)
      * sum_denominator(earlier, @order())
    == sum_numerator(@multipliers, n, earlier, @order()) * result.denominator.value()

  var sum = Quotient { numerator: Integer.from_int(0), denominator: Integer.from_int(1) }
  for done, multiplier in @multipliers {
    // The sum is that of the first `done` summands.
    invariant sum.denominator.value() != 0 and sum_denominator(earlier, done) > 0
    invariant sum.numerator.value() * sum_denominator(earlier, done)
      == sum_numerator(@multipliers, n, earlier, done) * sum.denominator.value()

    sum.add(multiplier.at(n), earlier[earlier.size - 1 - done])
  }

  Quotient { numerator: sum.numerator, denominator: @lead.at(n).mul(sum.denominator) }
}

// Returns none where the rule would divide by zero.
pub fn Recurrence.term_after(self, n: Int, earlier: [Fraction]) -> Fraction? {
  require @order() <= earlier.size
  claim (result is none) == (value_at(@lead.coefficients, n) == 0)
  claim if result is some(term) { determines(self, n, earlier, term) }

  quotient = @solve(n, earlier)
  Fraction.of(quotient.numerator, quotient.denominator)
}

fn Recurrence.gives(self, n: Int, earlier: [Fraction], term: Fraction) -> Bool {
  require @order() <= earlier.size
  claim result == determines(self, n, earlier, term)

  quotient = @solve(n, earlier)
  proof equal_quotients_agree(
    quotient,
    sum_numerator(@multipliers, n, earlier, @order()),
    value_at(@lead.coefficients, n) * sum_denominator(earlier, @order()),
    term,
  )
  difference =
    term.numerator.mul(quotient.denominator).sub(quotient.numerator.mul(term.denominator))
  not quotient.denominator.is_zero() and difference.is_zero()
}

// `quotient` is `top / bottom`, so a term equals both or neither.
proof fn equal_quotients_agree(quotient: Quotient, top: Int, bottom: Int, term: Fraction) {
  require quotient.numerator.value() * bottom == top * quotient.denominator.value()
  claim if quotient.denominator.value() != 0 and bottom != 0 {
    (term.numerator.value() * quotient.denominator.value()
        == quotient.numerator.value() * term.denominator.value())
      == (term.numerator.value() * bottom == top * term.denominator.value())
  }
}

// Returns the index of the first term from the start on that the rule doesn't give.
pub fn Recurrence.first_miss(self, sequence: Sequence) -> Size? {
  claim (result is none) == reproduces(self, sequence, sequence.terms.size)
  claim if result is some(index) {
    index < sequence.terms.size and reproduces(self, sequence, index)
  }

  for index in @start..sequence.terms.size {
    invariant reproduces(self, sequence, min(index, sequence.terms.size))

    if not @gives(sequence.position(index), sequence.terms[..index], sequence.terms[index]) {
      return index
    }
  }

  none
}
