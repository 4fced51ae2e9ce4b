// Leaps to a far term of a rule with constant multipliers, by doubling.
//
// The rule reaches back r terms. Number the last r given terms b(0) to b(r-1). Any later b(k) is a
// weighted sum of those, and the same weights give b(k+j) from b(j) to b(j+r-1). So if weights are
// read as a polynomial's coefficients, multiplying two of them adds their indexes.
import big { Integer }
import ./congruence { Modulus }
import ./fraction { Fraction }
import ./out_of_reach { OutOfReach }
import ./quotient { Quotient }
import ./recurrence { Recurrence }
import ./scaled { Scaled }
import ./trial { Confirmed }
import ./vector { dot }

// About how many single steps take as long as a leap. It's fewer if long coefficients slow each
// one.
fn steps_per_leap(rule: Recurrence) -> u64 {
  u64(32 * rule.order() / rule.coefficient_words().ceil_div(32))
}

pub type Leaper {
  // With a modulus, each numerator and denominator is known only up to a multiple of it.
  modulus: Modulus?,
  // The weights that give b(r), which are the rule's multipliers.
  rule: Scaled,
  // b(0) to b(r-1).
  given: Scaled,
  steps_per_leap: u64,
  // The weights that give b(index).
  index: u64,
  weights: Scaled,
  // True once a term with over a million digits has been met, which puts all later ones out of
  // reach.
  has_met_huge_term: Bool = false,
}
  claim @modulus is none or not @has_met_huge_term

pub fn Leaper.new(found: Confirmed, modulus: Modulus? = none) -> Leaper {
  var rule = Scaled {
    numerators: found.rule.multipliers.reversed().map(multiplier => multiplier.at(0)),
    denominator: found.rule.lead.at(0),
  }

  var given = Scaled.of(found.sequence.terms.last_items(found.rule.order()))
  if modulus is some(m) {
    rule.shrink(m)
    given.shrink(m)
  }

  Leaper {
    modulus,
    rule,
    given,
    steps_per_leap: steps_per_leap(found.rule),
    index: 0,
    weights: first_weights(found.rule.order()),
  }
}

// The weights that give b(0).
fn first_weights(order: Size) -> Scaled {
  numerators = List.filled_by(order, at => Integer.from_int(if at == 0 { 1 } else { 0 }))
  Scaled { numerators, denominator: Integer.from_int(1) }
}

fn Leaper.order(self) -> Size { @rule.numerators.size }

// Returns the term that's `count` after the last given one.
pub fn Leaper.term_after(edit self, count: u64) -> Fraction {
  require @modulus is none

  term = @quotient_after(count)
  Fraction.of(term.numerator, term.denominator) else panic("a rule's lead isn't zero")
}

// Returns that term's remainder, or none if a denominator on the way shares a factor with the
// modulus. The term may then still have one.
pub fn Leaper.remainder_after(edit self, count: u64) -> Integer? {
  claim succeeds

  modulus = copy @modulus else panic("only a leaper with a modulus is asked for remainders")
  term = @quotient_after(count)
  modulus.divide(term.numerator, term.denominator)
}

// Counts have to come in rising order.
fn Leaper.quotient_after(edit self, count: u64) -> Quotient {
  if @has_met_huge_term { fail OutOfReach {} }
  @move_to(count + u64(@order()) - 1)
  @term()
}

fn Leaper.move_to(edit self, target: u64) {
  if target - @index > @steps_per_leap {
    @index = 0
    @weights = first_weights(@order())
    for bit in reverse 0..target.bit_width() {
      @double()
      if @index < target >> bit { @step() }
      @check_size(target)
    }
  }

  while @index < target {
    @step()
    @check_size(target)
  }
}

fn Leaper.step(edit self) {
  @index += 1
  @weights.numerators.insert(0, Integer.from_int(0))
  @shorten()
}

fn Leaper.double(edit self) {
  var square = List.filled(2 * @order(), Integer.from_int(0))
  for i, a in @weights.numerators {
    square[2 * i] = square[2 * i].add(a.mul(a))
    for j, b in @weights.numerators[..i] { square[i + j] = square[i + j].add(a.mul(b).shl(1)) }
  }

  @index *= 2
  @weights = Scaled { numerators: square, denominator: @weights.denominator.pow(2) }
  @shorten()
}

// Hands each weight that's past the first r on to the r before it, as the rule says.
fn Leaper.shorten(edit self) {
  lead = @rule.denominator
  for first in reverse 0..@weights.numerators.size - @order() {
    last = @weights.numerators.remove(first + @order())
    if last.is_zero() { continue }
    if lead.to_int() != 1 {
      for edit weight in @weights.numerators { weight = weight.mul(lead) }
      @weights.denominator = @weights.denominator.mul(lead)
    }

    for at, edit weight in @weights.numerators[first..] {
      weight = weight.add(last.mul(@rule.numerators[at]))
    }
  }

  if @modulus is some(modulus) { @weights.shrink(modulus) } else { @weights.cancel(lead) }
}

// Returns b(index). If it's exact, it's in lowest terms.
fn Leaper.term(self) -> Quotient {
  var term = Quotient {
    numerator: dot(@weights.numerators, @given.numerators),
    denominator: @weights.denominator.mul(@given.denominator),
  }

  if @modulus is none { term.cancel(@rule.denominator.mul(@given.denominator)) }
  term
}

// Fails only on seeing a term, up to b(target), that has over a million digits. The search finds
// the shortest rule, so when the weights are that large, one of the next r terms is about as large.
fn Leaper.check_size(edit self, target: u64) {
  if @modulus is not none or not @weights.is_huge() { return }
  var ahead = copy self
  for _ in 0..min(u64(@order()), target - @index + 1) {
    if ahead.term().is_huge() {
      @has_met_huge_term = true
      fail OutOfReach {}
    }

    ahead.step()
  }
}
