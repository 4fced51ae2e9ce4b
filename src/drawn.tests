// Draws short sequences that have a rule, or nearly have one. Their numbers are small, so ties and
// equations that hold by chance are common.
import big { Integer }
import random { Rng }
import ./fraction { Fraction }
import ./recurrence { Recurrence }
import ./samples { confirmed_in, polynomial_of }
import ./search
import ./sequence { Sequence }
import ./trial { Confirmed }

pub fn draw_sequence(edit rng: Rng, count: Size) -> Sequence {
  first = rng.between(-3, 3)
  var terms = List<Fraction>()
  if rng.chance(0.4) {
    strands = [
      draw_terms(edit rng, first, 2, (count + 1) / 2),
      draw_terms(edit rng, first + 1, 2, count / 2),
    ]
    terms = List.filled_by(count, index => strands[index % 2][index / 2])
  } else {
    terms = draw_terms(edit rng, first, 1, count)
  }

  if rng.chance(0.15) { terms[rng.below(count)] = draw_term(edit rng) }
  Sequence { first, terms }
}

// The opening may be just too long. Where the rule divides by zero, any term is put in.
fn draw_terms(edit rng: Rng, first: Int, step: Int, count: Size) -> List<Fraction> {
  order = rng.between(0, 3 / step + 1)
  degree = rng.below(2)
  lead: List<Int> = if degree > 0 and rng.chance(0.5) {
    [-(first + step * rng.below(count)), 1]
  } else {
    [rng.between(1, 2)]
  }

  multipliers = List.filled_by(order, _ => {
    polynomial_of(List.filled_by(degree + 1, _ => rng.between(-2, 2)))
  })

  start = order + if rng.chance(0.6) { 0 } else { rng.between(1, count / 2 + 1) }
  rule = Recurrence { lead: polynomial_of(lead), multipliers, start }
  var terms = List<Fraction>()
  for index in 0..count {
    given = if index < start { none } else { rule.term_after(first + index * step, terms) }
    terms.push(given else draw_term(edit rng))
  }

  terms
}

// Draws terms that follow a rule, and are mostly zeros. They repeat every few terms, but for a
// ratio or a factor of n, and may be woven with a constant.
pub fn draw_sparse(edit rng: Rng, count: Size) -> Sequence {
  order = rng.between(3, 6)
  var multipliers = List.filled(order, polynomial_of([0]))
  multipliers[order - 1] = polynomial_of([rng.between(1, 3), if rng.chance(0.3) { 1 } else { 0 }])
  if rng.chance(0.2) { multipliers[order - 2] = polynomial_of([rng.between(-1, 1)]) }
  rule = Recurrence { lead: polynomial_of([1]), multipliers, start: order + rng.below(2) }
  var terms = List.filled_by(rule.start, _ => {
    if rng.chance(0.4) { draw_term(edit rng) } else { Fraction.whole(Integer.from_int(0)) }
  })

  while terms.size < count {
    terms.push(rule.term_after(terms.size, terms) else panic("the lead is 1"))
  }

  if rng.chance(0.7) { return Sequence { first: 0, terms } }
  other = draw_term(edit rng)
  Sequence {
    first: 0,
    terms: List.filled_by(count, n => if n % 2 == 0 { terms[n / 2] } else { other }),
  }
}

fn draw_term(edit rng: Rng) -> Fraction { Fraction.whole(Integer.from_int(rng.between(-2, 3))) }

// A drawn sequence's one rule, or the rule of each strand. It's empty if none is found.
pub fn draw_confirmed(edit rng: Rng) -> List<Confirmed> {
  :found(answer) = search.search(draw_sequence(edit rng, 24), 3) else return []
  confirmed_in(answer)
}

// The `count` terms after the given ones, worked out one by one, or as many as the rule gives.
pub fn carry_on(found: Confirmed, count: Size) -> List<Fraction> {
  var terms = copy found.sequence.terms
  for _ in 0..count {
    term = found.rule.term_after(found.sequence.position(terms.size), terms) else break
    terms.push(term)
  }

  terms[found.sequence.terms.size..]
}
