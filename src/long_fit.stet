// Solves exactly for the coefficients of a long recurrence, by way of primes. Eliminating with
// exact numbers would build huge ones, even on the way to a rule whose own are small.
import ./fit { Fit, Shape, equation, has_shape, to_recurrence }
import ./reconstruction { Reconstruction }
import ./reduced { Reductions }
import ./sequence { Sequence }
import ./sketch { sketch }
import ./vector { Vector, dot }

// Gives the same answer as `fit`. It sketches the rules modulo more and more primes, until their
// exact coefficients can be told.
pub fn long_fit(sequence: Sequence, shape: Shape) -> Fit {
  claim every rule in result.rules { has_shape(rule, shape) }

  var reductions = Reductions(sequence)
  first = reductions.next()
  outline = sketch(first, shape)
  holds_from = outline.holds_from
  var known = outline.rules.map(_ => Reconstruction(shape.size()))
  for index, rule in outline.rules { known[index].add(rule.coefficients, first.field) }
  var prime_count = 1
  loop {
    if checked_guesses(known, sequence, shape, holds_from) is some(solutions) {
      rules = solutions.map(solution => to_recurrence(solution, sequence, shape, holds_from))
      return Fit { shape, holds_from, rules }
    }

    for _ in 0..prime_count {
      reduced = reductions.next()
      other = sketch(reduced, shape)
      if not other.is_like(outline) { panic("two drawn primes disagree, so one was unlucky") }
      for index, rule in other.rules { known[index].add(rule.coefficients, reduced.field) }
    }

    prime_count *= 2
  }
}

// Returns none unless every guess meets each equation from the index `holds_from` on, exactly.
fn checked_guesses(
  known: [Reconstruction],
  sequence: Sequence,
  shape: Shape,
  holds_from: Size,
) -> List<Vector>? {
  var solutions = List<Vector>()
  for each in known { solutions.push(try each.guess()) }
  for index in holds_from..sequence.terms.size {
    factors = equation(sequence, shape, index)
    if solutions.any(solution => not dot(solution, factors).is_zero()) { return none }
  }

  solutions
}
