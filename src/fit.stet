// Solves exactly for the coefficients of a recurrence of one shape. Each vector here has a value
// for each coefficient: those that go with a(n), then with a(n-1), and so on.
import big { Integer }
import ./integers { divide_exactly, gcd }
import ./polynomial { Polynomial }
import ./recurrence { Recurrence }
import ./scaled { Scaled }
import ./sequence { Sequence }
import ./vector { Vector, dot, lowest_terms }

// A recurrence reaches back `order` terms, and has powers of n up to `degree` in its multipliers.
pub data Shape { order: Size, degree: Size }

// How many coefficients it has, counting those on the left side. Fewer is simpler.
pub fn Shape.size(self) -> Int { (@order + 1) * (@degree + 1) }

pub spec fn has_shape(rule: Recurrence, shape: Shape) -> Bool {
  rule.multipliers.size == shape.order
    and rule.lead.coefficients.size == shape.degree + 1
    and every multiplier in rule.multipliers { multiplier.coefficients.size == shape.degree + 1 }
}

// The rules of one shape that the terms bear out, whose equation holds from the index `holds_from`
// to the last term. Up to scale there's seldom more than one.
pub data Fit { shape: Shape, holds_from: Size, rules: List<Recurrence> }

// Each term gives a linear equation in the coefficients. Taking them from the last term backward,
// until one would leave no solution, finds the rule and the end of an irregular opening together.
//
// Solutions count only once they've met an equation that they weren't adjusted for. Otherwise a
// long rule could spend its coefficients on any terms at all, and be confirmed by a tail of zeros.
pub fn fit(sequence: Sequence, shape: Shape) -> Fit {
  claim every rule in result.rules { has_shape(rule, shape) }

  var solutions = unit_vectors(shape.size())
  var borne_out = List<Vector>(), borne_out_at = 0, is_adjusted = true
  var holds_from = sequence.terms.size
  for index in reverse shape.order..sequence.terms.size {
    factors = equation(sequence, shape, index)
    errors = solutions.map(solution => dot(solution, factors))
    if errors.find_where(error => not error.is_zero()) is some(pivot) {
      if solutions.size == 1 { break }
      narrow(edit solutions, errors, pivot)
      is_adjusted = true
    } else {
      if is_adjusted {
        borne_out = solutions
        borne_out_at = index
        is_adjusted = false
      }

      holds_from = index
    }
  }

  rules = borne_out.map(solution => to_recurrence(solution, sequence, shape, holds_from))
  Fit { shape, holds_from, rules: rules.filter(rule => rule.start <= borne_out_at) }
}

// A basis of all the vectors of this size.
fn unit_vectors(size: Size) -> List<Vector> {
  List.filled_by(size, row => {
    List.filled_by(size, column => Integer.from_int(if row == column { 1 } else { 0 }))
  })
}

// What each coefficient is multiplied by at this index, with the denominators cleared.
pub fn equation(sequence: Sequence, shape: Shape, index: Int) -> Vector {
  var window = Scaled.of(sequence.terms[index - shape.order..index + 1])
  var factors = List<Integer>()
  while window.numerators.pop() is some(numerator) {
    var factor = numerator
    for _ in 0..=shape.degree {
      factors.push(factor)
      factor = factor.mul_int(sequence.position(index))
    }
  }

  factors
}

// Narrows a basis of solutions to those that also satisfy an equation, which they miss by `errors`.
// The solution at `at` is given up, to cancel the errors of the others.
fn narrow(edit solutions: List<Vector>, take errors: List<Integer>, at: Size) {
  pivot = solutions.remove(at)
  pivot_error = errors.remove(at)
  for index, error in errors {
    if error.is_zero() { continue }
    common = gcd(error, pivot_error)
    keep = divide_exactly(pivot_error, common)
    cancel = divide_exactly(error, common)
    solutions[index] = lowest_terms(
      List.filled_by(pivot.size, i => solutions[index][i].mul(keep).sub(pivot[i].mul(cancel)))
    )
  }
}

// Moves the earlier terms to the right side, and makes the lead's highest coefficient positive.
pub fn to_recurrence(
  solution: Vector,
  sequence: Sequence,
  shape: Shape,
  holds_from: Size,
) -> Recurrence {
  require solution.size == shape.size()
  claim has_shape(result, shape)

  width = shape.degree + 1
  highest = solution[..width].last_where(value => not value.is_zero())
  sign = if highest is some(value) and value.negative { -1 } else { 1 }
  lead = Polynomial { coefficients: solution[..width].map(value => value.mul_int(sign)) }
  multipliers = List.filled_by(shape.order, index => {
    part = solution[(index + 1) * width..][..width]
    Polynomial { coefficients: part.map(value => value.mul_int(-sign)) }
  })

  // Where the lead is zero, the equation holds without giving a term, so the rule starts after
  // that.
  var start = holds_from
  for index in holds_from..sequence.terms.size {
    if lead.at(sequence.position(index)).is_zero() { start = index + 1 }
  }

  Recurrence { lead, multipliers, start }
}
