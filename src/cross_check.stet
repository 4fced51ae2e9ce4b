// Refuses a rule whose coefficients were chosen to suit terms that nothing else checks.
//
// Predicting the spare terms isn't always enough. Between zeros, every other equation is 0 = 0
// whatever the coefficients are, and so is each one in a tail of zeros. A long rule can then spend
// its coefficients on any terms at all, and never be tested. Repeats can hide the same thing.
import ./prime_field { PrimeField, Residue, unit_vector }
import ./reduced { Reduced }
import ./screen { Span, can_miss_just_one }
import ./sketch { Sketch }

// True if, with any one of the terms that the rule gives left out, the equations of the others
// still fix its coefficients. Those that are zero are taken as given, since no term chose them.
pub fn is_cross_checked(rule: Sketch, sequence: Reduced) -> Bool {
  columns = rule.columns_in_use()
  equations = equations_in_use(rule, sequence)

  // Fixing them up to scale takes one equation fewer than there are coefficients, and another has
  // to be left out. Most rules that a tail of zeros lets through fail this quick count.
  telling_count = equations.count(factors => factors.any(factor => factor != 0))
  if columns.size > 1 and telling_count < columns.size { return false }

  // Among zeros, most long rules rest on some one equation. If they have few multipliers and high
  // powers, a sweep shows that much sooner than elimination does.
  spans = spans_in_use(rule)
  is_quicker = F64(equations.size).powi(2) * F64(spans.size) < F64(columns.size).powi(3)
  if is_quicker and can_miss_just_one(sequence, rule.start, spans) { return false }

  can_spare_each(equations, columns.size, sequence.field)
}

// What the coefficients that aren't zero are multiplied by, for each term that the rule gives.
fn equations_in_use(rule: Sketch, sequence: Reduced) -> List<List<Residue>> {
  columns = rule.columns_in_use()
  List.filled_by(sequence.terms.size - rule.start, offset => {
    factors = sequence.equation(rule.shape, rule.start + offset)
    columns.map(column => factors[column])
  })
}

// True if the equations fix `width` coefficients up to scale, whichever one is left out.
fn can_spare_each(equations: [List<Residue>], width: Size, field: PrimeField) -> Bool {
  // A basis of the solutions so far. One of them is left when the rule is fixed up to scale.
  var solutions = List.filled_by(width, at => unit_vector(width, at))

  // For each equation that can't be spared yet, a vector that meets all the others, but not it.
  var rivals = List<List<Residue>>()
  for factors in equations {
    invariant field.bounds_each(solutions) and field.bounds_each(rivals)

    if solutions.find_where(solution => field.dot(solution, factors) != 0) is some(at) {
      pivot = solutions.remove(at)
      cancel_errors(edit solutions, pivot, factors, field)
      cancel_errors(edit rivals, pivot, factors, field)
      rivals.push(pivot)
    } else {
      rivals.retain(rival => field.dot(rival, factors) == 0)
    }

    if solutions.size == 1 and rivals.is_empty() { return true }
  }

  false
}

// Each multiplier's first run of coefficients that aren't zero.
fn spans_in_use(rule: Sketch) -> List<Span> {
  var spans = List<Span>()
  for lag, coefficients in rule.coefficients.chunks(rule.shape.degree + 1) {
    lowest = coefficients.find_where(coefficient => coefficient != 0) else continue
    count = coefficients[lowest..].find(0) else coefficients.size - lowest
    spans.push(Span { lag, lowest, highest: lowest + count - 1 })
  }

  spans
}

// Mixes into each vector as much of `pivot` as makes it meet the equation.
fn cancel_errors(
  edit vectors: List<List<Residue>>,
  pivot: [Residue],
  factors: [Residue],
  field: PrimeField,
) {
  proved require field.bounds_each(vectors)
  claim field.bounds_each(vectors)

  scale = field.inverse(field.dot(pivot, factors))
  for edit vector in vectors {
    share = field.multiply(field.dot(vector, factors), scale)
    field.subtract_multiple(edit vector, pivot, share)
  }
}
