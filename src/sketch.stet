// Fits a recurrence of one shape modulo a prime. That's quick, since no number grows.
import ./fit { Shape }
import ./prime_field { PrimeField, Residue, unit_vector }
import ./recurrence { Recurrence }
import ./reduced { Reduced }

// A rule modulo a prime, which gives the terms from the index `start` on. Its coefficients are laid
// out as in `Reduced.equation`.
pub data Sketch { shape: Shape, coefficients: List<Residue>, start: Size }

pub fn Sketch.of(rule: Recurrence, shape: Shape, field: PrimeField) -> Sketch {
  claim field.bounds(result.coefficients)

  right = rule.multipliers.flat_map(each => each.coefficients.map(value => value.neg()))
  coefficients = (rule.lead.coefficients + right).map(value => field.of_integer(value))
  Sketch { shape, coefficients, start: rule.start }
}

// Returns the index of the first term from `from` on that the rule doesn't give.
pub fn Sketch.first_miss(self, sequence: Reduced, from: Size) -> Size? {
  proved require sequence.field.bounds(@coefficients)

  field = sequence.field
  for index in from..sequence.terms.size {
    lead = field.evaluate(@coefficients[..@shape.degree + 1], sequence.positions[index])
    error = field.dot(@coefficients, sequence.equation(@shape, index))
    if lead == 0 or error != 0 { return index }
  }

  none
}

// Where the coefficients that aren't zero stand.
pub fn Sketch.columns_in_use(self) -> List<Size> {
  var columns = List<Size>()
  for column, coefficient in @coefficients {
    if coefficient != 0 { columns.push(column) }
  }

  columns
}

// How far back each term of its equation is.
pub fn Sketch.lags(self) -> List<Size> {
  var lags = @columns_in_use().map(column => Size(column / (@shape.degree + 1)))
  lags.dedup()
  lags
}

// The rules of one shape that the terms bear out, whose equation holds from the index `holds_from`
// to the last term. Up to scale there's seldom more than one. Each one's last coefficient that
// isn't zero is 1.
pub data Sketches { holds_from: Size, rules: List<Sketch> }

// True if they differ only as the same rules do under two primes.
pub fn Sketches.is_like(self, other: Sketches) -> Bool {
  @holds_from == other.holds_from
    and @rules.map(rule => (rule.start, rule.columns_in_use()))
      == other.rules.map(rule => (rule.start, rule.columns_in_use()))
}

// A solution that also stands for its multiples by powers of n, as far as the shape has room for
// them. Its constants come first, one for each term in the equation, then its coefficients of n,
// and so on up to its own degree. So one of low degree is short, and quick to work with.
type Solution = List<Residue>

// Takes the equations just as `fit` does, and finds the same rules, unless the prime happens to
// divide one of its determinants.
pub fn sketch(sequence: Reduced, shape: Shape) -> Sketches {
  claim every rule in result.rules { sequence.field.bounds(rule.coefficients) }

  field = sequence.field
  var solutions = List.filled_by(shape.order + 1, lag => unit_vector(shape.order + 1, lag))
  var borne_out = List<Solution>(), borne_out_at = 0, is_adjusted = true
  var holds_from = sequence.terms.size
  for index in reverse shape.order..sequence.terms.size {
    factors = factors_by_power(sequence, shape, index)
    errors = solutions.map(solution => field.dot(solution, factors[..solution.size]))
    if errors.any(error => error != 0) {
      narrow(edit solutions, errors, sequence.positions[index], shape, field)
      if solutions.is_empty() { break }
      is_adjusted = true
    } else {
      if is_adjusted {
        borne_out = solutions
        borne_out_at = index
        is_adjusted = false
      }

      holds_from = index
    }
  }

  var rules = List<Sketch>()
  for coefficients in take echelon_basis(borne_out, shape, field) {
    // Where the lead is zero, the equation holds without giving a term, so the rule starts after
    // that.
    lead = coefficients[..shape.degree + 1]
    last_zero = sequence.positions[holds_from..].find_last_where(n => field.evaluate(lead, n) == 0)
    start = holds_from + if last_zero is some(offset) { offset + 1 } else { 0 }
    if start <= borne_out_at { rules.push(Sketch { shape, coefficients, start }) }
  }

  Sketches { holds_from, rules }
}

// What each of a solution's coefficients is multiplied by at this index.
fn factors_by_power(sequence: Reduced, shape: Shape, index: Int) -> List<Residue> {
  claim sequence.field.bounds(result)

  var factors = sequence.terms[index - shape.order..index + 1].reversed()
  for lower in 0..shape.size() - factors.size {
    factors.push(sequence.field.multiply(factors[lower], sequence.positions[index]))
  }

  factors
}

// Narrows the solutions to those that also satisfy the equation at `position`, which they miss by
// `errors`. One of lowest degree cancels the errors of the others, and then its own by a factor of
// n - position, if there's room for that.
fn narrow(
  edit solutions: List<Solution>,
  take errors: List<Residue>,
  position: Residue,
  shape: Shape,
  field: PrimeField,
) {
  proved require field.bounds_each(solutions), field.bounds(errors), position < field.prime
  claim field.bounds_each(solutions)

  at = List
      .filled_by(errors.size, index => (errors[index] == 0, solutions[index].size))
      .find_min_by(rank => rank)
    else panic("some solution has an error")
  pivot = solutions.remove(at)
  scale = field.inverse(errors.remove(at))
  for index, edit other in solutions {
    if errors[index] == 0 { continue }
    share = field.multiply(errors[index], scale)
    field.subtract_multiple(edit other[..pivot.size], pivot, share)
  }

  if pivot.size < shape.size() {
    var raised = List.filled(shape.order + 1, Residue(0)) + pivot
    field.subtract_multiple(edit raised[..pivot.size], pivot, position)
    solutions.push(raised)
  }
}

// The solution times each power of n that there's room for, laid out as in a `Sketch`.
fn multiples(solution: Solution, shape: Shape) -> List<List<Residue>> {
  claim every field: PrimeField {
    if field.bounds(solution) { field.bounds_each(result) }
  }

  lags = shape.order + 1
  List.filled_by((shape.size() - solution.size) / lags + 1, power => {
    var vector = List.filled(shape.size(), Residue(0))
    for at, value in solution {
      vector[at % lags * (shape.degree + 1) + at / lags + power] = value
    }

    vector
  })
}

// The one basis of these solutions in which each vector ends in a 1, at a place where the others
// are zero. Those that end soonest come first. Being unique, it stands for the same rules under
// every prime.
fn echelon_basis(solutions: [Solution], shape: Shape, field: PrimeField) -> List<List<Residue>> {
  proved require field.bounds_each(solutions)
  claim field.bounds_each(result)

  var rest = solutions.flat_map(solution => multiples(solution, shape))
  var basis = List<List<Residue>>()
  for column in reverse 0..shape.size() {
    invariant field.bounds_each(rest) and field.bounds_each(basis)

    at = rest.find_where(vector => vector[column] != 0) else continue
    scale = field.inverse(rest[at][column])
    pivot = rest.remove(at).map(value => field.multiply(value, scale))
    for edit vector in rest {
      field.subtract_multiple(edit vector, pivot, copy vector[column])
    }

    for edit vector in basis {
      field.subtract_multiple(edit vector, pivot, copy vector[column])
    }

    basis.insert(0, pivot)
  }

  basis
}
