// Refuses a rule whose coefficients were chosen to suit terms that nothing else checks.
//
// Predicting the spare terms isn't always enough. Between zeros, every other equation is 0 = 0
// whatever the coefficients are, and so is each one in a tail of zeros. A long rule can then spend
// its coefficients on any terms at all, and never be tested. Repeats can hide the same thing.
import big { Integer }
import ./fit { Shape, Vector, dot, equation, lowest_terms, unit_vectors }
import ./recurrence { Recurrence }
import ./screen
import ./sequence { Sequence }

type Arithmetic = modulo_prime | exact

// True if, with any one of the terms that the rule gives left out, the equations of the others
// still fix its coefficients. Those that are zero are taken as given, since no term chose them.
pub fn is_cross_checked(rule: Recurrence, shape: Shape, sequence: Sequence) -> Bool {
  // Equations that suffice modulo a prime suffice exactly, and that's far quicker on a long rule.
  can_spare_each(rule, shape, sequence, :modulo_prime)
    or can_spare_each(rule, shape, sequence, :exact)
}

fn can_spare_each(
  rule: Recurrence,
  shape: Shape,
  sequence: Sequence,
  arithmetic: Arithmetic,
) -> Bool {
  columns = columns_in_use(rule)

  // A basis of the solutions so far. One of them is left when the rule is fixed up to scale.
  var solutions = unit_vectors(columns.size)

  // For each equation that can't be spared yet, a vector that meets all the others, but not it.
  var rivals = List<Vector>()
  for index in rule.start..sequence.terms.size {
    all_factors = equation(sequence, shape, index)
    factors = arithmetic.reduce(columns.map(column => all_factors[column]))
    if solutions.find_where(solution => arithmetic.misses(solution, factors)) is some(at) {
      pivot = solutions.remove(at)
      arithmetic.cancel_errors(edit solutions, pivot, factors)
      arithmetic.cancel_errors(edit rivals, pivot, factors)
      rivals.push(pivot)
    } else {
      rivals.retain(rival => not arithmetic.misses(rival, factors))
    }

    if solutions.size == 1 and rivals.is_empty() { return true }
  }

  false
}

// Where the coefficients that aren't zero stand in a `Vector`.
fn columns_in_use(rule: Recurrence) -> List<Size> {
  coefficients = rule.lead.coefficients + rule.multipliers.flat_map(each => each.coefficients)
  var columns = List<Size>()
  for column, coefficient in coefficients {
    if not coefficient.is_zero() { columns.push(column) }
  }

  columns
}

fn Arithmetic.misses(self, vector: Vector, factors: Vector) -> Bool {
  not @simplify(dot(vector, factors)).is_zero()
}

// Mixes into each vector as much of `pivot` as makes it meet the equation.
fn Arithmetic.cancel_errors(self, edit vectors: List<Vector>, pivot: Vector, factors: Vector) {
  pivot_error = @simplify(dot(pivot, factors))
  for edit vector in vectors {
    error = @simplify(dot(vector, factors))
    if error.is_zero() { continue }
    vector =
      @reduce(List.filled_by(pivot.size, i => vector[i].mul(pivot_error).sub(pivot[i].mul(error))))
  }
}

fn Arithmetic.simplify(self, take number: Integer) -> Integer {
  if self is :exact { number } else { Integer.from_int(Int(screen.residue(number))) }
}

// Keeps a vector's numbers small, without changing which equations it meets.
fn Arithmetic.reduce(self, vector: Vector) -> Vector {
  if self is :exact { lowest_terms(vector) } else { vector.map(number => @simplify(number)) }
}
