// Fits a recurrence of one shape modulo a prime. That's quick, since no number grows.
import ./fit { Shape }
import ./modular { Modulus, Residue, unit_vector }
import ./recurrence { Recurrence }
import ./reduced { Reduced }

// A rule modulo a prime, which gives the terms from the index `start` on. Its coefficients are laid
// out as in `Reduced.equation`.
pub data Sketch { shape: Shape, coefficients: List<Residue>, start: Size }

pub fn Sketch.of(rule: Recurrence, shape: Shape, modulus: Modulus) -> Sketch {
  right = rule.multipliers.flat_map(each => each.coefficients.map(value => value.neg()))
  coefficients = (rule.lead.coefficients + right).map(value => modulus.of_integer(value))
  Sketch { shape, coefficients, start: rule.start }
}

// Returns the index of the first term from `from` on that the rule doesn't give.
pub fn Sketch.first_miss(self, sequence: Reduced, from: Size) -> Size? {
  modulus = sequence.modulus
  for index in from..sequence.terms.size {
    lead = modulus.evaluate(@coefficients[..@shape.degree + 1], sequence.positions[index])
    error = modulus.dot(@coefficients, sequence.equation(@shape, index))
    if lead == 0 or error != 0 { return index }
  }

  none
}

// Where the coefficients that aren't zero stand.
pub fn Sketch.columns_in_use(self) -> List<Size> {
  var columns = List<Size>()
  for column, coefficient in @coefficients {
    if coefficient != 0 { columns.push(column) }
  }

  columns
}

// The rules of one shape that the terms bear out, whose equation holds from the index `holds_from`
// to the last term. Up to scale there's seldom more than one. Each one's last coefficient that
// isn't zero is 1.
pub data Sketches { holds_from: Size, rules: List<Sketch> }

// True if they differ only as the same rules do under two primes.
pub fn Sketches.is_like(self, other: Sketches) -> Bool {
  @holds_from == other.holds_from
    and @rules.map(rule => (rule.start, rule.columns_in_use()))
      == other.rules.map(rule => (rule.start, rule.columns_in_use()))
}

// A solution with powers of n up to `degree`. It also stands for its multiples by powers of n, as
// far as the shape has room for them, so there's at most one of these for each term in the
// equation.
data Generator { degree: Size, coefficients: List<Residue> }

// Takes the equations just as `fit` does, and finds the same rules, unless the prime happens to
// divide one of its determinants.
pub fn sketch(sequence: Reduced, shape: Shape) -> Sketches {
  modulus = sequence.modulus
  var solutions = List.filled_by(shape.order + 1, lag => Generator {
    degree: 0,
    coefficients: unit_vector(shape.size(), lag * (shape.degree + 1)),
  })

  var borne_out = List<Generator>(), borne_out_at = 0, is_adjusted = true
  var holds_from = sequence.terms.size
  for index in reverse shape.order..sequence.terms.size {
    factors = sequence.equation(shape, index)
    errors = solutions.map(solution => modulus.dot(solution.coefficients, factors))
    if errors.any(error => error != 0) {
      narrow(edit solutions, errors, sequence.positions[index], shape, modulus)
      if solutions.is_empty() { break }
      is_adjusted = true
    } else {
      if is_adjusted {
        borne_out = solutions
        borne_out_at = index
        is_adjusted = false
      }

      holds_from = index
    }
  }

  var rules = List<Sketch>()
  for coefficients in take echelon_basis(borne_out, shape, modulus) {
    // Where the lead is zero, the equation holds without giving a term, so the rule starts after
    // that.
    lead = coefficients[..shape.degree + 1]
    last_zero =
      sequence.positions[holds_from..].find_last_where(n => modulus.evaluate(lead, n) == 0)
    start = holds_from + if last_zero is some(offset) { offset + 1 } else { 0 }
    if start <= borne_out_at { rules.push(Sketch { shape, coefficients, start }) }
  }

  Sketches { holds_from, rules }
}

// Narrows the solutions to those that also satisfy the equation at `position`, which they miss by
// `errors`. One of lowest degree cancels the errors of the others, and then its own by a factor of
// n - position, if there's room for that.
fn narrow(
  edit solutions: List<Generator>,
  take errors: List<Residue>,
  position: Residue,
  shape: Shape,
  modulus: Modulus,
) {
  at = List
      .filled_by(errors.size, index => (errors[index] == 0, solutions[index].degree))
      .find_min_by(rank => rank)
    else panic("some solution has an error")
  pivot = solutions.remove(at)
  scale = modulus.inverse(errors.remove(at))
  for index, edit other in solutions {
    share = modulus.multiply(errors[index], scale)
    modulus.subtract_multiple(edit other.coefficients, pivot.coefficients, share)
  }

  if pivot.degree < shape.degree {
    var coefficients = times_power(pivot.coefficients, 1)
    modulus.subtract_multiple(edit coefficients, pivot.coefficients, position)
    solutions.push(Generator { degree: pivot.degree + 1, coefficients })
  }
}

// Multiplies by n^power. Each multiplier has to have room for that.
fn times_power(coefficients: [Residue], power: Size) -> List<Residue> {
  var shifted = List.filled(power, Residue(0))
  shifted.extend(coefficients[..coefficients.size - power])
  shifted
}

// The one basis of these solutions in which each vector ends in a 1, at a place where the others
// have
// 0. Those that end soonest come first. Being unique, it stands for the same rules under every
//    prime.
fn echelon_basis(solutions: [Generator], shape: Shape, modulus: Modulus) -> List<List<Residue>> {
  var rest = solutions.flat_map(solution => {
    List.filled_by(
      shape.degree - solution.degree + 1,
      power => times_power(solution.coefficients, power),
    )
  })

  var basis = List<List<Residue>>()
  for column in reverse 0..shape.size() {
    at = rest.find_where(vector => vector[column] != 0) else continue
    scale = modulus.inverse(rest[at][column])
    pivot = rest.remove(at).map(value => modulus.multiply(value, scale))
    for edit vector in rest {
      modulus.subtract_multiple(edit vector, pivot, copy vector[column])
    }

    for edit vector in basis {
      modulus.subtract_multiple(edit vector, pivot, copy vector[column])
    }

    basis.insert(0, pivot)
  }

  basis
}
