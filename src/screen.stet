// Estimates quickly how far back a shape would fit, by working modulo a prime. Exact fitting is
// slow on shapes that don't fit, since their numbers grow huge. The screen only chooses what's
// worth fitting, so a slip here could hide a rule, but never produce a wrong one.
//
// One sweep covers a whole family of shapes: every order for one degree, or every degree for one
// order. It's the iterative order basis algorithm of Beckermann and Labahn, keeping only the
// errors.
import ./fit { Shape }
import ./prime_field { PrimeField, Residue }
import ./reduced { Reduced }
import ./sequence { Sequence }

// Names what's fixed in a family. The other half of a shape is called its growth.
type Family = of_degree(Size) | of_order(Size)

// For one equation, the growths in `low..high` have solutions that meet it without being adjusted.
data Growths { low: Int, high: Int }

pub type Screen { pub readonly reduced: Reduced, sweeps: Map<Family, List<Growths>> }

pub fn Screen.new(sequence: Sequence) -> Screen {
  Screen { reduced: Reduced(sequence), sweeps: Map() }
}

// The `holds_from` that `fit` would find, unless the prime happens to divide one of its
// determinants.
pub fn Screen.holds_from(edit self, shape: Shape) -> Int {
  require shape.order <= @reduced.terms.size

  count = @reduced.terms.size
  (family, growth, skipped) = place_of(shape)
  rows = @sweeps.get_or_insert_by(family, () => sweep(@reduced, family))
  last_met = rows.find_last_where(met => met.low <= growth < met.high) else return count
  count - (last_met + 1 - skipped)
}

// False only if no rule of this shape gives all the terms after the index `start`. The prime can't
// make that wrong, since an exact solution in lowest terms is a solution modulo any prime.
pub fn Screen.may_hold_after(edit self, shape: Shape, start: Int) -> Bool {
  require shape.order <= start < @reduced.terms.size

  (family, growth, skipped) = place_of(shape)
  rows = @sweeps.get_or_insert_by(family, () => sweep(@reduced, family))
  rows[skipped + @reduced.terms.size - 1 - start].low <= growth
}

// The powers of n, from `lowest` to `highest`, in the multiplier of the term that's `lag` back.
pub data Span { lag: Size, lowest: Size, highest: Size }

// True only if some such multipliers meet every equation from the index `start` on, except for one.
// It tries just the last equation that narrows them.
pub fn can_miss_just_one(reduced: Reduced, start: Size, spans: [Span]) -> Bool {
  require not spans.is_empty()

  // Each generator begins below zero, so that it fits in its span up to a growth of 0.
  field = reduced.field
  var basis = spans.map(span => Generator {
    growth: span.lowest - span.highest,
    errors: List.filled_by(reduced.terms.size - start, row => {
      factor = field.power(reduced.positions[start + row], u64(span.lowest))
      field.multiply(factor, reduced.terms[start + row - span.lag])
    }),
  })

  family = Family.of_order(spans.size - 1)
  rows = sweep_from(basis, family, field)
  last = rows.find_last_where(met => met.high <= 0) else return false
  for edit generator in basis { generator.errors[last] = 0 }
  others = sweep_from(basis, family, field)
  others.count(met => met.high <= 0) < rows.count(met => met.high <= 0)
}

// A shape's family, its growth there, and how many of the sweep's rows come before its equations.
// A sweep's cost grows with what's fixed, so the smaller half of the shape is fixed.
fn place_of(shape: Shape) -> (Family, Size, Size) {
  if shape.degree <= shape.order {
    (:of_degree(shape.degree), shape.order, shape.order)
  } else {
    (:of_order(shape.order), shape.degree, 0)
  }
}

// A generator of the solutions: the least growth that it fits in, and its error in each row.
data Generator { growth: Int, errors: List<Residue> }

spec fn are_bounded(basis: [Generator], field: PrimeField) -> Bool {
  every generator in basis { field.bounds(generator.errors) }
}

fn generators(reduced: Reduced, family: Family) -> List<Generator> {
  claim are_bounded(result, reduced.field)

  residues = reduced.terms.reversed()
  count = residues.size
  match family {
    :of_order(order) => List.filled_by(order + 1, lag => Generator {
      growth: 0,
      errors: residues[lag..count - order + lag],
    })
    :of_degree(degree) => {
      // A shape of order r has no equation in the first r rows, and this generator absorbs those.
      var all: List<Generator> = [
        Generator {
          growth: 1,
          errors: List.filled_by(count, row => Residue(if row == 0 { 1 } else { 0 })),
        },
      ]
      var errors = copy residues
      for _ in 0..=degree {
        all.push(Generator { growth: 0, errors })
        for row, edit error in errors { error = reduced.field.multiply(error, Residue(row)) }
      }

      all
    }
  }
}

// Returns the growths that meet each row, from the last term backward.
fn sweep(reduced: Reduced, family: Family) -> List<Growths> {
  sweep_from(generators(reduced, family), family, reduced.field)
}

fn sweep_from(take basis: List<Generator>, family: Family, field: PrimeField) -> List<Growths> {
  proved require are_bounded(basis, field)

  var rows = List<Growths>()
  for row in 0..basis[0].errors.size {
    invariant are_bounded(basis, field)

    low = basis.map(each => each.growth).min() else panic("a family has a generator")
    at = basis.find_min_by(each => (each.errors[row] == 0, each.growth))
      else panic("a family has a generator")
    if basis[at].errors[row] == 0 {
      rows.push(Growths { low, high: Int.max_value() })
      continue
    }

    var pivot = basis.swap_remove(at)
    rows.push(Growths { low, high: pivot.growth })
    scale = field.inverse(pivot.errors[row])
    for edit other in basis {
      field.subtract_multiple(
        edit other.errors[row..],
        pivot.errors[row..],
        field.multiply(other.errors[row], scale),
      )
    }

    pivot.grow(family, row, field)
    basis.push(pivot)
  }

  rows
}

// Clears a generator's error in this row, by reaching back one more term or by a factor that's zero
// at the row's position.
fn Generator.grow(edit self, family: Family, row: Size, field: PrimeField) {
  proved require field.bounds(@errors)
  claim field.bounds(@errors)

  @growth += 1
  match family {
    :of_degree(_) => {
      _ = @errors.pop()
      @errors.insert(row, 0)
    }
    :of_order(_) => for distance, edit error in @errors[row..] {
      error = field.multiply(error, Residue(distance))
    }
  }
}
