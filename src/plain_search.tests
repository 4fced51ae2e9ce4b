// A slow, plain search that's written from README.md and NOTES.md, for the real one to be compared
// with. It tries every shape from every start, solves each from scratch, and only then picks the
// simplest answer. It shares no arithmetic with the real one, and should never call it.
import big { Integer, Nat }
import ./polynomial { Polynomial }
import ./recurrence { Recurrence }
import ./sequence { Sequence }

type Row = List<Integer>

data Candidate { order: Size, degree: Size, rule: Recurrence }

fn Candidate.size(self) -> Int { (@order + 1) * (@degree + 1) }

// Whether spare terms may confirm a rule, when they're zeros that can't test it.
pub type SpareZeros = refused | allowed

// Returns one rule, a rule for each of two strands, or none at all.
pub fn plain_search(whole: Sequence, spare_count: Size, zeros: SpareZeros) -> List<Recurrence> {
  spare_from = whole.first + whole.terms.size - spare_count
  var answers = List<List<Candidate>>()
  if simplest_rule(whole, spare_from, zeros) is some(rule) { answers.push([rule]) }
  if simplest_rule(every_other(whole, 0), spare_from, zeros) is some(first)
      and simplest_rule(every_other(whole, 1), spare_from, zeros) is some(second) {
    answers.push([first, second])
  }

  best = answers.min_by(
    rules => (rules.any(each => each.degree > 0), rules.sum(each => each.size()), rules.size)
  ) else return []
  best.map(each => each.rule)
}

fn every_other(whole: Sequence, offset: Int) -> Sequence {
  var strand = Sequence { first: whole.first + offset, step: 2, terms: [] }
  for index in offset..whole.terms.size by 2 { strand.terms.push(whole.terms[index]) }
  strand
}

// `spare_from` is the position of the first spare term.
fn simplest_rule(sequence: Sequence, spare_from: Int, zeros: SpareZeros) -> Candidate? {
  fitted = (spare_from - sequence.first).ceil_div(sequence.step)
  var candidates = List<Candidate>()
  for order in 0..fitted {
    for degree in 0..fitted {
      for rule in rules_of_shape(sequence, fitted, order, degree) {
        candidates.push(Candidate { order, degree, rule })
      }
    }
  }

  if zeros is :refused {
    turned_down = candidates.filter(each => has_spare_zeros(each.rule, sequence, fitted))
    candidates.retain(each => not turned_down.any(other => each == other or each.disguises(other)))
  }

  candidates.min_by(each => (each.degree > 0, each.size(), each.order))
}

// It's a longer form of the other rule, and explains no more of the terms.
fn Candidate.disguises(self, other: Candidate) -> Bool {
  @size() > other.size()
    and @order >= other.order
    and @degree >= other.degree
    and @rule.start >= other.rule.start
}

// Each spare term is zero, and so is each that the printed equation takes it from, and the terms
// end in fewer zeros than the rule reaches back.
fn has_spare_zeros(rule: Recurrence, sequence: Sequence, fitted: Size) -> Bool {
  var lags: List<Int> = [0]
  for index, multiplier in rule.multipliers {
    if multiplier.coefficients.any(value => not value.is_zero()) { lags.push(index + 1) }
  }

  are_zero = sequence.terms.map(term => "{term}" == "0")
  for index in fitted..are_zero.size {
    if not lags.all(lag => are_zero[index - lag]) { return false }
  }

  last_zeros = are_zero.reversed().find(false) else are_zero.size
  lags.any(lag => lag > last_zeros)
}

// The rules of this shape that start earliest.
fn rules_of_shape(sequence: Sequence, fitted: Size, order: Size, degree: Size) -> List<Recurrence> {
  count = sequence.terms.size
  size = (order + 1) * (degree + 1)
  for start in order..count {
    if fitted - start < size or 2 * (count - start) < count { break }
    rows = List.filled_by(count - start, i => row_at(sequence, start + i, order, degree))

    // The first term that a rule gives has to be one that it wasn't adjusted for.
    fits = solve(rows[1..fitted - start], size)
    if not fits.all(fit => meets(fit, rows[0])) { continue }
    var rules = List<Recurrence>()
    for fit in fits {
      lead = fit[..degree + 1]
      divides_by_zero = List
        .filled_by(count - start, i => powers(position(sequence, start + i), degree))
        .any(row => meets(lead, row))
      if rows.all(row => meets(fit, row)) and not divides_by_zero and needs_no_one_row(fit, rows) {
        rules.push(as_recurrence(fit, degree, start))
      }
    }

    if not rules.is_empty() { return rules }
  }

  []
}

fn needs_no_one_row(fit: Row, rows: [Row]) -> Bool {
  width = fit.count(value => not value.is_zero())
  for left_out in 0..rows.size {
    var others = List<Row>()
    for index, row in rows {
      if index == left_out { continue }
      var in_use = Row()
      for column, value in row {
        if not fit[column].is_zero() { in_use.push(value) }
      }

      others.push(in_use)
    }

    if solve(others, width).size > 1 { return false }
  }

  true
}

fn position(sequence: Sequence, index: Int) -> Int { sequence.first + index * sequence.step }

fn powers(n: Int, degree: Size) -> Row {
  List.filled_by(degree + 1, power => Integer.from_int(n).pow(power))
}

// n^power * a(n - lag) for each lag and power, all multiplied by every denominator.
fn row_at(sequence: Sequence, index: Int, order: Size, degree: Size) -> Row {
  var row = Row()
  for lag in 0..=order {
    var term = sequence.terms[index - lag].numerator
    for other in 0..=order {
      if other != lag { term = term.mul(sequence.terms[index - other].denominator) }
    }

    row.extend(powers(position(sequence, index), degree).map(power => power.mul(term)))
  }

  row
}

fn meets(solution: [Integer], row: Row) -> Bool {
  var total = Integer.from_int(0)
  for column, value in row { total = total.add(value.mul(solution[column])) }
  total.is_zero()
}

// Gauss-Jordan elimination. Returns a solution for each column that has no pivot.
fn solve(equations: [Row], width: Size) -> List<Row> {
  var rest = copy equations, reduced = List<Row>(), pivots = List<Size>(), solutions = List<Row>()
  for column in 0..width {
    if rest.find_where(row => not row[column].is_zero()) is some(at) {
      pivot = rest.remove(at)
      rest = rest.map(row => cleared(row, pivot, column))
      reduced = reduced.map(row => cleared(row, pivot, column))
      reduced.push(pivot)
      pivots.push(column)
      continue
    }

    var solution = List.filled_by(width, i => Integer.from_int(if i == column { 1 } else { 0 }))
    for index, row in reduced {
      unknown = row[column].mul(solution[column]).neg()
      solution = solution.map(value => value.mul(row[pivots[index]]))
      solution[pivots[index]] = unknown
    }

    solutions.push(without_common_factor(solution))
  }

  solutions
}

fn cleared(row: Row, pivot: Row, column: Size) -> Row {
  without_common_factor(
    List.filled_by(row.size, i => row[i].mul(pivot[column]).sub(pivot[i].mul(row[column])))
  )
}

fn without_common_factor(row: Row) -> Row {
  var factor = Nat.zero()
  for value in row { factor = factor.gcd(value.magnitude) }
  if factor.is_zero() { return row }
  row.map(value => (value.div_rem_floor(factor.to_integer()) else panic("it isn't zero")).quotient)
}

fn as_recurrence(fit: Row, degree: Size, start: Size) -> Recurrence {
  highest = fit[..degree + 1].last_where(value => not value.is_zero()) else panic("it has a lead")
  left = fit[..degree + 1].map(value => value.mul_int(highest.sign()))
  right = fit[degree + 1..].map(value => value.mul_int(-highest.sign()))
  Recurrence {
    lead: Polynomial { coefficients: left },
    multipliers: right.chunks(degree + 1).map(part => Polynomial { coefficients: part }),
    start,
  }
}
