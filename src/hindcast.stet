// Works out the terms before the given ones, by running a confirmed rule backward.
import big { Integer }
import ./backward { depth, is_met, term_before }
import ./fraction { Fraction }
import ./recurrence { Recurrence }
import ./search { Answer }
import ./trial { Confirmed }

// What the rule makes of one position.
pub type Earlier =
  | known(Fraction)
  // Solving the equation at this n divides by zero, for this term or for one that it rests on.
  | blocked(stop: Int)
  | behind_opening

// The `count` terms before the given ones, in rising order of position.
pub fn earlier_terms(answer: Answer, count: Size) -> List<Earlier> {
  match answer {
    :single(found) => run_back(found, count)
    :woven(first, second) => {
      // The position just before the given terms is in the second strand.
      strands = [run_back(first, count / 2), run_back(second, (count + 1) / 2)]
      List.filled_by(count, index => strands[(count - index) % 2][index / 2])
    }
  }
}

// The same for one strand.
fn run_back(found: Confirmed, count: Size) -> List<Earlier> {
  if is_broken_by_opening(found) { return List.filled(count, Earlier.behind_opening) }

  width = depth(found.rule)
  var terms = found.sequence.terms[..width].map(term => Earlier.known(term))
  for done in 0..count {
    n = found.sequence.position(width - 1 - done)
    terms.insert(0, step_back(found.rule, n, terms[..width]))
  }

  terms.truncate(count)
  terms
}

// A rule that fails on the way back through the given terms says nothing of those before them.
fn is_broken_by_opening(found: Confirmed) -> Bool {
  Confirmed { rule, sequence, .. } = found
  width = depth(rule)
  for index in width..rule.start {
    terms = sequence.terms[index - width..index + 1]
    if not is_met(rule, sequence.position(index), terms) { return true }
  }

  false
}

// `later` has the equation's other terms, which end with a(n).
fn step_back(rule: Recurrence, n: Int, later: [Earlier]) -> Earlier {
  var stops = List<Int>()
  for at, term in later {
    if term is :blocked(stop) and is_in_equation(rule, later.size - 1 - at) { stops.push(stop) }
  }

  if stops.max() is some(stop) { return :blocked(stop) }
  term = term_before(rule, n, later.map(each => each.or_zero())) else return :blocked(n)
  :known(term)
}

// Whether the printed equation has the term that's this far back. A multiplier that's zero at just
// one n doesn't excuse a term, since the one that's missing may stand for 1/0.
fn is_in_equation(rule: Recurrence, back: Int) -> Bool {
  back == 0 or not rule.multipliers[back - 1].is_zero()
}

// Zero stands in for a missing term that the equation skips.
fn Earlier.or_zero(self) -> Fraction {
  if self is :known(term) { term } else { Fraction.whole(Integer.from_int(0)) }
}
