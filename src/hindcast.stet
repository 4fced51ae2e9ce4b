// Works out the terms before the given ones, by running a confirmed rule backward.
import big { Integer }
import ./backward { balances, is_met, oldest_multiplier, term_before }
import ./fraction { Fraction }
import ./recurrence { Recurrence }
import ./search { Answer }
import ./trial { Confirmed, position_of }

// What the rule makes of one position.
pub type Earlier =
  | known(Fraction)
  // Solving the equation at this n divides by zero, for this term or for one that it rests on.
  | blocked(stop: Int)
  | behind_opening

// The equation holds all through the given terms, even before the rule's starting point.
spec fn meets_opening(found: Confirmed) -> Bool {
  width = found.rule.depth()
  every index in width..found.rule.start {
    balances(found.rule, position_of(found, index), found.sequence.terms[index - width..index + 1])
  }
}

// The printed equation has `later[at]`, which is missing because of a division by zero at `stop`.
spec fn lacks(rule: Recurrence, later: [Earlier], at: Int, stop: Int) -> Bool {
  later[at] is :blocked(n)
    and n == stop
    and (at == later.size - 1 or not rule.multipliers[later.size - 2 - at].is_zero())
}

// That's what the equation at n makes of its oldest term, if `later` has the others.
spec fn follows(rule: Recurrence, n: Int, later: [Earlier], earlier: Earlier) -> Bool {
  match earlier {
    :known(term) => oldest_multiplier(rule, n) != 0
      and balances(rule, n, [term] + later.map(each => each.or_zero()))
      and every at in 0..later.size {
        if later[at] is :blocked(stop) { not lacks(rule, later, at, stop) }
      }
    :blocked(stop) => stop == n and oldest_multiplier(rule, n) == 0
      or any at in 0..later.size { lacks(rule, later, at, stop) }
    :behind_opening => false
  }
}

// Each of the first `count` terms follows from those after it. The given ones begin just there.
spec fn runs_back(found: Confirmed, terms: [Earlier], count: Int) -> Bool {
  width = found.rule.depth()
  terms.size == count + width and every index in 0..count {
    n = position_of(found, index + width - count)
    follows(found.rule, n, terms[index + 1..index + 1 + width], terms[index])
  }
}

// The given terms that the first step back needs.
fn first_terms(found: Confirmed) -> List<Earlier> {
  claim result.size == found.rule.depth()
  claim every at, each in result { each is :known(term) and term == found.sequence.terms[at] }

  found.sequence.terms[..found.rule.depth()].map(term => Earlier.known(term))
}

// The `count` terms before the given ones, in rising order of position.
pub fn earlier_terms(answer: Answer, count: Size) -> List<Earlier> {
  match answer {
    :single(found) => run_back(found, count)
    :woven(first, second) => {
      // The position just before the given terms is in the second strand.
      strands = [run_back(first, count / 2), run_back(second, (count + 1) / 2)]
      List.filled_by(count, index => strands[(count - index) % 2][index / 2])
    }
  }
}

// The same for one strand.
fn run_back(found: Confirmed, count: Size) -> List<Earlier> {
  claim result.size == count
  claim if meets_opening(found) {
    runs_back(found, result + first_terms(found), count)
  } else {
    every earlier in result { earlier is :behind_opening }
  }

  if is_broken_by_opening(found) { return List.filled(count, Earlier.behind_opening) }

  width = found.rule.depth()
  var terms = first_terms(found)
  for done in 0..count {
    invariant runs_back(found, terms, done) and terms[done..] == first_terms(found)

    n = found.sequence.position(width - 1 - done)
    terms.insert(0, step_back(found.rule, n, terms[..width]))
  }

  terms.truncate(count)
  terms
}

// A rule that fails on the way back through the given terms says nothing of those before them.
fn is_broken_by_opening(found: Confirmed) -> Bool {
  claim result == not meets_opening(found)

  Confirmed { rule, sequence, .. } = found
  width = rule.depth()
  for index in width..rule.start {
    terms = sequence.terms[index - width..index + 1]
    if not is_met(rule, sequence.position(index), terms) { return true }
  }

  false
}

// `later` has the equation's other terms, which end with a(n).
fn step_back(rule: Recurrence, n: Int, later: [Earlier]) -> Earlier {
  require later.size == rule.depth()
  claim follows(rule, n, later, result)

  var stops = List<Int>()
  for at, term in later {
    // Each stop is that of a term which the equation lacks, and there's one if it lacks any.
    invariant every stop in stops {
      any seen in 0..at { lacks(rule, later, seen, stop) }
    }

    invariant every seen in 0..at {
      if later[seen] is :blocked(stop) and lacks(rule, later, seen, stop) { not stops.is_empty() }
    }

    // A multiplier that's zero at just this n doesn't excuse a term, which may stand for 1/0.
    if term is :blocked(stop) and rule.has_lag(later.size - 1 - at) { stops.push(stop) }
  }

  if stops.max() is some(stop) { return :blocked(stop) }
  term = term_before(rule, n, later.map(each => each.or_zero())) else return :blocked(n)
  :known(term)
}

// Zero stands in for a missing term that the equation skips.
fn Earlier.or_zero(self) -> Fraction {
  claim if self is :known(term) { result == term }

  if self is :known(term) { term } else { Fraction.whole(Integer.from_int(0)) }
}
