// Proposes rules for the terms that it's given, which never include those held back.
import ./fit { Shape, has_shape }
import ./long_fit { long_fit }
import ./recurrence { Recurrence }
import ./screen { Screen }
import ./sequence { Sequence }

// Exact elimination is the quicker way to find a few huge coefficients, which would take many
// primes.
const max_size_to_eliminate = 12

pub type Fitter { pub readonly seen: Sequence, pub readonly latest_start: Size, screen: Screen }

// It proposes only rules that start at the index `latest_start` or before.
pub fn Fitter.new(take seen: Sequence, latest_start: Size) -> Fitter {
  screen = Screen(seen)
  Fitter { seen, latest_start, screen }
}

// The fewest terms that a shape is fitted to. Up to scale, any `size - 1` equations have a
// solution, so a fit means something only if it satisfies one more.
pub fn terms_to_fit(shape: Shape) -> Int {
  claim result == stated_terms(shape.order, shape.degree)

  shape.order + shape.size()
}

// How many terms the report says that a rule takes.
pub spec fn stated_terms(order: Int, degree: Int) -> Int { order + (order + 1) * (degree + 1) }

// How far back a rule of this degree can reach, and still be fitted. It's 0 if none can.
pub fn longest_order(fitting_count: Size, degree: Size) -> Size {
  claim every order: Size {
    if order >= 1 {
      (order <= result) == (stated_terms(order, degree) <= fitting_count)
    }
  }

  max(fitting_count - degree - 1, 0) / (degree + 2)
}

// The highest power of n in any rule that reaches back and can be fitted. It's 0 if none has one.
pub fn highest_degree(fitting_count: Size) -> Size {
  claim every order: Size, degree: Size {
    if order >= 1 and degree > result { stated_terms(order, degree) > fitting_count }
  }

  claim result == 0 or stated_terms(1, result) <= fitting_count

  max(fitting_count - 3, 0) / 2
}

// Estimates quickly the index from which a rule of this shape would hold. It's none if the
// shape isn't worth fitting.
pub fn Fitter.likely_start(edit self, shape: Shape) -> Int? {
  claim @seen == old @seen and @latest_start == old @latest_start

  if @seen.terms.size < terms_to_fit(shape) { return none }
  holds_from = @screen.holds_from(shape)
  if holds_from > @latest_start_for(shape) { return none }
  holds_from
}

pub fn Fitter.propose(self, shape: Shape) -> List<Recurrence> {
  claim every rule in result {
    has_shape(rule, shape)
      and rule.start <= @latest_start
      and rule.start + (shape.order + 1) * (shape.degree + 1) <= @seen.terms.size
  }

  claim every rule in result { rules_from(@seen, shape).has(rule) }

  latest_start = @latest_start_for(shape)
  rules_from(@seen, shape).filter(rule => rule.start <= latest_start)
}

// The rules of this shape that these terms bear out. It sees nothing else, so no other term can
// play a part in one.
pub fn rules_from(seen: Sequence, shape: Shape) -> List<Recurrence> {
  claim every rule in result { has_shape(rule, shape) }

  found = if shape.size() <= max_size_to_eliminate {
    fit.fit(seen, shape)
  } else {
    long_fit(seen, shape)
  }

  found.rules
}

pub fn Fitter.latest_start_for(self, shape: Shape) -> Int {
  min(@latest_start, @seen.terms.size - shape.size())
}
