// Proposes rules for the terms that it's given, which never include those held back.
import ./fit { Shape }
import ./recurrence { Recurrence }
import ./sequence { Sequence }

pub type Fitter { pub readonly seen: Sequence, latest_start: Size }

// It proposes only rules that start at the index `latest_start` or before.
pub fn Fitter.new(take seen: Sequence, latest_start: Size) -> Fitter {
  Fitter { seen, latest_start }
}

// The fewest terms that a shape is fitted to. Up to scale, any `size - 1` equations have a
// solution, so a fit means something only if it satisfies one more.
pub fn terms_to_fit(shape: Shape) -> Int { shape.order + shape.size() }

pub fn Fitter.propose(edit self, shape: Shape) -> List<Recurrence> {
  claim @seen == old @seen
  claim every rule in result { rule.start <= @seen.terms.size }

  if @seen.terms.size < terms_to_fit(shape) { return [] }
  latest_start = min(@latest_start, @seen.terms.size - shape.size())
  fit.fit(@seen, shape).rules.filter(rule => rule.start <= latest_start)
}
