// Holds terms back from the fitter, and tests its proposals on them. A rule can be printed or used
// to predict only as a `Confirmed`, which no other module can make.
import ./cross_check { is_cross_checked }
import ./fit { Shape, has_shape }
import ./fitter { Fitter, rules_from }
import ./recurrence { Recurrence, reproduces }
import ./screen { Screen }
import ./sequence { Sequence }
import ./sketch { Sketch, sketch }
import ./spare_zeros { can_test, least_order }

// A rule that has predicted the last `spare_count` terms of its sequence.
pub type Confirmed {
  pub readonly sequence: Sequence,
  pub readonly rule: Recurrence,
  pub readonly shape: Shape,
  pub readonly spare_count: Size,
}
  claim reproduces(@rule, @sequence, @sequence.terms.size)
  // There are spare terms, and none of them is excused as part of the starting point.
  claim @spare_count >= 1 and @rule.start <= @sequence.terms.size - @spare_count
  // It gives at least half of the terms, and a fitted term for each of its coefficients.
  claim 2 * (@sequence.terms.size - @rule.start) >= @sequence.terms.size
  claim has_shape(@rule, @shape)
  claim @rule.start + (@shape.order + 1) * (@shape.degree + 1)
    <= @sequence.terms.size - @spare_count
  // It was worked out from the terms before the spare ones, and from nothing else.
  claim rules_from(
    Sequence { ..@sequence, terms: @sequence.terms[..@sequence.terms.size - @spare_count] },
    @shape,
  ).has(@rule)
  // The spare terms aren't just zeros that any multipliers would give.
  claim can_test(@sequence.terms, @spare_count, @rule.lags())

// Why a rule that fitted wasn't confirmed.
pub type NearMiss =
  // The simplest one didn't give the spare term at this position.
  | failed(position: Int)
  // One was turned down only because the spare terms are zeros that can't test it. This takes the
  // place of a failure.
  | spare_zeros

// A shape that has been tried, the index from which its equation held, and whether a rule of that
// shape could give the spare terms too.
data Tried { shape: Shape, holds_from: Int, may_hold: Bool }

// A rule also fits every shape that's longer and of higher degree. Unless such a shape explains
// more of the terms, fitting it would only find the same rule in disguise.
fn Tried.covers(self, shape: Shape, holds_from: Int) -> Bool {
  @shape.order <= shape.order and @shape.degree <= shape.degree and @holds_from <= holds_from
}

pub type Trial {
  pub readonly sequence: Sequence,
  pub readonly spare_count: Size,
  fitter: Fitter,
  // This has the spare terms too. It only rejects whole shapes, and the fitter never sees it.
  screen: Screen,
  // No rule that reaches back less could be confirmed. It's none if no rule at all could.
  least_order: Size?,
  tried: List<Tried> = [],
  pub readonly confirmed: Confirmed? = none,
  pub readonly near_miss: NearMiss? = none,
}
  claim 1 <= @spare_count <= @sequence.terms.size
  // The fitter has the terms before the spare ones, and no others.
  claim @fitter.seen.terms == @sequence.terms[..@sequence.terms.size - @spare_count]
  claim @fitter.seen.first == @sequence.first and @fitter.seen.step == @sequence.step
  claim @fitter.latest_start == @sequence.terms.size / 2
  claim if @confirmed is some(found) {
    found.sequence == @sequence and found.spare_count == @spare_count
  }

pub fn Trial.new(take sequence: Sequence, spare_count: Size) -> Trial {
  require 1 <= spare_count <= sequence.terms.size

  // With no bound on the opening, any list that ends in a few equal terms would have a rule.
  latest_start = sequence.terms.size / 2
  fitter = Fitter(sequence.prefix(sequence.terms.size - spare_count), latest_start)
  screen = Screen(sequence)
  least = least_order(sequence.terms, spare_count, latest_start)
  Trial { sequence, spare_count, fitter, screen, least_order: least }
}

// True if a rule is confirmed, or would be if the spare terms could test it.
pub fn Trial.has_fit(self) -> Bool { @confirmed is not none or @near_miss is some(:spare_zeros) }

// Tests the fitter's proposals of this shape on the spare terms, unless a rule is confirmed
// already. `known` is the near miss that the whole search has to tell of so far.
pub fn Trial.attempt(edit self, shape: Shape, known: NearMiss?) {
  claim @sequence == old @sequence and @spare_count == old @spare_count

  if @confirmed is not none { return }

  // Among zeros, many long rules fit by chance. Once spare zeros have turned one down, the others
  // matter only if they could be confirmed.
  needs_reason = known is not some(:spare_zeros) and @near_miss is not some(:spare_zeros)
  is_long_enough = @least_order is some(least) and shape.order >= least
  if not needs_reason and not is_long_enough { return }

  // No rule starts before it has terms to reach back to, so this needs no costly estimate.
  if @tried.any(earlier => earlier.may_hold and earlier.covers(shape, shape.order)) { return }
  start = @fitter.likely_start(shape) else return
  covering = @tried.filter(earlier => earlier.covers(shape, start))
  if covering.any(earlier => earlier.may_hold) { return }

  // A shape that's sure to miss a spare term is worth trying only so that the report can name that
  // term. Trying it mustn't rule out a longer one that could be confirmed.
  may_explain = needs_reason and @near_miss is none and covering.is_empty()
  may_hold = @screen.may_hold_after(shape, start)
  if not may_explain and not may_hold { return }
  @tried.push(Tried { shape, holds_from: start, may_hold })
  match @preview(shape, needs_reason) {
    :promising => @confirm(shape)
    :hopeless(first_miss) => if may_explain {
      @near_miss = first_miss.map(index => NearMiss.failed(@sequence.position(index)))
    }
  }
}

// If a hopeless shape has a rule that misses a spare term, this has the first one's index.
type Prospect = promising | hopeless(first_miss: Size?)

// Rehearses `confirm` modulo a prime. A rule that fits by chance has huge coefficients, which would
// take minutes to work out exactly.
fn Trial.preview(self, shape: Shape, needs_reason: Bool) -> Prospect {
  whole = @screen.reduced
  var first_miss: Size? = none
  for rule in sketch(whole.prefix(@fitter.seen.terms.size), shape).rules {
    if rule.start > @fitter.latest_start_for(shape) { continue }
    if not needs_reason and not can_test(@sequence.terms, @spare_count, rule.lags()) { continue }
    if rule.first_miss(whole, from: @fitter.seen.terms.size) is some(miss) {
      if first_miss is none { first_miss = miss }
    } else if is_cross_checked(rule, whole) {
      return :promising
    }
  }

  :hopeless(first_miss)
}

fn Trial.confirm(edit self, shape: Shape) {
  claim @sequence == old @sequence and @spare_count == old @spare_count

  reduced = @screen.reduced
  for rule in @fitter.propose(shape) {
    if rule.first_miss(@sequence) is none
        and is_cross_checked(Sketch.of(rule, shape, reduced.modulus), reduced) {
      if can_test(@sequence.terms, @spare_count, rule.lags()) {
        @confirmed = Confirmed { sequence: @sequence, rule, shape, spare_count: @spare_count }
        return
      }

      @near_miss = :spare_zeros
    }
  }
}
