// Holds terms back from the fitter, and tests its proposals on them. A rule can be printed or used
// to predict only as a `Confirmed`, which no other module can make.
import ./cross_check { is_cross_checked }
import ./fit { Shape, has_shape }
import ./fitter { Fitter, rules_from }
import ./recurrence { Recurrence, reproduces }
import ./screen { Screen }
import ./sequence { Sequence }
import ./sketch { Sketch, sketch }
import ./spare_zeros { can_test, least_order }

// A rule that has predicted the last `spare_count` terms of its sequence.
pub type Confirmed {
  pub readonly sequence: Sequence,
  pub readonly rule: Recurrence,
  pub readonly shape: Shape,
  pub readonly spare_count: Size,
}
  claim reproduces(@rule, @sequence, @sequence.terms.size)
  // There are spare terms, and none of them is excused as part of the starting point.
  claim @spare_count >= 1 and @rule.start <= @sequence.terms.size - @spare_count
  // It gives at least half of the terms, and a fitted term for each of its coefficients.
  claim 2 * (@sequence.terms.size - @rule.start) >= @sequence.terms.size
  claim has_shape(@rule, @shape)
  claim @rule.start + (@shape.order + 1) * (@shape.degree + 1)
    <= @sequence.terms.size - @spare_count
  // It was worked out from the terms before the spare ones, and from nothing else.
  claim rules_from(
    Sequence { ..@sequence, terms: @sequence.terms[..@sequence.terms.size - @spare_count] },
    @shape,
  ).has(@rule)
  // The spare terms aren't just zeros that any multipliers would give.
  claim can_test(@sequence.terms, @spare_count, @rule.lags())

// The position that an index of its sequence stands at, for claims to use.
pub spec fn position_of(found: Confirmed, index: Int) -> Int {
  found.sequence.first + index * found.sequence.step
}

// Why a rule that fitted wasn't confirmed.
pub type NearMiss =
  // The simplest one didn't give the spare term at this position.
  | failed(position: Int)
  // One was turned down only because the spare terms are zeros that can't test it. This takes the
  // place of a failure.
  | spare_zeros

// What a trial is still looking for. Once spare zeros have turned a rule down, the report has its
// near miss, and the many long rules that fit among zeros matter only if they could be confirmed.
type Goal = rule_or_near_miss | rule_only

// A shape whose equation the fitted terms bear out, from the index `holds_from` on.
data Candidate { shape: Shape, holds_from: Int }

// A rule also fits every shape that's longer and of higher degree. Unless such a shape explains
// more of the terms, fitting it would only find the same rule in disguise.
fn Candidate.disguises_any(self, others: [Candidate]) -> Bool {
  others.any(other => {
    other.shape.order <= @shape.order
      and other.shape.degree <= @shape.degree
      and other.holds_from <= @holds_from
  })
}

pub type Trial {
  pub readonly sequence: Sequence,
  pub readonly spare_count: Size,
  fitter: Fitter,
  // This has the spare terms too. It only rejects whole shapes, and the fitter never sees it.
  screen: Screen,
  // No rule that reaches back less could be confirmed. It's none if no rule at all could.
  least_order: Size?,
  // The candidates so far that could give the spare terms too.
  contenders: List<Candidate> = [],
  pub readonly confirmed: Confirmed? = none,
  // Candidates that were sure to miss a spare term, and were tried just for the report. They're
  // kept apart from the contenders, since they mustn't rule out a longer rule.
  explained: List<Candidate> = [],
  pub readonly near_miss: NearMiss? = none,
}
  claim 1 <= @spare_count <= @sequence.terms.size
  // The fitter has the terms before the spare ones, and no others.
  claim @fitter.seen.terms == @sequence.terms[..@sequence.terms.size - @spare_count]
  claim @fitter.seen.first == @sequence.first and @fitter.seen.step == @sequence.step
  claim @fitter.latest_start == @sequence.terms.size / 2
  claim if @confirmed is some(found) {
    found.sequence == @sequence and found.spare_count == @spare_count
  }

pub fn Trial.new(take sequence: Sequence, spare_count: Size) -> Trial {
  require 1 <= spare_count <= sequence.terms.size

  // With no bound on the opening, any list that ends in a few equal terms would have a rule.
  latest_start = sequence.terms.size / 2
  fitter = Fitter(sequence.prefix(sequence.terms.size - spare_count), latest_start)
  screen = Screen(sequence)
  least = least_order(sequence.terms, spare_count, latest_start)
  Trial { sequence, spare_count, fitter, screen, least_order: least }
}

// True if a rule is confirmed, or would be if the spare terms could test it.
pub fn Trial.has_fit(self) -> Bool { @confirmed is not none or @near_miss is some(:spare_zeros) }

// Tests the fitter's proposals of this shape on the spare terms, unless a rule is confirmed
// already. `known` is the near miss that the whole search has to tell of so far.
//
// Its helpers come in three groups below: those that choose the rule, those that only save time,
// and those that only serve the report.
pub fn Trial.attempt(edit self, shape: Shape, known: NearMiss?) {
  claim @sequence == old @sequence and @spare_count == old @spare_count

  goal = @goal(known)
  if @confirmed is not none or @can_skip(shape, goal) { return }
  candidate = @new_candidate(shape) else return
  if @screen.may_hold_after(shape, candidate.holds_from) {
    @contenders.push(candidate)
    match @preview(shape, goal) {
      :promising => @confirm(shape)
      :hopeless(first_miss) => if @wants_failure(candidate, goal) { @note_failure(first_miss) }
    }
  } else if @wants_failure(candidate, goal) {
    @explain_failure(candidate)
  }
}

// Choosing the rule

// Returns none if no rule of this shape fits, or if it would be a contender's in disguise.
fn Trial.new_candidate(edit self, shape: Shape) -> Candidate? {
  claim @sequence == old @sequence and @spare_count == old @spare_count

  candidate = Candidate { shape, holds_from: try @fitter.likely_start(shape) }
  if candidate.disguises_any(@contenders) { none } else { candidate }
}

// Works out the shape's rules exactly, and keeps the first that passes every check.
fn Trial.confirm(edit self, shape: Shape) {
  claim @sequence == old @sequence and @spare_count == old @spare_count

  reduced = @screen.reduced
  for rule in @fitter.propose(shape) {
    if rule.first_miss(@sequence) is none
        and is_cross_checked(Sketch.of(rule, shape, reduced.field), reduced) {
      if can_test(@sequence.terms, @spare_count, rule.lags()) {
        @confirmed = Confirmed { sequence: @sequence, rule, shape, spare_count: @spare_count }
        return
      }

      @near_miss = :spare_zeros
    }
  }
}

// Saving time

fn Trial.goal(self, known: NearMiss?) -> Goal {
  has_spare_zeros = known is some(:spare_zeros) or @near_miss is some(:spare_zeros)
  if has_spare_zeros { :rule_only } else { :rule_or_near_miss }
}

// True if the shape can be seen to be of no use without the fitter's costly estimate.
fn Trial.can_skip(self, shape: Shape, goal: Goal) -> Bool {
  is_long_enough = @least_order is some(least) and shape.order >= least
  if goal is :rule_only and not is_long_enough { return true }

  // No rule starts before it has terms to reach back to.
  Candidate { shape, holds_from: shape.order }.disguises_any(@contenders)
}

// If a hopeless shape has a rule that misses a spare term, this has the first one's index.
type Prospect = promising | hopeless(first_miss: Size?)

// Rehearses `confirm` modulo a prime. A rule that fits by chance has huge coefficients, which would
// take minutes to work out exactly.
fn Trial.preview(self, shape: Shape, goal: Goal) -> Prospect {
  whole = @screen.reduced
  var first_miss: Size? = none
  for rule in sketch(whole.prefix(@fitter.seen.terms.size), shape).rules {
    if rule.start > @fitter.latest_start_for(shape) { continue }
    if goal is :rule_only and not can_test(@sequence.terms, @spare_count, rule.lags()) { continue }
    if rule.first_miss(whole, from: @fitter.seen.terms.size) is some(miss) {
      if first_miss is none { first_miss = miss }
    } else if is_cross_checked(rule, whole) {
      return :promising
    }
  }

  :hopeless(first_miss)
}

// Serving the report

// The report names the term that the simplest rule misses, so it takes only the first.
fn Trial.wants_failure(self, candidate: Candidate, goal: Goal) -> Bool {
  goal is :rule_or_near_miss and @near_miss is none and not candidate.disguises_any(@explained)
}

// The screen has shown that this candidate misses some spare term, but not which.
fn Trial.explain_failure(edit self, candidate: Candidate) {
  claim @sequence == old @sequence and @spare_count == old @spare_count

  @explained.push(candidate)
  if @preview(candidate.shape, :rule_or_near_miss) is :hopeless(first_miss) {
    @note_failure(first_miss)
  }
}

fn Trial.note_failure(edit self, first_miss: Size?) {
  claim @sequence == old @sequence and @spare_count == old @spare_count

  if first_miss is some(index) { @near_miss = :failed(@sequence.position(index)) }
}
