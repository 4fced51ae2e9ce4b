// Tries rules from the simplest up, until the spare terms confirm one.
import ./fit { Shape }
import ./fitter { terms_to_fit }
import ./sequence { Offset, Sequence, count_in_strand, is_strand }
import ./trial { Confirmed, NearMiss, Trial }

// One rule for all the terms, or one for each of two strands that take turns.
pub type Answer = single(Confirmed) | woven(Confirmed, Confirmed)

pub type Outcome = found(Answer) | no_rule(NearMiss?) | too_few(needed: Int)

// The kinds of multiplier, in the order that they're tried.
type Kind = constant | by_position

// A fifth of the terms, and at least three.
pub fn default_spare_count(term_count: Size) -> Size { max(3, term_count / 5) }

// The answer is about all of these terms, and its spare terms are just the last `spare_count`.
pub spec fn is_answer_for(answer: Answer, whole: Sequence, spare_count: Int) -> Bool {
  fitting_count = whole.terms.size - spare_count
  match answer {
    :single(found) => found.sequence == whole and found.spare_count == spare_count
    :woven(first, second) => is_strand(first.sequence, whole, 0)
      and is_strand(second.sequence, whole, 1)
      and first.sequence.terms.size - first.spare_count == (fitting_count + 1) / 2
      and second.sequence.terms.size - second.spare_count == fitting_count / 2
  }
}

// Within each kind, rules are tried by how many coefficients they have. A woven pair has those of
// both its rules, and loses a tie with a single rule.
pub fn search(whole: Sequence, spare_count: Size) -> Outcome {
  require spare_count >= 2  // Each strand needs one.
  claim (result is :too_few(_)) == (whole.terms.size < spare_count + 3)
  claim if result is :found(answer) { is_answer_for(answer, whole, spare_count) }

  needed = terms_to_fit(Shape { order: 1, degree: 0 }) + spare_count
  if whole.terms.size < needed { return :too_few(needed) }

  fitting_count = whole.terms.size - spare_count
  var single = Trial(whole, spare_count)
  var first = strand_trial(whole, 0, fitting_count), second = strand_trial(whole, 1, fitting_count)
  for kind in Kind.all {
    for size in 1..=fitting_count {
      for shape in shapes(kind, size) {
        known = near_miss_of(single, first, second)
        single.attempt(shape, known)
        first.attempt(shape, known)
        second.attempt(shape, known)
      }

      if single.confirmed is some(found) { return :found(:single(found)) }
      if first.confirmed is some(a)
          and second.confirmed is some(b)
          and a.shape.size() + b.shape.size() <= size {
        return :found(:woven(a, b))
      }
    }
  }

  :no_rule(near_miss_of(single, first, second))
}

// What the report tells of if no rule is found. A pair counts only if both strands have a fit, and
// spare zeros have turned one of them down.
fn near_miss_of(single: Trial, first: Trial, second: Trial) -> NearMiss? {
  has_spare_zeros = first.near_miss is some(:spare_zeros) or second.near_miss is some(:spare_zeros)
  if has_spare_zeros and first.has_fit() and second.has_fit() { return :spare_zeros }
  single.near_miss
}

fn strand_trial(whole: Sequence, offset: Offset, fitting_count: Size) -> Trial {
  strand = whole.strand(offset)
  Trial(strand, strand.terms.size - count_in_strand(fitting_count, offset))
}

// The shapes with this many coefficients. Those that reach back less come first.
fn shapes(kind: Kind, size: Int) -> List<Shape> {
  if kind is :constant { return [Shape { order: size - 1, degree: 0 }] }
  var found = List<Shape>()
  for width in 2..=size / 2 {
    if size % width == 0 {
      found.push(Shape { order: width - 1, degree: size / width - 1 })
    }
  }

  found
}
