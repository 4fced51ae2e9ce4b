// Tries rules from the simplest up, until the spare terms confirm one.
import ./fit { Shape }
import ./fitter { terms_to_fit }
import ./sequence { Sequence }
import ./trial { Confirmed, Trial }

pub type Outcome =
  | found(Confirmed)
  // If a rule fitted but wasn't confirmed, this has the position at which the simplest one failed.
  | no_rule(first_failure: Int?)
  | too_few(needed: Int)

// The kinds of multiplier, in the order that they're tried.
type Kind = constant | by_position

// A fifth of the terms, and at least three.
pub fn default_spare_count(term_count: Size) -> Size { max(3, term_count / 5) }

pub fn search(sequence: Sequence, spare_count: Size) -> Outcome {
  require spare_count >= 2
  claim (result is :too_few(_)) == (sequence.terms.size < spare_count + 3)
  claim if result is :found(found) {
    found.sequence == sequence and found.spare_count == spare_count
  }

  needed = terms_to_fit(Shape { order: 1, degree: 0 }) + spare_count
  if sequence.terms.size < needed { return :too_few(needed) }

  var whole = Trial(sequence, spare_count)
  for kind in Kind.all {
    for size in 1..=sequence.terms.size - spare_count {
      if attempt_size(edit whole, kind, size) is some(found) { return :found(found) }
    }
  }

  :no_rule(whole.first_failure)
}

fn attempt_size(edit trial: Trial, kind: Kind, size: Int) -> Confirmed? {
  for shape in shapes(kind, size) {
    if trial.attempt(shape) is some(found) { return found }
  }

  none
}

// The shapes with this many coefficients. Those that reach back less come first.
fn shapes(kind: Kind, size: Int) -> List<Shape> {
  if kind is :constant { return [Shape { order: size - 1, degree: 0 }] }
  var found = List<Shape>()
  for width in 2..=size / 2 {
    if size % width == 0 {
      found.push(Shape { order: width - 1, degree: size / width - 1 })
    }
  }

  found
}
