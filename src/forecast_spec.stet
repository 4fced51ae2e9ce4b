// The definitions that the claims about later terms rest on.
import ./congruence { Modulus }
import ./fraction { Fraction, is_lowest }
import ./out_of_reach { Request }
import ./polynomial { value_at }
import ./recurrence { Recurrence, determines }
import ./search { Answer }
import ./trial { Confirmed, position_of }

// All of a sequence's terms, from the first that was given up to some later one.
pub spec data History { terms: List<Fraction> }

// It begins with the given terms, and the rule gives each of the others from those before it.
pub spec fn carries_on(found: Confirmed, terms: [Fraction]) -> Bool {
  given = found.sequence.terms
  given.size <= terms.size
    and terms[..given.size] == given
    and every index in given.size..terms.size {
      determines(found.rule, position_of(found, index), terms[..index], terms[index])
    }
}

// Carrying the given terms on by the rule reaches `term` at just this position.
pub spec fn reaches(found: Confirmed, position: Int, term: Fraction) -> Bool {
  any history: History {
    carries_on(found, history.terms)
      and position_of(found, history.terms.size - 1) == position
      and history.terms.last() == term
  }
}

// The rule divides by zero at `stop`, which lies between the given terms and `position`, and both
// are positions of its sequence.
pub spec fn is_blocked(found: Confirmed, position: Int, stop: Int) -> Bool {
  value_at(found.rule.lead.coefficients, stop) == 0
    and position_of(found, found.sequence.terms.size) <= stop <= position
    and is_in_sequence(found, stop)
    and is_in_sequence(found, position)
}

// The denominator of the term at this position shares a factor with the modulus.
pub spec fn has_no_remainder(found: Confirmed, position: Int, modulus: Modulus) -> Bool {
  any term: Fraction {
    reaches(found, position, term)
      and not is_lowest(term.denominator.value(), modulus.number.value())
  }
}

// A whole sequence has every position, and a strand has every other one.
pub spec fn is_in_sequence(found: Confirmed, position: Int) -> Bool {
  found.sequence.step == 1 or (position - found.sequence.first) % 2 == 0
}

// Each position is in just one of the answer's sequences.
pub spec fn covers_every_position(answer: Answer) -> Bool {
  match answer {
    :single(found) => found.sequence.step == 1
    :woven(first, second) => first.sequence.step == 2
      and second.sequence.step == 2
      and second.sequence.first == first.sequence.first + 1
  }
}

// The rule of the sequence that the position is in.
pub spec fn rule_for(answer: Answer, position: Int) -> Confirmed {
  match answer {
    :single(found) => found
    :woven(first, second) => if is_in_sequence(first, position) { first } else { second }
  }
}

// Up to this many positions past the given terms, there's little to gain by a leap. Longer
// coefficients make the terms grow sooner.
pub fn near_distance(rule: Recurrence) -> Int { 1000 / rule.coefficient_words() }

// The exact term at this position is worked out one by one, and not by a leap.
pub spec fn is_stepped(found: Confirmed, position: Int, request: Request) -> Bool {
  request == :next
    or not found.rule.is_constant()
    or position - position_of(found, found.sequence.terms.size - 1) <= near_distance(found.rule)
}
