// Helpers that the other tests share.
import big { Integer }
import ./congruence { Modulus }
import ./input
import ./polynomial { Polynomial }
import ./recurrence { Recurrence }
import ./search { Answer }
import ./sequence { Sequence }
import ./trial { Confirmed }

pub fn sequence_of(text: Str, first: Int = 0) -> Sequence {
  Sequence { first, terms: input.parse_terms(text) }
}

pub fn modulus_of(text: Str) -> Modulus { Modulus.read(text) else panic("the sample is a modulus") }

pub fn polynomial_of(coefficients: [Int]) -> Polynomial {
  Polynomial { coefficients: coefficients.map(number => Integer.from_int(number)) }
}

// Each list has a polynomial's coefficients. The rule has no irregular opening.
pub fn rule_of(lead: [Int], multipliers: [List<Int>]) -> Recurrence {
  Recurrence {
    lead: polynomial_of(lead),
    multipliers: multipliers.map(each => polynomial_of(each)),
    start: multipliers.size,
  }
}

// The answer's one rule, or the rule of each strand.
pub fn confirmed_in(answer: Answer) -> List<Confirmed> {
  match answer {
    :single(found) => [found]
    :woven(first, second) => [first, second]
  }
}

// The first `count` terms, each worked out from its index and the terms before it.
pub fn generate(count: Size, next: fn(Int, [Int]) -> Int) -> Text {
  var terms = List<Int>()
  for n in 0..count { terms.push(next(n, terms)) }
  terms.map(term => "{term}").join(" ")
}
