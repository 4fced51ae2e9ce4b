// Helpers that the other tests share.
import big { Integer }
import ./input
import ./polynomial { Polynomial }
import ./sequence { Sequence }

pub fn sequence_of(text: Str, first: Int = 0) -> Sequence {
  Sequence { first, terms: input.parse_terms(text) }
}

pub fn polynomial_of(coefficients: [Int]) -> Polynomial {
  Polynomial { coefficients: coefficients.map(number => Integer.from_int(number)) }
}
