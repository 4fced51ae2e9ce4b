// Works out an answer's later terms, each by the rule of the sequence that it's in.
import big { Integer }
import ./congruence { Modulus }
import ./forecast_spec {
  covers_every_position, has_no_remainder, is_blocked, is_stepped, reaches, rule_for,
}
import ./fraction { Fraction }
import ./out_of_reach { OutOfReach, Request }
import ./predictor { Predictor }
import ./runner { Undetermined }
import ./search { Answer }

pub type Forecast {
  pub readonly answer: ProofOnly<Answer>,
  pub readonly modulus: Modulus?,
  first: Predictor,
  second: Predictor?,
}
  claim covers_every_position(@answer)
  claim match @answer {
    :single(found) => @first.runner.found == found and @second is none
    :woven(first, second) =>
      @first.runner.found == first and @second is some(other) and other.runner.found == second
  }

pub fn Forecast.new(answer: Answer, modulus: Modulus? = none) -> Forecast {
  proved require covers_every_position(answer)
  claim result.answer == answer

  match answer {
    :single(found) => Forecast {
      answer: proof_only(answer),
      modulus,
      first: Predictor(found, modulus),
      second: none,
    }
    :woven(first, second) => Forecast {
      answer: proof_only(answer),
      modulus,
      first: Predictor(first, modulus),
      second: Predictor(second, modulus),
    }
  }
}

// Positions have to be asked for in rising order, and come after those of the given terms.
pub fn Forecast.term_at(edit self, position: Int, request: Request) -> Fraction {
  claim @answer == old @answer
  claim if succeeds and is_stepped(rule_for(@answer, position), position, request) {
    reaches(rule_for(@answer, position), position, result)
  }

  claim if fails Undetermined { position: stop } {
    is_blocked(rule_for(@answer, position), position, stop)
  }

  claim if fails OutOfReach(_) { request == :at }

  if edit @second is some(second) and second.has(position) {
    return second.term_at(position, request)
  }

  @first.term_at(position, request)
}

// The same for the term's remainder. It's none if the term has none.
pub fn Forecast.remainder_at(edit self, position: Int, request: Request) -> Integer? {
  claim @answer == old @answer
  claim if fails Undetermined { position: stop } {
    is_blocked(rule_for(@answer, position), position, stop)
  }

  claim if fails OutOfReach(_) { request == :at }

  claim if succeeds
      and result is none
      and is_stepped(rule_for(@answer, position), position, request) {
    @modulus is some(given) and has_no_remainder(rule_for(@answer, position), position, given)
  }

  modulus = @modulus else panic("only a forecast with a modulus is asked for remainders")
  if edit @second is some(second) and second.has(position) {
    return second.remainder_at(position, request, modulus)
  }

  @first.remainder_at(position, request, modulus)
}
