// Gives one rule's later terms, for a whole sequence or for one strand of a woven pair. It chooses
// how to reach each: by single steps, by a leap, or with no exact term at all.
import big { Integer }
import ./congruence { Modulus }
import ./easy_remainders { EasyRemainders }
import ./forecast_spec {
  has_no_remainder, is_blocked, is_in_sequence, is_stepped, near_distance, reaches,
}
import ./fraction { Fraction }
import ./leaper { Leaper }
import ./out_of_reach { OutOfReach, Request, max_distance }
import ./roots { first_root }
import ./runner { Runner, Undetermined }
import ./trial { Confirmed, position_of }

pub type Predictor {
  pub readonly runner: Runner,
  last_given: Int,
  // The first position after that, and up to `searched_to`, where the rule divides by zero.
  pole: Int? = none,
  searched_to: Int,
  leaper: Leaper?,
  // They're dropped once they meet a factor of the modulus.
  easy_remainders: EasyRemainders?,
}
  claim (@leaper is not none) == @runner.found.rule.is_constant()
  claim @last_given == position_of(@runner.found, @runner.found.sequence.terms.size - 1)
  claim @searched_to >= @last_given
  claim is_in_sequence(@runner.found, @searched_to) or @searched_to == Int.max_value()
  claim if @pole is some(stop) { is_blocked(@runner.found, stop, stop) }

pub fn Predictor.new(found: Confirmed, modulus: Modulus?) -> Predictor {
  proved require 1 <= found.sequence.step <= 2
  claim result.runner.found == found

  last_given = found.sequence.position(found.sequence.terms.size - 1)
  leaper: Leaper? = if found.rule.is_constant() { Leaper(found) } else { none }
  easy_remainders = modulus.map(given => EasyRemainders(found, given))
  Predictor { runner: Runner(found), last_given, searched_to: last_given, leaper, easy_remainders }
}

// The distance may not fit in an Int, since the given terms' positions can be negative.
fn Predictor.distance_to(self, position: Int) -> i128 { i128(position) - @last_given }

pub fn Predictor.has(self, position: Int) -> Bool {
  claim result == is_in_sequence(@runner.found, position)

  @distance_to(position) % @runner.found.sequence.step == 0
}

// How many of the sequence's terms come after the given ones, up to this position.
fn Predictor.count_to(self, position: Int) -> u64 {
  u64(@distance_to(position) / @runner.found.sequence.step)
}

// Fails for what can be told without working out any term.
fn Predictor.check_position(edit self, position: Int, request: Request) {
  proved require is_in_sequence(@runner.found, position)
  claim @runner.found == old @runner.found
  claim if fails Undetermined { position: stop } { is_blocked(@runner.found, position, stop) }
  claim if fails OutOfReach(_) { request == :at }

  if @pole is none and position > @searched_to {
    // Looking twice as far as is needed saves a search for each term of a long run.
    end = Int(min(@distance_to(position) + position, Int.max_value()))
    @pole = first_root(@runner.found.rule.lead, @searched_to, end, @runner.found.sequence.step)
    @searched_to = end
  }

  if @pole is some(stop) and stop <= position { fail Undetermined { position: stop } }
  is_too_far = @distance_to(position) > max_distance and not @runner.found.rule.is_constant()
  if request is :at and is_too_far { fail OutOfReach {} }
}

pub fn Predictor.term_at(edit self, position: Int, request: Request) -> Fraction {
  proved require is_in_sequence(@runner.found, position)
  claim @runner.found == old @runner.found
  claim if succeeds and is_stepped(@runner.found, position, request) {
    reaches(@runner.found, position, result)
  }

  claim if fails Undetermined { position: stop } { is_blocked(@runner.found, position, stop) }
  claim if fails OutOfReach(_) { request == :at }

  @check_position(position, request)
  is_far = request is :at and @distance_to(position) > near_distance(@runner.found.rule)
  count = @count_to(position)
  if is_far and edit @leaper is some(leaper) { return leaper.term_after(count) }
  @runner.term_at(position, request)
}

pub fn Predictor.remainder_at(
  edit self,
  position: Int,
  request: Request,
  modulus: Modulus,
) -> Integer? {
  proved require is_in_sequence(@runner.found, position)
  claim @runner.found == old @runner.found
  claim if fails Undetermined { position: stop } { is_blocked(@runner.found, position, stop) }
  claim if fails OutOfReach(_) { request == :at }
  claim if succeeds and result is none and is_stepped(@runner.found, position, request) {
    has_no_remainder(@runner.found, position, modulus)
  }

  @check_position(position, request)
  count = @count_to(position)
  if edit @easy_remainders is some(easy) and easy.remainder_after(count) is some(remainder) {
    return remainder
  }

  @easy_remainders = none
  term = @term_at(position, request)
  modulus.divide(term.numerator, term.denominator)
}
