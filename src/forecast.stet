// Works out later terms from a confirmed rule.
import big { Integer }
import ./congruence { Modulus }
import ./easy_remainders { EasyRemainders }
import ./fraction { Fraction, is_lowest }
import ./leaper { Leaper }
import ./out_of_reach { OutOfReach, Request, is_huge, max_distance }
import ./polynomial { value_at }
import ./recurrence { Recurrence, determines }
import ./roots { first_root }
import ./search { Answer }
import ./trial { Confirmed }

// The rule would divide by zero at this position, so it gives no term there or after.
pub data Undetermined { position: Int }

// All of a sequence's terms, from the first that was given up to some later one.
pub spec data History { terms: List<Fraction> }

pub spec fn position_of(found: Confirmed, index: Int) -> Int {
  found.sequence.first + index * found.sequence.step
}

// It begins with the given terms, and the rule gives each of the others from those before it.
pub spec fn carries_on(found: Confirmed, terms: [Fraction]) -> Bool {
  given = found.sequence.terms
  given.size <= terms.size
    and terms[..given.size] == given
    and every index in given.size..terms.size {
      determines(found.rule, position_of(found, index), terms[..index], terms[index])
    }
}

// Carrying the given terms on by the rule reaches `term` at just this position.
pub spec fn reaches(found: Confirmed, position: Int, term: Fraction) -> Bool {
  any history: History {
    carries_on(found, history.terms)
      and position_of(found, history.terms.size - 1) == position
      and history.terms.last() == term
  }
}

// The rule divides by zero at `stop`, which lies between the given terms and `position`, and both
// are positions of its sequence.
pub spec fn is_blocked(found: Confirmed, position: Int, stop: Int) -> Bool {
  value_at(found.rule.lead.coefficients, stop) == 0
    and position_of(found, found.sequence.terms.size) <= stop <= position
    and is_in_sequence(found, stop)
    and is_in_sequence(found, position)
}

// The denominator of the term at this position shares a factor with the modulus.
pub spec fn has_no_remainder(found: Confirmed, position: Int, modulus: Modulus) -> Bool {
  any term: Fraction {
    reaches(found, position, term)
      and not is_lowest(term.denominator.value(), modulus.number.value())
  }
}

// A whole sequence has every position, and a strand has every other one.
pub spec fn is_in_sequence(found: Confirmed, position: Int) -> Bool {
  found.sequence.step == 1 or (position - found.sequence.first) % 2 == 0
}

// Each position is in just one of the answer's sequences.
pub spec fn covers_every_position(answer: Answer) -> Bool {
  match answer {
    :single(found) => found.sequence.step == 1
    :woven(first, second) => first.sequence.step == 2
      and second.sequence.step == 2
      and second.sequence.first == first.sequence.first + 1
  }
}

// The rule of the sequence that the position is in.
pub spec fn rule_for(answer: Answer, position: Int) -> Confirmed {
  match answer {
    :single(found) => found
    :woven(first, second) => if is_in_sequence(first, position) { first } else { second }
  }
}

// Up to this many positions past the given terms, there's little to gain by a leap. Longer
// coefficients make the terms grow sooner.
fn near_distance(rule: Recurrence) -> Int { 1000 / rule.coefficient_words() }

// The exact term at this position is worked out one by one, and not by a leap.
pub spec fn is_stepped(found: Confirmed, position: Int, request: Request) -> Bool {
  request == :next
    or not found.rule.is_constant()
    or position - position_of(found, found.sequence.terms.size - 1) <= near_distance(found.rule)
}

// Carries one rule forward. It keeps only the terms that the rule reaches back to, so that a
// distant term doesn't take the memory of all those before it.
type Runner {
  found: Confirmed,
  last_position: Int,
  recent: List<Fraction>,
  history: ProofOnly<History>,
}
  claim 1 <= @found.sequence.step <= 2
  claim carries_on(@found, @history.terms)
  claim @last_position == position_of(@found, @history.terms.size - 1)
  claim @recent.size == @found.rule.order() + 1 and @recent.size <= @history.terms.size
  claim @recent == @history.terms[@history.terms.size - @recent.size..]

fn Runner.new(found: Confirmed) -> Runner {
  proved require 1 <= found.sequence.step <= 2
  claim result.found == found

  terms = found.sequence.terms
  Runner {
    found,
    last_position: found.sequence.position(terms.size - 1),
    recent: terms[terms.size - found.rule.order() - 1..],
    history: proof_only(History { terms }),
  }
}

fn Runner.advance(edit self) {
  claim @found == old @found
  claim fails
    == (value_at(@found.rule.lead.coefficients, old @last_position + @found.sequence.step) == 0)
  claim if fails { identical(self, old self) }
  claim if fails Undetermined { position } { position == @last_position + @found.sequence.step }
  claim if succeeds {
    @last_position == old @last_position + @found.sequence.step
      and @recent[..@found.rule.order()] == (old @recent)[1..]
      and determines(@found.rule, @last_position, old @recent, @recent[@found.rule.order()])
  }

  position = @last_position + @found.sequence.step
  term = @found.rule.term_after(position, @recent) else fail Undetermined { position }
  proof recurrence.older_terms_are_ignored(
    @found.rule, position, @history.terms, @recent.size, term,
  )
  @history = proof_only(History { terms: @history.terms + [term] })
  _ = @recent.remove(0)
  @recent.push(term)
  @last_position = position
}

fn Runner.term_at(edit self, position: Int, request: Request) -> Fraction {
  proved require is_in_sequence(@found, position)
  claim @found == old @found
  claim if succeeds { reaches(@found, position, result) }
  claim if fails Undetermined { position: stop } { is_blocked(@found, position, stop) }
  claim if fails OutOfReach(_) { request == :at }

  if position < @last_position { panic("positions are asked for in rising order") }
  while @last_position < position {
    invariant @found == old @found and @last_position <= position

    last = @recent[@found.rule.order()]
    if request is :at and (is_huge(last.numerator) or is_huge(last.denominator)) {
      fail OutOfReach {}
    }

    @advance()
  }

  @recent[@found.rule.order()]
}

// One rule's later terms, for a whole sequence or for one strand of a woven pair.
type Predictor {
  runner: Runner,
  last_given: Int,
  // The first position after that, and up to `searched_to`, where the rule divides by zero.
  pole: Int? = none,
  searched_to: Int,
  leaper: Leaper?,
  // They're dropped once they meet a factor of the modulus.
  easy_remainders: EasyRemainders?,
}
  claim (@leaper is not none) == @runner.found.rule.is_constant()
  claim @last_given == position_of(@runner.found, @runner.found.sequence.terms.size - 1)
  claim @searched_to >= @last_given
  claim is_in_sequence(@runner.found, @searched_to) or @searched_to == Int.max_value()
  claim if @pole is some(stop) { is_blocked(@runner.found, stop, stop) }

fn Predictor.new(found: Confirmed, modulus: Modulus?) -> Predictor {
  proved require 1 <= found.sequence.step <= 2
  claim result.runner.found == found

  last_given = found.sequence.position(found.sequence.terms.size - 1)
  leaper: Leaper? = if found.rule.is_constant() { Leaper(found) } else { none }
  easy_remainders = modulus.map(given => EasyRemainders(found, given))
  Predictor { runner: Runner(found), last_given, searched_to: last_given, leaper, easy_remainders }
}

// The distance may not fit in an Int, since the given terms' positions can be negative.
fn Predictor.distance_to(self, position: Int) -> i128 { i128(position) - @last_given }

fn Predictor.has(self, position: Int) -> Bool {
  claim result == is_in_sequence(@runner.found, position)

  @distance_to(position) % @runner.found.sequence.step == 0
}

// How many of the sequence's terms come after the given ones, up to this position.
fn Predictor.count_to(self, position: Int) -> u64 {
  u64(@distance_to(position) / @runner.found.sequence.step)
}

// Fails for what can be told without working out any term.
fn Predictor.check_position(edit self, position: Int, request: Request) {
  proved require is_in_sequence(@runner.found, position)
  claim @runner.found == old @runner.found
  claim if fails Undetermined { position: stop } { is_blocked(@runner.found, position, stop) }
  claim if fails OutOfReach(_) { request == :at }

  if @pole is none and position > @searched_to {
    // Looking twice as far as is needed saves a search for each term of a long run.
    end = Int(min(@distance_to(position) + position, Int.max_value()))
    @pole = first_root(@runner.found.rule.lead, @searched_to, end, @runner.found.sequence.step)
    @searched_to = end
  }

  if @pole is some(stop) and stop <= position { fail Undetermined { position: stop } }
  is_too_far = @distance_to(position) > max_distance and not @runner.found.rule.is_constant()
  if request is :at and is_too_far { fail OutOfReach {} }
}

fn Predictor.term_at(edit self, position: Int, request: Request) -> Fraction {
  proved require is_in_sequence(@runner.found, position)
  claim @runner.found == old @runner.found
  claim if succeeds and is_stepped(@runner.found, position, request) {
    reaches(@runner.found, position, result)
  }

  claim if fails Undetermined { position: stop } { is_blocked(@runner.found, position, stop) }
  claim if fails OutOfReach(_) { request == :at }

  @check_position(position, request)
  is_far = request is :at and @distance_to(position) > near_distance(@runner.found.rule)
  count = @count_to(position)
  if is_far and edit @leaper is some(leaper) { return leaper.term_after(count) }
  @runner.term_at(position, request)
}

fn Predictor.remainder_at(
  edit self,
  position: Int,
  request: Request,
  modulus: Modulus,
) -> Integer? {
  proved require is_in_sequence(@runner.found, position)
  claim @runner.found == old @runner.found
  claim if fails Undetermined { position: stop } { is_blocked(@runner.found, position, stop) }
  claim if fails OutOfReach(_) { request == :at }
  claim if succeeds and result is none and is_stepped(@runner.found, position, request) {
    has_no_remainder(@runner.found, position, modulus)
  }

  @check_position(position, request)
  count = @count_to(position)
  if edit @easy_remainders is some(easy) and easy.remainder_after(count) is some(remainder) {
    return remainder
  }

  @easy_remainders = none
  term = @term_at(position, request)
  modulus.divide(term.numerator, term.denominator)
}

pub type Forecast {
  pub readonly answer: ProofOnly<Answer>,
  pub readonly modulus: Modulus?,
  first: Predictor,
  second: Predictor?,
}
  claim covers_every_position(@answer)
  claim match @answer {
    :single(found) => @first.runner.found == found and @second is none
    :woven(first, second) =>
      @first.runner.found == first and @second is some(other) and other.runner.found == second
  }

pub fn Forecast.new(answer: Answer, modulus: Modulus? = none) -> Forecast {
  proved require covers_every_position(answer)
  claim result.answer == answer

  match answer {
    :single(found) => Forecast {
      answer: proof_only(answer),
      modulus,
      first: Predictor(found, modulus),
      second: none,
    }
    :woven(first, second) => Forecast {
      answer: proof_only(answer),
      modulus,
      first: Predictor(first, modulus),
      second: Predictor(second, modulus),
    }
  }
}

// Positions have to be asked for in rising order, and come after those of the given terms.
pub fn Forecast.term_at(edit self, position: Int, request: Request) -> Fraction {
  claim @answer == old @answer
  claim if succeeds and is_stepped(rule_for(@answer, position), position, request) {
    reaches(rule_for(@answer, position), position, result)
  }

  claim if fails Undetermined { position: stop } {
    is_blocked(rule_for(@answer, position), position, stop)
  }

  claim if fails OutOfReach(_) { request == :at }

  if edit @second is some(second) and second.has(position) {
    return second.term_at(position, request)
  }

  @first.term_at(position, request)
}

// The same for the term's remainder. It's none if the term has none.
pub fn Forecast.remainder_at(edit self, position: Int, request: Request) -> Integer? {
  claim @answer == old @answer
  claim if fails Undetermined { position: stop } {
    is_blocked(rule_for(@answer, position), position, stop)
  }

  claim if fails OutOfReach(_) { request == :at }

  claim if succeeds
      and result is none
      and is_stepped(rule_for(@answer, position), position, request) {
    @modulus is some(given) and has_no_remainder(rule_for(@answer, position), position, given)
  }

  modulus = @modulus else panic("only a forecast with a modulus is asked for remainders")
  if edit @second is some(second) and second.has(position) {
    return second.remainder_at(position, request, modulus)
  }

  @first.remainder_at(position, request, modulus)
}
