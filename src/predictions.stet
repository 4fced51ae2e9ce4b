// Prints a line for each earlier and later term that was asked for.
import io
import ./congruence { Modulus }
import ./forecast { Forecast }
import ./forecast_spec { covers_every_position, is_blocked, is_stepped, reaches, rule_for }
import ./fraction { Fraction }
import ./hindcast { Earlier, earlier_terms }
import ./options { Options }
import ./out_of_reach { OutOfReach, Request }
import ./report { TermLine }
import ./runner { Undetermined }
import ./search { Answer }
import ./trial { Confirmed }

// Returns false if any line doesn't give what was asked for.
pub fn print_earlier_terms(answer: Answer, options: Options) -> Bool {
  var is_complete = true
  for index, earlier in earlier_terms(answer, options.back) {
    position = index + options.first - options.back
    line = earlier_line(earlier, options.modulus)
    Console.print(report.term_line(position, line))
    if not line.is_given() { is_complete = false }
  }

  is_complete
}

fn earlier_line(earlier: Earlier, modulus: Modulus?) -> TermLine {
  match earlier {
    :known(term) => if modulus is some(given) {
      :remainder(given.divide(term.numerator, term.denominator), given)
    } else {
      :term(term)
    }
    :blocked(stop) => :blocked(stop)
    :behind_opening => :behind_opening
  }
}

// Prints the requested terms in order of position, each just once. Returns false if any line
// doesn't give what was asked for.
pub fn print_later_terms(answer: Answer, next_position: Int, options: Options) -> Bool {
  proved require covers_every_position(answer)

  var forecast = Forecast(answer, options.modulus), is_complete = true
  end = next_position + options.next
  for position in next_position..end {
    if not print_later_term(edit forecast, position, :next) { is_complete = false }
  }

  var distant = options.at.filter(position => position >= end).sorted()
  distant.dedup()
  for position in distant {
    if not print_later_term(edit forecast, position, :at) { is_complete = false }
  }

  is_complete
}

// What's printed for a later position gives its term, or a true reason why it can't.
pub spec fn is_true_line(
  printed: [u8]?,
  found: Confirmed,
  position: Int,
  request: Request,
  is_given: Bool,
) -> Bool {
  opaque
  if is_given {
    any term: Fraction {
      printed == "a({position}) = {term}\n"
        and if is_stepped(found, position, request) { reaches(found, position, term) }
    }
  } else {
    request == :at and printed == "a({position}) isn't predicted: it's out of reach\n"
      or any stop: Int {
        is_blocked(found, position, stop)
          and printed == "a({position}) isn't predicted: the rule divides by zero at n = {stop}\n"
      }
  }
}

// Returns false if the line doesn't give what was asked for.
pub fn print_later_term(edit forecast: Forecast, position: Int, request: Request) -> Bool {
  claim forecast.answer == old forecast.answer
  claim if old forecast.modulus is none {
    is_true_line(io.printed(), rule_for(forecast.answer, position), position, request, result)
  }

  line = later_line(edit forecast, position, request)
  Console.print(report.term_line(position, line))
  if forecast.modulus is none {
    spec found = rule_for(forecast.answer, position)
    if line is :term(term) {
      proof term_line_is_true(io.printed(), found, position, request, term)
    } else if line is :blocked(stop) {
      proof blocked_line_is_true(io.printed(), found, position, request, stop)
    } else {
      prove io.printed() == "a({position}) isn't predicted: it's out of reach\n"
    }
  }

  line.is_given()
}

fn later_line(edit forecast: Forecast, position: Int, request: Request) -> TermLine {
  claim forecast.answer == old forecast.answer and forecast.modulus == old forecast.modulus
  claim if old forecast.modulus is none {
    match result {
      :term(term) => if is_stepped(rule_for(forecast.answer, position), position, request) {
        reaches(rule_for(forecast.answer, position), position, term)
      }
      :blocked(stop) => is_blocked(rule_for(forecast.answer, position), position, stop)
      :out_of_reach => request == :at
      :remainder(_, _) | :behind_opening => false
    }
  }

  {
    if copy forecast.modulus is some(modulus) {
      return :remainder(forecast.remainder_at(position, request), modulus)
    }

    :term(forecast.term_at(position, request))
  } catch e {
    match e {
      Undetermined { position: stop } => :blocked(stop)
      OutOfReach {} => :out_of_reach
    }
  }
}

proof fn term_line_is_true(
  printed: [u8]?,
  found: Confirmed,
  position: Int,
  request: Request,
  term: Fraction,
) {
  require printed == "a({position}) = {term}\n"
  require if is_stepped(found, position, request) { reaches(found, position, term) }
  claim is_true_line(printed, found, position, request, true)
}

proof fn blocked_line_is_true(
  printed: [u8]?,
  found: Confirmed,
  position: Int,
  request: Request,
  stop: Int,
) {
  require printed == "a({position}) isn't predicted: the rule divides by zero at n = {stop}\n"
  require is_blocked(found, position, stop)
  claim is_true_line(printed, found, position, request, false)
}
