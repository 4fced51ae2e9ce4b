// Prints a line for each earlier and later term that was asked for.
import io
import ./congruence { Modulus }
import ./forecast { Forecast }
import ./forecast_spec { covers_every_position, is_blocked, is_stepped, reaches, rule_for }
import ./fraction { Fraction }
import ./hindcast { Earlier, earlier_terms }
import ./options { Options }
import ./out_of_reach { OutOfReach, Request }
import ./report { TermLine }
import ./runner { Undetermined }
import ./search { Answer }

// Returns false if any line doesn't give what was asked for.
pub fn print_earlier_terms(answer: Answer, options: Options) -> Bool {
  var is_complete = true
  for index, earlier in earlier_terms(answer, options.back) {
    position = index + options.first - options.back
    line = earlier_line(earlier, options.modulus)
    Console.print(report.term_line(position, line))
    if not line.is_given() { is_complete = false }
  }

  is_complete
}

fn earlier_line(earlier: Earlier, modulus: Modulus?) -> TermLine {
  match earlier {
    :known(term) => if modulus is some(given) {
      :remainder(given.divide(term.numerator, term.denominator), given)
    } else {
      :term(term)
    }
    :blocked(stop) => :blocked(stop)
    :behind_opening => :behind_opening
  }
}

// Prints the requested terms in order of position, each just once. Returns false if any line
// doesn't give what was asked for.
pub fn print_later_terms(answer: Answer, next_position: Int, options: Options) -> Bool {
  proved require covers_every_position(answer)

  var forecast = Forecast(answer, options.modulus), is_complete = true
  end = next_position + options.next
  for position in next_position..end {
    if not print_later_term(edit forecast, position, :next) { is_complete = false }
  }

  var distant = options.at.filter(position => position >= end).sorted()
  distant.dedup()
  for position in distant {
    if not print_later_term(edit forecast, position, :at) { is_complete = false }
  }

  is_complete
}

// Returns false if the line doesn't give what was asked for.
pub fn print_later_term(edit forecast: Forecast, position: Int, request: Request) -> Bool {
  claim forecast.answer == old forecast.answer
  claim if old forecast.modulus is none {
    if result {
      any term: Fraction {
        io.printed() == "a({position}) = {term}\n"
          and if is_stepped(rule_for(forecast.answer, position), position, request) {
            reaches(rule_for(forecast.answer, position), position, term)
          }
      }
    } else {
      request == :at and io.printed() == "a({position}) isn't predicted: it's out of reach\n"
        or any stop: Int {
          is_blocked(rule_for(forecast.answer, position), position, stop)
            and io.printed()
              == "a({position}) isn't predicted: the rule divides by zero at n = {stop}\n"
        }
    }
  }

  line = later_line(edit forecast, position, request)
  Console.print(report.term_line(position, line))
  prove if line is :out_of_reach {
    io.printed() == "a({position}) isn't predicted: it's out of reach\n"
  }

  line.is_given()
}

fn later_line(edit forecast: Forecast, position: Int, request: Request) -> TermLine {
  claim forecast.answer == old forecast.answer and forecast.modulus == old forecast.modulus
  claim if old forecast.modulus is none {
    match result {
      :term(term) => if is_stepped(rule_for(forecast.answer, position), position, request) {
        reaches(rule_for(forecast.answer, position), position, term)
      }
      :blocked(stop) => is_blocked(rule_for(forecast.answer, position), position, stop)
      :out_of_reach => request == :at
      :remainder(_, _) | :behind_opening => false
    }
  }

  {
    if copy forecast.modulus is some(modulus) {
      return :remainder(forecast.remainder_at(position, request), modulus)
    }

    :term(forecast.term_at(position, request))
  } catch e {
    match e {
      Undetermined { position: stop } => :blocked(stop)
      OutOfReach {} => :out_of_reach
    }
  }
}
