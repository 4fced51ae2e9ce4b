// The command: reads the terms, and prints what it finds.
import big { Integer }
import cli
import io
import system
import ./congruence { Modulus }
import ./forecast { Forecast }
import ./forecast_spec { covers_every_position, is_blocked, is_stepped, reaches, rule_for }
import ./fraction { Fraction }
import ./hindcast { Earlier, earlier_terms }
import ./input
import ./options { Options, read_options }
import ./out_of_reach { OutOfReach, Request }
import ./report
import ./runner { Undetermined }
import ./search { Answer }
import ./sequence { Sequence }

const no_rule: u8 = 1
const bad_input: u8 = 2
const too_few_terms: u8 = 3
const term_undetermined: u8 = 4

fn complain(exit_code: u8, message: Str) -> u8 {
  io.report(exit_code, "findrule: {system.unquoted_line(message)}")
}

// Returns false if any line doesn't give what was asked for.
fn print_earlier_terms(answer: Answer, options: Options) -> Bool {
  var is_complete = true
  for index, earlier in earlier_terms(answer, options.back) {
    position = index + options.first - options.back
    if not print_earlier_term(position, earlier, options.modulus) { is_complete = false }
  }

  is_complete
}

fn print_earlier_term(position: Int, earlier: Earlier, modulus: Modulus?) -> Bool {
  match earlier {
    :known(term) => {
      if modulus is some(given) {
        return print_remainder(position, given.divide(term.numerator, term.denominator), given)
      }

      Console.print("a({position}) = {term}")
    }
    :blocked(stop) => print_blocked(position, stop)
    :behind_opening =>
      Console.print("a({position}) isn't predicted: the irregular opening breaks the rule")
  }

  earlier is :known(_)
}

// Prints the requested terms in order of position, each just once. Returns false if any line
// doesn't give what was asked for.
fn print_later_terms(answer: Answer, next_position: Int, options: Options) -> Bool {
  proved require covers_every_position(answer)

  var forecast = Forecast(answer, options.modulus), is_complete = true
  end = next_position + options.next
  for position in next_position..end {
    if not print_term(edit forecast, position, :next) { is_complete = false }
  }

  var distant = options.at.filter(position => position >= end).sorted()
  distant.dedup()
  for position in distant {
    if not print_term(edit forecast, position, :at) { is_complete = false }
  }

  is_complete
}

// Returns false if the line doesn't give what was asked for.
fn print_term(edit forecast: Forecast, position: Int, request: Request) -> Bool {
  claim forecast.answer == old forecast.answer
  claim if old forecast.modulus is none {
    if result {
      any term: Fraction {
        io.printed() == "a({position}) = {term}\n"
          and if is_stepped(rule_for(forecast.answer, position), position, request) {
            reaches(rule_for(forecast.answer, position), position, term)
          }
      }
    } else {
      request == :at and io.printed() == "a({position}) isn't predicted: it's out of reach\n"
        or any stop: Int {
          is_blocked(rule_for(forecast.answer, position), position, stop)
            and io.printed()
              == "a({position}) isn't predicted: the rule divides by zero at n = {stop}\n"
        }
    }
  }

  {
    if copy forecast.modulus is some(modulus) {
      return print_remainder(position, forecast.remainder_at(position, request), modulus)
    }

    term = forecast.term_at(position, request)
    Console.print("a({position}) = {term}")
    true
  } catch e {
    match e {
      Undetermined { position: stop } => print_blocked(position, stop)
      OutOfReach {} => Console.print("a({position}) isn't predicted: it's out of reach")
    }

    false
  }
}

fn print_blocked(position: Int, stop: Int) {
  Console.print("a({position}) isn't predicted: the rule divides by zero at n = {stop}")
}

fn print_remainder(position: Int, remainder: Integer?, modulus: Modulus) -> Bool {
  if remainder is some(number) {
    Console.print("a({position}) = {number} (mod {modulus})")
  } else {
    Console.print("a({position}) has no remainder modulo {modulus}")
  }

  remainder is not none
}

fn run(sequence: Sequence, options: Options) -> u8 {
  proved require sequence.step == 1

  // A term is predicted only by the answer that the search found, and that the report states.
  claim before print_term(forecast, _, _) {
    any search.search(searched, _) returned :found(answer) {
      searched == sequence and forecast.answer == answer and report.answer_found(answer) called
    }
  }

  claim before earlier_terms(used, _) {
    any search.search(searched, _) returned :found(answer) {
      searched == sequence and used == answer and report.answer_found(answer) called
    }
  }

  term_count = sequence.terms.size
  spare_count = if options.hold is some(count) {
    Int(count)
  } else {
    search.default_spare_count(term_count)
  }

  match search.search(sequence, spare_count) {
    :found(answer) => {
      Console.print(report.answer_found(answer))
      has_earlier = print_earlier_terms(answer, options)
      has_later = print_later_terms(answer, sequence.position(term_count), options)
      if has_earlier and has_later { 0 } else { term_undetermined }
    }
    :no_rule(near_miss) => {
      Console.print(report.no_rule(sequence, spare_count, near_miss))
      no_rule
    }
    :too_few(needed) => {
      Console.print(report.too_few(term_count, spare_count, needed))
      too_few_terms
    }
  }
}

fn main() -> u8 {
  options = read_options() catch e { return cli.report(e) }
  text = options.read_text() catch e { return complain(bad_input, "{e}") }
  terms = input.parse_terms(text) catch e { return complain(bad_input, e.message()) }
  sequence = Sequence { first: options.first, terms }
  if options.complaint_for(sequence) is some(message) { return complain(bad_input, message) }
  run(sequence, options)
}
