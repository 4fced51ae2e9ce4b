// The command: reads the terms, and prints what it finds.
import big { Integer }
import cli
import io
import system
import ./congruence { Modulus }
import ./forecast { Forecast }
import ./forecast_spec { covers_every_position, is_blocked, is_stepped, reaches, rule_for }
import ./fraction { Fraction }
import ./hindcast { Earlier, earlier_terms }
import ./input
import ./out_of_reach { OutOfReach, Request }
import ./report
import ./runner { Undetermined }
import ./search { Answer }
import ./sequence { Sequence }

// Finds the rule behind a list of exact terms.
data Options {
  // integers or fractions. With none, they're read from --file or standard input
  terms: List<Text>,
  file: cli.File?,      // read the terms from this file
  back: BackCount = 0,  // print this many terms before the given ones
  next: u32 = 0,        // print this many terms after the given ones
  at: List<Int>,        // print the later term at this position
  modulus: Modulus?,    // print the remainders of earlier and later terms modulo M, in their place
  first: i32 = 0,       // the position of the first term
  // how many of the last terms to hold back (default: a fifth, and at least 3)
  hold: SpareCount?,
}

Options is cli.Cli {
  terms as "TERM",
  file as "-f --file FILE",
  back as "--back COUNT",
  next as "-n --next COUNT",
  at as "--at POSITION",
  modulus as "--mod M",
  first as "--first POSITION",
  hold as "--hold COUNT"
}

type BackCount = Int where 0 <= it <= 1000
type SpareCount = u32 where it >= 2, "has to be at least 2"

const no_rule: u8 = 1
const bad_input: u8 = 2
const too_few_terms: u8 = 3
const term_undetermined: u8 = 4

fn read_options() -> Options {
  options = cli.read<Options>("findrule")
  if has_term_after_position(Env.args().map(word => "{word}")) {
    fail cli.invalid(
      "findrule",
      "a term can't come straight after the position of --at: repeat --at for each position, or put the terms first",
    )
  }

  // This comes second, since the term that's beside a file may have been meant as a position.
  if not options.terms.is_empty() and options.file is not none {
    fail cli.invalid("findrule", "give the terms or --file, but not both")
  }

  options
}

// `words` is a command line that `cli.read` has accepted, so each --at has its position, and no
// option's value looks like an option.
fn has_term_after_position(words: [Text]) -> Bool {
  for at, word in words {
    if word == "--" { break }
    is_position = word.starts_with("--at=") or words.get(at - 1) == "--at"
    if is_position and words.get(at + 1) is some(next) and is_operand(next) { return true }
  }

  false
}

// A negative number starts with a dash too, but not with two, or with a dash and a letter.
fn is_operand(word: Str) -> Bool {
  not (word.bytes is ['-', second, ..] and (second == '-' or second.is_letter()))
}

// Bytes that aren't UTF-8 become replacement characters, which no term can contain.
fn read_text(options: Options) -> Text {
  if not options.terms.is_empty() { return options.terms.join(" ") }
  var text = ""
  io.reader_or_stdin(options.file?.path()).each_line(line => text.add("{line.utf8_lossy()}\n"))
  text
}

fn complain(exit_code: u8, message: Str) -> u8 {
  io.report(exit_code, "findrule: {system.unquoted_line(message)}")
}

// Returns false if any line doesn't give what was asked for.
fn print_earlier_terms(answer: Answer, options: Options) -> Bool {
  var is_complete = true
  for index, earlier in earlier_terms(answer, options.back) {
    position = index + options.first - options.back
    if not print_earlier_term(position, earlier, options.modulus) { is_complete = false }
  }

  is_complete
}

fn print_earlier_term(position: Int, earlier: Earlier, modulus: Modulus?) -> Bool {
  match earlier {
    :known(term) => {
      if modulus is some(given) {
        return print_remainder(position, given.divide(term.numerator, term.denominator), given)
      }

      Console.print("a({position}) = {term}")
    }
    :blocked(stop) => print_blocked(position, stop)
    :behind_opening =>
      Console.print("a({position}) isn't predicted: the irregular opening breaks the rule")
  }

  earlier is :known(_)
}

// Prints the requested terms in order of position, each just once. Returns false if any line
// doesn't give what was asked for.
fn print_later_terms(answer: Answer, next_position: Int, options: Options) -> Bool {
  proved require covers_every_position(answer)

  var forecast = Forecast(answer, options.modulus), is_complete = true
  end = next_position + options.next
  for position in next_position..end {
    if not print_term(edit forecast, position, :next) { is_complete = false }
  }

  var distant = options.at.filter(position => position >= end).sorted()
  distant.dedup()
  for position in distant {
    if not print_term(edit forecast, position, :at) { is_complete = false }
  }

  is_complete
}

// Returns false if the line doesn't give what was asked for.
fn print_term(edit forecast: Forecast, position: Int, request: Request) -> Bool {
  claim forecast.answer == old forecast.answer
  claim if old forecast.modulus is none {
    if result {
      any term: Fraction {
        io.printed() == "a({position}) = {term}\n"
          and if is_stepped(rule_for(forecast.answer, position), position, request) {
            reaches(rule_for(forecast.answer, position), position, term)
          }
      }
    } else {
      request == :at and io.printed() == "a({position}) isn't predicted: it's out of reach\n"
        or any stop: Int {
          is_blocked(rule_for(forecast.answer, position), position, stop)
            and io.printed()
              == "a({position}) isn't predicted: the rule divides by zero at n = {stop}\n"
        }
    }
  }

  {
    if copy forecast.modulus is some(modulus) {
      return print_remainder(position, forecast.remainder_at(position, request), modulus)
    }

    term = forecast.term_at(position, request)
    Console.print("a({position}) = {term}")
    true
  } catch e {
    match e {
      Undetermined { position: stop } => print_blocked(position, stop)
      OutOfReach {} => Console.print("a({position}) isn't predicted: it's out of reach")
    }

    false
  }
}

fn print_blocked(position: Int, stop: Int) {
  Console.print("a({position}) isn't predicted: the rule divides by zero at n = {stop}")
}

fn print_remainder(position: Int, remainder: Integer?, modulus: Modulus) -> Bool {
  if remainder is some(number) {
    Console.print("a({position}) = {number} (mod {modulus})")
  } else {
    Console.print("a({position}) has no remainder modulo {modulus}")
  }

  remainder is not none
}

fn run(sequence: Sequence, options: Options) -> u8 {
  proved require sequence.step == 1

  // A term is predicted only by the answer that the search found, and that the report states.
  claim before print_term(forecast, _, _) {
    any search.search(searched, _) returned :found(answer) {
      searched == sequence and forecast.answer == answer and report.answer_found(answer) called
    }
  }

  claim before earlier_terms(used, _) {
    any search.search(searched, _) returned :found(answer) {
      searched == sequence and used == answer and report.answer_found(answer) called
    }
  }

  term_count = sequence.terms.size
  next_position = sequence.position(term_count)
  if options.at.any(position => position < next_position) {
    return complain(bad_input, "--at has to be after the given terms, so {next_position} or more")
  }

  spare_count = if options.hold is some(count) {
    Int(count)
  } else {
    search.default_spare_count(term_count)
  }

  match search.search(sequence, spare_count) {
    :found(answer) => {
      Console.print(report.answer_found(answer))
      has_earlier = print_earlier_terms(answer, options)
      has_later = print_later_terms(answer, next_position, options)
      if has_earlier and has_later { 0 } else { term_undetermined }
    }
    :no_rule(near_miss) => {
      Console.print(report.no_rule(sequence, spare_count, near_miss))
      no_rule
    }
    :too_few(needed) => {
      Console.print(report.too_few(term_count, spare_count, needed))
      too_few_terms
    }
  }
}

fn main() -> u8 {
  options = read_options() catch e { return cli.report(e) }
  text = read_text(options) catch e { return complain(bad_input, "{e}") }
  terms = input.parse_terms(text) catch e { return complain(bad_input, e.message()) }
  run(Sequence { first: options.first, terms }, options)
}
