// The command: reads the terms, runs the search, and chooses the exit code.
import cli
import io
import system
import ./hindcast { earlier_terms }
import ./input
import ./options { Options, read_options }
import ./predictions { print_earlier_terms, print_later_term, print_later_terms }
import ./report
import ./search
import ./sequence { Sequence }

const no_rule: u8 = 1
const bad_input: u8 = 2
const too_few_terms: u8 = 3
const term_not_given: u8 = 4

fn complain(message: Str) -> u8 {
  io.report(bad_input, "findrule: {system.unquoted_line(message)}")
}

fn run(sequence: Sequence, options: Options) -> u8 {
  proved require sequence.step == 1

  // A term is predicted only by the answer that the search found, and that the report states.
  claim before print_later_term(forecast, _, _) {
    any search.search(searched, _) returned :found(answer) {
      searched == sequence and forecast.answer == answer and report.answer_found(answer) called
    }
  }

  claim before earlier_terms(used, _) {
    any search.search(searched, _) returned :found(answer) {
      searched == sequence and used == answer and report.answer_found(answer) called
    }
  }

  term_count = sequence.terms.size
  spare_count = if options.hold is some(count) {
    Int(count)
  } else {
    search.default_spare_count(term_count)
  }

  match search.search(sequence, spare_count) {
    :found(answer) => {
      Console.print(report.answer_found(answer))
      has_earlier = print_earlier_terms(answer, options)
      has_later = print_later_terms(answer, sequence.position(term_count), options)
      if has_earlier and has_later { 0 } else { term_not_given }
    }
    :no_rule(near_miss) => {
      Console.print(report.no_rule(sequence, spare_count, near_miss))
      no_rule
    }
    :too_few(needed) => {
      Console.print(report.too_few(term_count, spare_count, needed))
      too_few_terms
    }
  }
}

fn main() -> u8 {
  options = read_options() catch e { return cli.report(e) }
  text = options.read_text() catch e { return complain("{e}") }
  terms = input.parse_terms(text) catch e { return complain(e.message()) }
  sequence = Sequence { first: options.first, terms }
  if options.complaint_for(sequence) is some(message) { return complain(message) }
  run(sequence, options)
}
