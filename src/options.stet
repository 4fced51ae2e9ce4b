// The command line: what it may say, and where it says that the terms are.
import cli
import io
import ./congruence { Modulus }
import ./sequence { Sequence }

// Finds the rule behind a list of exact terms.
pub data Options {
  // integers or fractions. With none, they're read from --file or standard input
  terms: List<Text>,
  file: cli.File?,      // read the terms from this file
  back: BackCount = 0,  // print this many terms before the given ones
  next: u32 = 0,        // print this many terms after the given ones
  at: List<Int>,        // print the later term at this position
  modulus: Modulus?,    // print the remainders of earlier and later terms modulo M, in their place
  first: i32 = 0,       // the position of the first term
  // how many of the last terms to hold back (default: a fifth, and at least 3)
  hold: SpareCount?,
}

pub Options is cli.Cli {
  terms as "TERM",
  file as "-f --file FILE",
  back as "--back COUNT",
  next as "-n --next COUNT",
  at as "--at POSITION",
  modulus as "--mod M",
  first as "--first POSITION",
  hold as "--hold COUNT"
}

pub type BackCount = Int where 0 <= it <= 1000
pub type SpareCount = u32 where it >= 2, "has to be at least 2"

pub fn read_options() -> Options {
  options = cli.read<Options>("findrule")
  if has_term_after_position(Env.args().map(word => "{word}")) {
    fail cli.invalid(
      "findrule",
      "a term can't come straight after the position of --at: repeat --at for each position, or put the terms first",
    )
  }

  // This comes second, since the term that's beside a file may have been meant as a position.
  if not options.terms.is_empty() and options.file is not none {
    fail cli.invalid("findrule", "give the terms or --file, but not both")
  }

  options
}

// `words` is a command line that `cli.read` has accepted, so each --at has its position, and no
// option's value looks like an option.
fn has_term_after_position(words: [Text]) -> Bool {
  for at, word in words {
    if word == "--" { break }
    is_position = word.starts_with("--at=") or words.get(at - 1) == "--at"
    if is_position and words.get(at + 1) is some(next) and is_operand(next) { return true }
  }

  false
}

// A negative number starts with a dash too, but not with two, or with a dash and a letter.
fn is_operand(word: Str) -> Bool {
  not (word.bytes is ['-', second, ..] and (second == '-' or second.is_letter()))
}

// Bytes that aren't UTF-8 become replacement characters, which no term can contain.
pub fn Options.read_text(self) -> Text {
  if not @terms.is_empty() { return @terms.join(" ") }
  var text = ""
  io.reader_or_stdin(@file?.path()).each_line(line => text.add("{line.utf8_lossy()}\n"))
  text
}

// What's wrong with the options for these terms, if anything.
pub fn Options.complaint_for(self, sequence: Sequence) -> Text? {
  next_position = sequence.position(sequence.terms.size)
  if @at.all(position => position >= next_position) { return none }
  "--at has to be after the given terms, so {next_position} or more"
}
