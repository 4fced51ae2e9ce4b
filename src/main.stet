// The command: reads the terms, and prints what it finds.
import cli
import io
import system
import ./input

// Finds the rule behind a list of exact terms.
data Options {
  // integers or fractions. With none, they're read from --file or standard input
  terms: List<Text>,
  file: cli.File?,  // read the terms from this file
} where terms.is_empty() or file is none, "give the terms or --file, but not both"

Options is cli.Cli { terms as "TERM", file as "-f --file FILE" }

const bad_input: u8 = 2

// Bytes that aren't UTF-8 become replacement characters, which no term can contain.
fn read_text(options: Options) -> Text {
  if not options.terms.is_empty() { return options.terms.join(" ") }
  var text = ""
  io.reader_or_stdin(options.file?.path()).each_line(line => text.add("{line.utf8_lossy()}\n"))
  text
}

fn complain(exit_code: u8, message: Str) -> u8 {
  io.report(exit_code, "findrule: {system.unquoted_line(message)}")
}

fn main() -> u8 {
  options = cli.read<Options>("findrule") catch e { return cli.report(e) }
  text = read_text(options) catch e { return complain(bad_input, "{e}") }
  terms = input.parse_terms(text) catch e { return complain(bad_input, e.message()) }
  Console.print("Read {terms.size.with_noun("term")}.")
  0
}
