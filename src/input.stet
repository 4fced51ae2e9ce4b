// Reads a list of terms from text.
import ./fraction { Fraction }

pub type InputError =
  | not_a_term(Text)
  | missing_term(count_before: Size)
  | unclear_commas(Text)
  | positions_and_terms

const line_ends = ascii_set("\r\n")

// Terms are separated by white space, a comma or both. Two commas with no term between them are
// refused, because skipping the gap would put every later term at the wrong position.
pub fn parse_terms(text: Str) -> List<Fraction> {
  if is_table(text) { fail InputError.positions_and_terms }
  if word_with_thousands(text) is some(word) { fail InputError.unclear_commas(word) }
  var terms = List<Fraction>()
  entries = text.split(',').list()
  for index, entry in entries {
    if entry.is_blank() and index < entries.size - 1 { fail InputError.missing_term(terms.size) }
    for word in entry.words() {
      terms.push(Fraction.parse(word) else fail InputError.not_a_term(word))
    }
  }

  terms
}

// Read as terms, a table's positions would be woven in with the real ones.
fn is_table(text: Str) -> Bool {
  lines = text.split_in(line_ends).filter(line => not line.is_blank())
  lines.size >= 3 and lines.all(line => line.replace(",", " ").words().count() == 2)
}

// Returns the first word such as 1,024, if the whole list could be read with its commas marking
// thousands. A word such as 8,16 shows that they separate terms, and so does a list with no spaces.
fn word_with_thousands(text: Str) -> Str? {
  if text.words().count() < 2 { return none }
  words = text.words().map(word => word.trim_chars(",")).filter(word => word.has(','))
  if words.all(word => could_be_one_term(word)) { words.first() } else { none }
}

fn could_be_one_term(word: Str) -> Bool {
  Fraction.parse(word.replace(",", "")) is not none and word.split('/').all(number => {
    groups = number.trim_prefix("-").trim_prefix("+").split(',').list()
    groups.size == 1 or (1 <= groups[0].size <= 3 and groups[1..].all(group => group.size == 3))
  })
}

pub fn InputError.message(self) -> Text {
  match self {
    :not_a_term(word) =>
      "\"{word}\" isn't an exact term: write an integer, or a fraction such as -3/4"
    :missing_term(count) => "term {count + 1} is missing: there's nothing before its comma"
    :unclear_commas(word) =>
      "\"{word}\" could be one term or several: remove its commas, or put a space after each"
    :positions_and_terms =>
      "these look like positions and terms: give just the terms, with --first to number them"
  }
}
