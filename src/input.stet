// Reads a list of terms from text.
import ./fraction { Fraction }

pub type InputError =
  | not_a_term(Text)
  | missing_term(count_before: Size)
  | unclear_commas(Text)
  | positions_and_terms

const line_ends = ascii_set("\r\n")

// Terms are separated by white space, a comma or both. Two commas with no term between them are
// refused, because skipping the gap would put every later term at the wrong position.
pub fn parse_terms(text: Str) -> List<Fraction> {
  if is_table(text) { fail InputError.positions_and_terms }
  if first_unclear_word(text) is some(word) { fail InputError.unclear_commas(word) }
  var terms = List<Fraction>()
  entries = text.split(',').list()
  for index, entry in entries {
    if entry.is_blank() and index < entries.size - 1 { fail InputError.missing_term(terms.size) }
    for word in entry.words() {
      terms.push(Fraction.parse(word) else fail InputError.not_a_term(word))
    }
  }

  terms
}

// Read as terms, a table's positions would be woven in with the real ones.
fn is_table(text: Str) -> Bool {
  lines = text.split_in(line_ends).filter(line => not line.is_blank())
  lines.size >= 3 and lines.all(line => line.replace(",", " ").words().count() == 2)
}

// Returns the first word such as 1,024 or 1,5, if each word with a comma inside could be one
// number. A word such as 4,8,16 shows that commas separate terms, and so does a list with no
// spaces.
fn first_unclear_word(text: Str) -> Str? {
  if text.words().count() < 2 { return none }
  words = text.words().map(word => word.trim_chars(",")).filter(word => word.has(','))
  if words.all(word => could_mark_thousands(word) or could_be_decimal(word)) {
    words.first()
  } else {
    none
  }
}

fn could_be_decimal(word: Str) -> Bool {
  unsigned = word.strip_prefix("-") else word.trim_prefix("+")
  parts = unsigned.split(',').list()
  parts.size == 2 and parts.all(part => not part.is_empty() and part.bytes.all(c => c.is_digit()))
}

fn could_mark_thousands(word: Str) -> Bool {
  Fraction.parse(word.replace(",", "")) is not none and word.split('/').all(number => {
    groups = number.trim_prefix("-").trim_prefix("+").split(',').list()
    groups.size == 1 or (1 <= groups[0].size <= 3 and groups[1..].all(group => group.size == 3))
  })
}

pub fn InputError.message(self) -> Text {
  match self {
    :not_a_term(word) =>
      "\"{word}\" isn't an exact term: write an integer, or a fraction such as -3/4"
    :missing_term(count) => "term {count + 1} is missing: there's nothing before its comma"
    :unclear_commas(word) =>
      "\"{word}\" could be one term or several: remove its commas, or put a space after each. "
        + "If it's a decimal, write it as a fraction, such as 3/2"
    :positions_and_terms =>
      "these look like positions and terms: give just the terms, with --first to number them"
  }
}
