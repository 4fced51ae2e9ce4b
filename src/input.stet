// Reads a list of terms from text.
import ./fraction { Fraction }

pub type InputError = not_a_term(Text) | missing_term(count_before: Size)

// Terms are separated by white space, a comma or both. Two commas with no term between them are
// refused, because skipping the gap would put every later term at the wrong position.
pub fn parse_terms(text: Str) -> List<Fraction> {
  var terms = List<Fraction>()
  entries = text.split(',').list()
  for index, entry in entries {
    if entry.is_blank() and index < entries.size - 1 { fail InputError.missing_term(terms.size) }
    for word in entry.words() {
      terms.push(Fraction.parse(word) else fail InputError.not_a_term(word))
    }
  }

  terms
}

pub fn InputError.message(self) -> Text {
  match self {
    :not_a_term(word) =>
      "\"{word}\" isn't an exact term: write an integer, or a fraction such as -3/4"
    :missing_term(count) => "term {count + 1} is missing: there's nothing before its comma"
  }
}
