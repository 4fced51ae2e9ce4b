// Terms, and the positions that they stand at.
import ./fraction { Fraction }

// An index counts terms from 0. A position is the n in a(n), as the user numbers them.
pub data Sequence { first: Int, terms: List<Fraction> }

pub fn Sequence.position(self, index: Int) -> Int { @first + index }

pub fn Sequence.prefix(self, count: Size) -> Sequence {
  require count <= @terms.size

  Sequence { ..self, terms: @terms[..count] }
}
