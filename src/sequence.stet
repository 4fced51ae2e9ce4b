// Terms, and the positions that they stand at.
import ./fraction { Fraction }

// An index counts terms from 0. A position is the n in a(n), as the user numbers them. Positions
// go up by `step`, which is 2 in each strand of two that are woven together.
pub data Sequence { first: Int, step: Int = 1, terms: List<Fraction> }

pub fn Sequence.position(self, index: Int) -> Int { @first + index * @step }

pub fn Sequence.prefix(self, count: Size) -> Sequence {
  require count <= @terms.size

  Sequence { ..self, terms: @terms[..count] }
}

// The index of a strand's first term in the whole sequence.
pub type Offset = Int where 0 <= it <= 1

// How many of a sequence's first `count` terms are in a strand.
pub fn count_in_strand(count: Size, offset: Offset) -> Size { (count + 1 - offset) / 2 }

// `strand` has every other term of `whole`, each at the position that it has there.
pub spec fn is_strand(strand: Sequence, whole: Sequence, offset: Int) -> Bool {
  strand.first == whole.first + offset * whole.step
    and strand.step == 2 * whole.step
    and strand.terms.size == (whole.terms.size + 1 - offset) / 2
    and every index in 0..strand.terms.size {
      strand.terms[index] == whole.terms[2 * index + offset]
    }
}

pub fn Sequence.strand(self, offset: Offset) -> Sequence {
  claim is_strand(result, self, offset)

  terms = List.filled_by(count_in_strand(@terms.size, offset), index => @terms[2 * index + offset])
  Sequence { first: @position(offset), step: 2 * @step, terms }
}
