// A sequence modulo a prime that's drawn for it.
//
// The terms look just the same modulo a prime as they do exactly, unless it happens to divide one
// of their determinants. Any fixed prime does that for some plain list. So primes are drawn by a
// hash of the terms: no list can be built to suit its own, and the same list always gets the same
// ones.
import random { Rng }
import sha256
import ./fit { Shape }
import ./prime_field { PrimeField, Residue }
import ./sequence { Sequence }

pub type Reduced {
  pub readonly field: PrimeField,
  pub readonly positions: List<Residue>,
  pub readonly terms: List<Residue>,
} where positions.size == terms.size
  claim @field.bounds(@positions) and @field.bounds(@terms)

pub fn Reduced.new(sequence: Sequence) -> Reduced {
  var reductions = Reductions(sequence)
  reductions.next()
}

// A sequence modulo one prime after another.
pub type Reductions { sequence: read Sequence, rng: Rng }

pub fn Reductions.new(sequence: Sequence) -> Reductions {
  var hash = sha256.Sha256()
  hash.add("{sequence.first} {sequence.step}")
  for term in sequence.terms {
    for number in [term.numerator, term.denominator] {
      hash.add(" {number.sign()} {number.magnitude.bit_length()} ")
      hash.add(number.magnitude.bytes())
    }
  }

  Reductions { sequence, rng: random.new(hash.digest().load_le64(0)) }
}

pub fn Reductions.next(edit self) -> Reduced {
  loop {
    if Reduced.modulo(@sequence, PrimeField.draw(edit @rng)) is some(reduced) { return reduced }
  }
}

// Returns none if the prime divides a denominator.
fn Reduced.modulo(sequence: Sequence, field: PrimeField) -> Reduced? {
  var terms = List<Residue>()
  for term in sequence.terms {
    bottom = field.of_integer(term.denominator)
    if bottom == 0 { return none }
    terms.push(field.multiply(field.of_integer(term.numerator), field.inverse(bottom)))
  }

  positions = List.filled_by(terms.size, index => field.of_int(sequence.position(index)))
  Reduced { field, positions, terms }
}

pub fn Reduced.prefix(self, count: Size) -> Reduced {
  require count <= @terms.size

  Reduced { field: @field, positions: @positions[..count], terms: @terms[..count] }
}

// What each of a shape's coefficients is multiplied by at this index.
pub fn Reduced.equation(self, shape: Shape, index: Int) -> List<Residue> {
  claim @field.bounds(result)

  var factors = List<Residue>()
  for term in reverse @terms[index - shape.order..index + 1] {
    factors.push(term)
    var factor = term
    for _ in 0..shape.degree {
      factor = @field.multiply(factor, @positions[index])
      factors.push(factor)
    }
  }

  factors
}
