// Works out a list of fractions from their residues modulo more and more primes.
import big { Integer }
import ./integers { floor_divide }
import ./prime_field { PrimeField, Residue }
import ./vector { Vector, lowest_terms }

// Each value is known modulo `product`, which is that of the primes so far.
pub type Reconstruction { product: Integer, values: List<Integer> }

pub fn Reconstruction.new(count: Size) -> Reconstruction {
  Reconstruction { product: Integer.from_int(1), values: List.filled(count, Integer.from_int(0)) }
}

// This is the Chinese remainder theorem. A prime that has been added before adds nothing.
pub fn Reconstruction.add(edit self, residues: [Residue], field: PrimeField) {
  require residues.size == @values.size
  proved require field.bounds(residues)

  product = field.of_integer(@product)
  if product == 0 { return }
  scale = field.inverse(product)
  for index, edit value in @values {
    gap = field.subtract(residues[index], field.of_integer(value))
    value = value.add(@product.mul_int(Int(field.multiply(gap, scale))))
  }

  @product = @product.mul_int(Int(field.prime))
}

// Guesses whole numbers with no common factor that are in the same ratios as the fractions, one of
// which has to be 1. It's right once `product` is over twice the square of each of those numbers.
pub fn Reconstruction.guess(self) -> Vector? {
  limit = @product.magnitude.shr(1).sqrt().to_integer()
  var scale = Integer.from_int(1)
  for value in @values {
    scale = scale.mul(denominator(@nearest_zero(value.mul(scale)), @product, limit))
    if scale.compare(limit) > 0 { return none }
  }

  lowest_terms(@values.map(value => @nearest_zero(value.mul(scale))))
}

fn Reconstruction.nearest_zero(self, number: Integer) -> Integer {
  rest = floor_divide(number, @product).remainder
  if rest.shl(1).compare(@product) > 0 { rest.sub(@product) } else { rest }
}

// The denominator of a fraction that equals `value` modulo `product`, and whose numerator is within
// `limit`. This is Euclid's algorithm, stopped halfway.
fn denominator(value: Integer, product: Integer, limit: Integer) -> Integer {
  var last_top = copy product, top = value.abs()
  var last_bottom = Integer.from_int(0), bottom = Integer.from_int(1)
  while top.compare(limit) > 0 {
    division = floor_divide(last_top, top)
    last_top = replace(edit top, division.remainder)
    last_bottom = last_bottom.add(division.quotient.mul(bottom))
    swap(edit last_bottom, edit bottom)
  }

  bottom
}
