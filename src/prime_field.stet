// Arithmetic modulo a prime of 61 bits, in which numbers never grow.
import big { Integer }
import random { Rng }

// It's below its prime. A guard would slow the inner loops, so each function proves that instead.
pub type Residue = u64

type Odd61 = u64 where 1 << 60 < it < 1 << 61

// The numbers below a prime, which the search works with in place of exact ones.
// `reciprocal` is 2^123 / prime, which lets a product be reduced without dividing.
pub type PrimeField { pub readonly prime: Odd61, reciprocal: u64 }
  claim @reciprocal * @prime <= 1 << 123 < (@reciprocal + 1) * @prime

// Each of these numbers is below the prime.
pub spec fn PrimeField.bounds(self, values: [Residue]) -> Bool {
  every value in values { value < @prime }
}

pub spec fn PrimeField.bounds_each(self, vectors: [List<Residue>]) -> Bool {
  every vector in vectors { @bounds(vector) }
}

fn PrimeField.new(prime: Odd61) -> PrimeField {
  PrimeField { prime, reciprocal: u64(1 << 59).div_wide(0, prime).0 }
}

// Each of some 10^16 primes is equally likely.
pub fn PrimeField.draw(edit rng: Rng) -> PrimeField {
  loop {
    candidate = PrimeField((rng.next() >> 3) | (1 << 60) | 1)
    if candidate.is_prime() { return candidate }
  }
}

// The Miller-Rabin test, which no composite below 2^64 passes for all of these bases.
fn PrimeField.is_prime(self) -> Bool {
  bases: [Residue; 12] = [2, 3, 5, 7, 11, 13, 17, 19, 23, 29, 31, 37]
  bases.all(base => @prime % base != 0) and bases.all(base => @passes_for(base))
}

fn PrimeField.passes_for(self, base: Residue) -> Bool {
  proved require base < @prime

  twos = (@prime - 1).trailing_zeros()
  var value = @power(base, (@prime - 1) >> twos)
  if value == 1 { return true }
  for _ in 0..twos {
    if value == @prime - 1 { return true }
    value = @multiply(value, value)
  }

  false
}

pub fn PrimeField.add(self, a: Residue, b: Residue) -> Residue {
  proved require a < @prime, b < @prime
  claim result < @prime

  @fold(a +% b)
}

pub fn PrimeField.subtract(self, a: Residue, b: Residue) -> Residue {
  proved require a < @prime, b < @prime
  claim result < @prime

  @fold(a +% @prime -% b)
}

// This is Barrett's method. The quotient is at most one too low, so the remainder fits in a u64.
pub inline fn PrimeField.multiply(self, a: Residue, b: Residue) -> Residue {
  proved require a < @prime, b < @prime
  claim result < @prime

  low = a *% b
  top = (a.mul_high(b) << 5) | (low >> 59)
  quotient = top.mul_high(@reciprocal)
  proof barrett_is_close(a * b, @prime, @reciprocal, top, quotient)
  @fold(low -% quotient *% @prime)
}

proof fn barrett_is_close(product: Int, prime: Int, reciprocal: Int, top: Int, quotient: Int) {
  require 0 <= product < 1 << 122, 1 << 60 < prime < 1 << 61
  require reciprocal * prime <= 1 << 123 < (reciprocal + 1) * prime
  require top == product / (1 << 59), quotient == top * reciprocal / (1 << 64)
  claim 0 <= product - quotient * prime < 2 * prime

  prove top * (1 << 123) <= top * reciprocal * prime + top * prime
  prove quotient * (1 << 64) * prime <= top * reciprocal * prime
  prove top * reciprocal * prime < (quotient + 1) * (1 << 64) * prime
  prove top * prime <= (1 << 63) * prime
}

// Reduces a number that's below twice the prime. Where the difference wraps, it's the larger one.
fn PrimeField.fold(self, number: u64) -> Residue {
  proved require number < 2 * @prime
  claim result < @prime

  min(number, number -% @prime)
}

// By Fermat's little theorem, this is `value` to the power `prime - 2`.
pub fn PrimeField.inverse(self, value: Residue) -> Residue {
  require value != 0
  proved require value < @prime
  claim result < @prime

  if value == 1 { 1 } else { @power(value, @prime - 2) }
}

pub fn PrimeField.power(self, base: Residue, exponent: u64) -> Residue {
  proved require base < @prime
  claim result < @prime

  var product: Residue = 1, square = base, rest = exponent
  while rest > 0 {
    if rest % 2 == 1 { product = @multiply(product, square) }
    square = @multiply(square, square)
    rest /= 2
  }

  product
}

pub fn PrimeField.of_int(self, number: Int) -> Residue {
  claim result < @prime

  u64(number.floor_mod(Int(@prime)))
}

pub fn PrimeField.of_integer(self, number: Integer) -> Residue {
  claim result < @prime

  var rest: Residue = 0
  for limb in reverse number.magnitude.limbs { rest = rest.div_wide(limb, @prime).1 }
  if number.negative { @subtract(0, rest) } else { rest }
}

// A polynomial's value at n. Its constant comes first.
pub fn PrimeField.evaluate(self, coefficients: [Residue], n: Residue) -> Residue {
  proved require @bounds(coefficients), n < @prime
  claim result < @prime

  var total: Residue = 0
  for coefficient in reverse coefficients { total = @add(@multiply(total, n), coefficient) }
  total
}

pub fn unit_vector(size: Size, at: Size) -> List<Residue> {
  claim every value in result { value <= 1 }

  List.filled_by(size, column => Residue(if column == at { 1 } else { 0 }))
}

// It adds up the two halves of each product, and reduces just once.
pub fn PrimeField.dot(self, a: [Residue], b: [Residue]) -> Residue {
  require a.size == b.size
  claim result < @prime

  var lows: i128 = 0, highs: i128 = 0
  for index, value in a {
    lows += value *% b[index]
    highs += value.mul_high(b[index])
  }

  prime = i128(@prime)
  u64((((highs % prime) << 64) + lows) % prime)
}

// Most of a search's time is spent here. With one factor for all the products, Shoup's method finds
// each quotient, or one less, by a single multiplication.
pub fn PrimeField.subtract_multiple(
  self,
  edit values: [Residue],
  others: [Residue],
  factor: Residue,
) {
  require values.size == others.size
  proved require @bounds(values), factor < @prime
  claim @bounds(values)

  if factor == 0 { return }
  negated = @subtract(0, factor)
  ratio = negated.div_wide(0, @prime).0
  for index, edit value in values {
    other = others[index]
    quotient = ratio.mul_high(other)
    proof shoup_is_close(negated, other, @prime, ratio, quotient)
    value = @add(value, @fold(negated *% other -% quotient *% @prime))
  }
}

proof fn shoup_is_close(factor: Int, other: Int, prime: Int, ratio: Int, quotient: Int) {
  require 0 <= other < 1 << 64, prime > 0, ratio >= 0
  require ratio * prime <= factor * (1 << 64) < (ratio + 1) * prime
  require quotient == ratio * other / (1 << 64)
  claim 0 <= factor * other - quotient * prime < 2 * prime

  prove quotient * (1 << 64) * prime <= ratio * other * prime < (quotient + 1) * (1 << 64) * prime
}
