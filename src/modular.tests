import big { Nat }

fn drawn(seed: u64) -> Modulus {
  var rng = random.new(seed)
  Modulus.draw(edit rng)
}

// The smallest and the largest prime of 61 bits, and one between them.
fn moduli(seed: u64) -> List<Modulus> {
  [Modulus((1 << 60) + 33), Modulus((1 << 61) - 1), drawn(seed)]
}

test "arithmetic agrees with that of wider numbers" (seed: u64) {
  var rng = random.new(seed)
  for modulus in moduli(seed) {
    prime = i128(modulus.prime)
    values: List<Residue> = [
      0,
      1,
      modulus.prime - 1,
      rng.next() % modulus.prime,
      rng.next() % modulus.prime,
    ]
    for a in values {
      if a != 0 { expect modulus.multiply(a, modulus.inverse(a)) == 1 }
      for b in values {
        expect i128(modulus.add(a, b)) == (i128(a) + i128(b)) % prime
        expect i128(modulus.subtract(a, b)) == (i128(a) + prime - i128(b)) % prime
        expect i128(modulus.multiply(a, b)) == i128(a) * i128(b) % prime
        expect modulus.dot([a; 100], [b; 100]) == modulus.multiply(modulus.multiply(a, b), 100)
        var row = copy values
        modulus.subtract_multiple(edit row, [b; 5], a)
        expect row == values.map(value => modulus.subtract(value, modulus.multiply(a, b)))
      }
    }
  }
}

test "a number of any size or sign has the same residue as its factors" (
  seed: u64,
  factors: List<Int>,
) {
  for modulus in moduli(seed) {
    var product = Integer.from_int(1), residue: Residue = 1
    for factor in factors {
      product = product.mul_int(factor)
      residue = modulus.multiply(residue, modulus.of_int(factor))
    }

    expect modulus.of_integer(product) == residue
  }
}

test "a drawn modulus passes Fermat's test, by the library's arithmetic" (seed: u64) {
  prime = drawn(seed).prime
  expect big.pow_mod(Nat.from_u64(41), Nat.from_u64(prime - 1), Nat.from_u64(prime))
    == Nat.from_u64(1)
}

test "primes are told from composites" {
  expect Modulus(each((1 << 60) + 33, (1 << 61) - 1)).is_prime()
  expect not Modulus((1 << 60) + 1).is_prime()

  // This one passes the test for the bases 2, 3 and 5.
  expect not Modulus(800_083_261 * 1_600_166_521).is_prime()
}
