import big { Nat }

fn drawn(seed: u64) -> PrimeField {
  var rng = random.new(seed)
  PrimeField.draw(edit rng)
}

// The smallest and the largest prime of 61 bits, and one between them.
fn fields(seed: u64) -> List<PrimeField> {
  [PrimeField((1 << 60) + 33), PrimeField((1 << 61) - 1), drawn(seed)]
}

test "arithmetic agrees with that of wider numbers" (seed: u64) {
  var rng = random.new(seed)
  for field in fields(seed) {
    prime = i128(field.prime)
    values: List<Residue> = [
      0,
      1,
      field.prime - 1,
      rng.next() % field.prime,
      rng.next() % field.prime,
    ]
    for a in values {
      if a != 0 { expect field.multiply(a, field.inverse(a)) == 1 }
      for b in values {
        expect i128(field.add(a, b)) == (i128(a) + i128(b)) % prime
        expect i128(field.subtract(a, b)) == (i128(a) + prime - i128(b)) % prime
        expect i128(field.multiply(a, b)) == i128(a) * i128(b) % prime
        expect field.dot([a; 100], [b; 100]) == field.multiply(field.multiply(a, b), 100)
        var row = copy values
        field.subtract_multiple(edit row, [b; 5], a)
        expect row == values.map(value => field.subtract(value, field.multiply(a, b)))
      }
    }
  }
}

test "a number of any size or sign has the same residue as its factors" (
  seed: u64,
  factors: List<Int>,
) {
  for field in fields(seed) {
    var product = Integer.from_int(1), residue: Residue = 1
    for factor in factors {
      product = product.mul_int(factor)
      residue = field.multiply(residue, field.of_int(factor))
    }

    expect field.of_integer(product) == residue
  }
}

test "a drawn prime passes Fermat's test, by the library's arithmetic" (seed: u64) {
  prime = drawn(seed).prime
  expect big.pow_mod(Nat.from_u64(41), Nat.from_u64(prime - 1), Nat.from_u64(prime))
    == Nat.from_u64(1)
}

test "primes are told from composites" {
  expect PrimeField(each((1 << 60) + 33, (1 << 61) - 1)).is_prime()
  expect not PrimeField((1 << 60) + 1).is_prime()

  // This one passes the test for the bases 2, 3 and 5.
  expect not PrimeField(800_083_261 * 1_600_166_521).is_prime()
}
