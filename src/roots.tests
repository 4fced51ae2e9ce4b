import big { Integer }
import random
import ./samples { polynomial_of }

// Multiplies by slope*n - constant.
fn times(polynomial: Polynomial, slope: Int, constant: Int) -> Polynomial {
  zero: List<Integer> = [Integer.from_int(0)]
  raised = zero + polynomial.coefficients
  kept = polynomial.coefficients + zero
  Polynomial {
    coefficients: List.filled_by(kept.size, power => {
      raised[power].mul_int(slope).sub(kept[power].mul_int(constant))
    }),
  }
}

test "finds the first planted root, among repeated, fractional and complex ones" (seed: u64) {
  var rng = random.new(seed)
  after = rng.between(-20, 20)
  step = rng.between(1, 2)
  centers: List<Int> = [after, rng.below(1 << 40), rng.below(1 << 61)]

  // The zero at the top is as in a rule whose other multipliers have a higher power of n.
  var polynomial = polynomial_of([rng.between(1, 9), rng.between(-1, 1), 1, 0])
  var roots = List<Int>()
  if rng.chance(0.5) { polynomial = polynomial_of([-3]) }
  for _ in 0..rng.below(8) {
    near = centers[rng.below(3)] + rng.between(-2, 3)
    if rng.chance(0.6) {
      roots.push(near)
      polynomial = times(polynomial, 1, near)
    } else {
      polynomial = times(polynomial, 3, 3 * near + rng.between(1, 2))
    }
  }

  for last in [after, after + 2, max(after, centers[1]), Int.max_value()] {
    expect first_root(polynomial, after, last, step)
      == roots.filter(root => after < root <= last and (root - after) % step == 0).min()
  }
}

test "the search goes from a negative position to the last one" {
  polynomial = times(polynomial_of([1]), 1, Int.max_value())
  expect first_root(polynomial, -5, Int.max_value(), 2) == Int.max_value()
  expect first_root(polynomial, -4, Int.max_value(), 2) is none
}
