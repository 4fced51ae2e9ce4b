// Finds where a polynomial is zero, without trying every position.
import ./polynomial { Polynomial, value_at }

// `sign_changes` counts those along a polynomial's coefficients, once it's shifted to start at n.
// By Budan's theorem, the count falls at each root as n rises, and never goes up.
data Point { n: Int, sign_changes: Int }

fn point_of(polynomial: Polynomial, n: Int) -> Point {
  claim result.n == n

  var shifted = copy polynomial.coefficients
  for settled in 0..shifted.size {
    for power in reverse settled..shifted.size - 1 {
      shifted[power] = shifted[power].add(shifted[power + 1].mul_int(n))
    }
  }

  var signs = shifted.map(value => value.sign()).filter(sign => sign != 0)
  signs.dedup()
  Point { n, sign_changes: signs.size - 1 }
}

// Returns the first root among `after + step`, `after + 2*step` and so on, up to `last`.
// The polynomial mustn't be zero everywhere.
pub fn first_root(polynomial: Polynomial, after: Int, last: Int, step: Int) -> Int? {
  require after <= last, step > 0
  claim if result is some(n) {
    value_at(polynomial.coefficients, n) == 0 and n > after and (n - after) % step == 0
  }

  // There's none up to `low`. The rest is in stretches, of which `ends` has the nearest last.
  var low = point_of(polynomial, after)
  var ends: List<Point> = [point_of(polynomial, last)]
  while ends.pop() is some(high) {
    middle = Int((i128(low.n) + high.n) >> 1)
    if high.sign_changes < low.sign_changes and low.n < middle {
      ends.append([high, point_of(polynomial, middle)])
      continue
    }

    distance = i128(high.n) - after
    if distance > 0 and distance % step == 0 and polynomial.at(high.n).is_zero() { return high.n }
    low = high
  }

  none
}
