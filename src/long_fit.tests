import random
import ./drawn { draw_sequence }
import ./samples { sequence_of }

fn expect_same_as_fit(sequence: Sequence) {
  for order in 0..=4 {
    for degree in 0..=3 {
      shape = Shape { order, degree }
      expect long_fit(sequence, shape) == fit.fit(sequence, shape)
    }
  }
}

test "agrees with exact elimination on drawn sequences" (seed: u64) {
  set_time_limit(120s)
  var rng = random.new(seed)
  expect_same_as_fit(draw_sequence(edit rng, rng.between(6, 24)))
}

// Zeros leave several rules open, and large terms make them take many primes.
test "agrees with exact elimination on large fractions among zeros" (seed: u64) {
  set_time_limit(120s)
  var rng = random.new(seed)
  terms = List.filled_by(rng.between(6, 20), _ => {
    if rng.chance(0.6) { "0" } else { "{rng.next()}/{rng.between(1, 9)}" }
  })

  expect_same_as_fit(sequence_of(terms.join(" "), first: rng.between(-9, 9)))
}
