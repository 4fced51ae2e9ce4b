import random
import ./drawn { draw_confirmed }
import ./samples { rule_of, sequence_of }
import ./trial { Confirmed }

test "each multiplier goes with its own term, at the position of the newest" {
  // (n + 1)*a(n) = n^2*a(n-1) - 2*a(n-2)
  rule = rule_of([1, 1], [[0, 0, 1], [-2]])
  expect term_before(rule, 5, sequence_of("1/2 71/36").terms) == Fraction.parse("1/3")
}

test "only the multiplier of the term that's furthest back is divided by" {
  catalan = rule_of([1, 1], [[-2, 4]])
  expect term_before(catalan, 0, sequence_of("1").terms) == Fraction.parse("-1/2")
  expect term_before(catalan, -1, sequence_of("-1/2").terms) == Fraction.parse("0")

  factorial = rule_of([1], [[0, 1]])
  expect term_before(factorial, 0, sequence_of("1").terms) is none
  expect term_before(factorial, 0, sequence_of("0").terms) is none
}

test "the term that's furthest back is that of the printed equation" {
  expect term_before(rule_of([1], [[2], [0]]), 0, sequence_of("1").terms) == Fraction.parse("1/2")
  expect term_before(rule_of([1], []), -1, []) == Fraction.parse("0")
}

test "solving backward undoes each step of a rule that was found" (seed: u64) {
  var rng = random.new(seed)
  for found in draw_confirmed(edit rng) {
    Confirmed { rule, sequence, .. } = found
    for index in rule.start..sequence.terms.size {
      oldest = index - rule.depth()
      n = sequence.position(index)
      if term_before(rule, n, sequence.terms[oldest + 1..index + 1]) is some(term) {
        expect term == sequence.terms[oldest]
      } else {
        expect rule.multipliers[rule.depth() - 1].at(n).is_zero()
      }
    }
  }
}
