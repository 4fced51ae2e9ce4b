import ./samples { rule_of, sequence_of }

fn fibonacci(start: Size) -> Recurrence { Recurrence { ..rule_of([1], [[1], [1]]), start } }

// (n - 3)*a(n) = (n - 3)*a(n-1), which says nothing about a(3).
fn silent_at_three() -> Recurrence { rule_of([-3, 1], [[-3, 1]]) }

test "the check finds the first term that a rule doesn't give" {
  expect fibonacci(2).first_miss(sequence_of("1 1 2 3 5 8")) is none
  expect fibonacci(2).first_miss(sequence_of("1/2 1/3 5/6 7/6 2")) is none
  expect fibonacci(2).first_miss(sequence_of("1 1 2 3 5 9")) == 5
  expect fibonacci(2).first_miss(sequence_of("9 1 2 3 5 9")) == 2
  expect fibonacci(3).first_miss(sequence_of("9 1 2 3 5 8")) is none
}

test "each multiplier goes with its own earlier term, at the position being given" {
  // (n + 1)*a(n) = n^2*a(n-1) - 2*a(n-2)
  rule = rule_of([1, 1], [[0, 0, 1], [-2]])
  expect rule.term_after(5, sequence_of("99 1/3 1/2").terms) == Fraction.parse("71/36")
  expect rule.first_miss(sequence_of("1/3 1/2 71/36", first: 3)) is none
  expect rule.first_miss(sequence_of("1/3 1/2 71/36", first: 0)) == 2
}

test "0 = 0 gives no term" {
  expect silent_at_three().first_miss(sequence_of("7 7 7 7 7")) == 3
  expect silent_at_three().term_after(3, sequence_of("7").terms) is none
}
