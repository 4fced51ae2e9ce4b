import ./fit { Shape }
import ./polynomial { Polynomial }
import ./recurrence { Recurrence }
import ./samples { polynomial_of, sequence_of }

// Judges the rule lead*a(n) = multiplier*a(n-2), from a(2) on.
fn is_checked(lead: Int, multiplier: Int, terms: Str) -> Bool {
  multipliers: List<Polynomial> = [polynomial_of([0]), polynomial_of([multiplier])]
  rule = Recurrence { lead: polynomial_of([lead]), multipliers, start: 2 }
  reduced = Reduced(sequence_of(terms))
  is_cross_checked(Sketch.of(rule, Shape { order: 2, degree: 0 }, reduced.modulus), reduced)
}

test is_checked {
  5, 7, "5 0 7"        => false
  5, 7, "5 0 7 0"      => false
  5, 7, "25 0 35 0 49" => true
  5, 7, "5 10 7 14"    => true
  1, 0, "3 1 0"        => true
}

test "a rule isn't refused because a prime hides its terms" {
  prime = Reduced(sequence_of("1 0 1 0 1")).modulus.prime
  terms = "{prime} 0 {prime} 0 {prime}"
  expect is_checked(1, 1, terms)
}
