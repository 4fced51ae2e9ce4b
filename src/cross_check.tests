import random
import ./drawn { draw_sparse }
import ./fit { Shape }
import ./samples { rule_of, sequence_of }

// Judges the rule lead*a(n) = multiplier*a(n-2), from a(2) on.
fn is_checked(lead: Int, multiplier: Int, terms: Str) -> Bool {
  rule = rule_of([lead], [[0], [multiplier]])
  reduced = Reduced(sequence_of(terms))
  is_cross_checked(Sketch.of(rule, Shape { order: 2, degree: 0 }, reduced.field), reduced)
}

test is_checked {
  5, 7, "5 0 7"        => false
  5, 7, "5 0 7 0"      => false
  5, 7, "25 0 35 0 49" => true
  5, 7, "5 10 7 14"    => true
  1, 0, "3 1 0"        => true
}

test "a rule isn't refused because a prime hides its terms" {
  prime = Reduced(sequence_of("1 0 1 0 1")).field.prime
  terms = "{prime} 0 {prime} 0 {prime}"
  expect is_checked(1, 1, terms)
}

test "the sweep refuses only rules that elimination refuses" {
  set_time_limit(120s)
  var rng = random.new(1), refused_count = 0
  for _ in 0..100 {
    reduced = Reduced(draw_sparse(edit rng, rng.between(20, 50)))
    for _ in 0..10 {
      shape = Shape { order: rng.between(1, 7), degree: rng.below(6) }
      for rule in sketch.sketch(reduced, shape).rules {
        if not can_miss_just_one(reduced, rule.start, spans_in_use(rule)) { continue }
        refused_count += 1
        equations = equations_in_use(rule, reduced)
        expect not can_spare_each(equations, rule.columns_in_use().size, reduced.field)
      }
    }
  }

  expect refused_count >= 20
}
