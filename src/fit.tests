import ./fraction { Fraction }
import ./samples { polynomial_of, sequence_of }

fn fitted(terms: Str, order: Size, degree: Size) -> List<Recurrence> {
  fit(sequence_of(terms), Shape { order, degree }).rules
}

test "fits constant multipliers to fractions, after an irregular opening" {
  expect fitted("5 5 1/2 -1/3 2/9 -4/27", 1, 0)
    == [Recurrence { lead: polynomial_of([3]), multipliers: [polynomial_of([-2])], start: 3 }]
}

test "fits multipliers that depend on position" {
  expect fitted("1 1 2 5 14 42 132", 1, 1)
    == [Recurrence { lead: polynomial_of([1, 1]), multipliers: [polynomial_of([-2, 4])], start: 1 }]
}

test "a rule starts after the last position at which it would divide by zero" {
  // These are (n - 2)*n!, so (n - 3)*a(n) = n*(n - 2)*a(n-1).
  found =
    fit(sequence_of("-2 -1 0 6 48 360 2880 25200 241920 2540160"), Shape { order: 1, degree: 2 })
  expect found.holds_from == 1
  expect found.rules.map(rule => rule.start) == [4]
}

test "solutions that were adjusted for every term aren't a fit" {
  expect fitted("3 1 4 1", 1, 1).is_empty()
  expect fitted("3 1 4 1 0 0 0 0 0", 1, 1).all(rule => rule.start > 4)
}

type Small = Int where -3 <= it <= 3
type Few = Int where 0 <= it <= 2

test "whatever is fitted gives the terms that it was fitted to" (
  numbers: List<Small>,
  first: Small,
  order: Few,
  degree: Few,
) {
  terms = numbers.map(number => Fraction.whole(Integer.from_int(number)))
  sequence = Sequence { first, terms }
  rules = fit(sequence, Shape { order, degree }).rules
  expect rules.all(rule => rule.first_miss(sequence) is none)
}
