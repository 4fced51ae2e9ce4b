import ./samples { sequence_of }

fn expect_same_as_fit(terms: Str) {
  sequence = sequence_of(terms)
  var screen = Screen(sequence)
  for order in 0..=min(3, sequence.terms.size) {
    for degree in 0..=3 {
      shape = Shape { order, degree }
      holds_from = fit.fit(sequence, shape).holds_from
      expect screen.holds_from(shape) == holds_from
      for start in holds_from..sequence.terms.size { expect screen.may_hold_after(shape, start) }
    }
  }
}

test "agrees with exact fitting on sequences that have rules" {
  expect_same_as_fit(
    each(
      "7 0 7 1 1 2 3 5 8 13 21 34 55 89 144",
      "1 1 2 5 14 42 132 429 1430 4862 16796 58786",
      "-2 -1 0 6 48 360 2880 25200 241920 2540160",
      "0 1 3/2 11/6 25/12 137/60 49/20 363/140 761/280 7129/2520 7381/2520",
      "3 1 4 1 5 9 2 6 0 0 0 0 0 0",
    )
  )
}

// With so few values, equations often hold by chance.
table Term | text: Str {
  zero     | "0"
  one      | "1"
  minus    | "-1"
  half     | "1/2"
}

type Terms = List<Term> where it.size <= 20

test "agrees with exact fitting on any short list" (terms: Terms) {
  expect_same_as_fit(terms.map(term => term.text).join(" "))
}

test "a shape is ruled out just where it would have to give an irregular term" {
  var screen = Screen(sequence_of("7 0 7 1 1 2 3 5 8 13 21"))
  start = each(2..11)
  expect screen.may_hold_after(Shape { order: 2, degree: 0 }, start) == (start >= 4)
}

test "agrees with exact fitting on terms that are built from another list's prime" {
  prime = Screen(sequence_of("5 0 7 2")).reduced.field.prime
  expect_same_as_fit(each("5 {prime} 7 2", "5 1/{prime} 7 2"))
}
