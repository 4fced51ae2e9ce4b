import random
import ./drawn { draw_sequence }
import ./samples { sequence_of }

fn shown(terms: Str, first: Int, count: Size) -> Text {
  :found(answer) = search.search(sequence_of(terms, first), 3) else panic("the sample has a rule")
  words = earlier_terms(answer, count).map(earlier => match earlier {
    :known(term) => "{term}"
    :blocked(stop) => "stop@{stop}"
    :behind_opening => "opening"
  })

  words.join(" ")
}

test "a rule is run backward from the first terms" {
  expect shown("1 1 2 3 5 8 13 21", 1, 4) == "2 -1 1 0"
  expect shown("1 1 2 3 5 8 13 21", 1, 0) == ""
  expect shown("1 1 2 5 14 42 132 429", 0, 3) == "0 0 -1/2"
  expect shown("0 0 0 0 0 0", 0, 2) == "0 0"
}

test "each position of a woven pair goes by its own strand" {
  expect shown("1 1 2 3 4 9 8 27 16 81", 0, 1) == "1/3"
  expect shown("1 1 2 3 4 9 8 27 16 81", -7, 4) == "1/4 1/9 1/2 1/3"
  expect shown("1 0 2 0 4 0 8 0 16 0", 1, 3) == "0 1/2 0"
  expect shown("1 1 1 2 2 4 6 8 24 16 120 32 720 64", 0, 4) == "stop@0 1/4 stop@0 1/2"
}

test "nothing rests on a term that divides by zero" {
  expect shown("1 2 6 24 120 720 5040 40320", 1, 3) == "stop@0 stop@0 1"

  // At n = -1, (n + 1)*a(n) = n*a(n-1) would make a(-2) zero, whatever a(-1) is.
  expect shown("1 1/2 1/3 1/4 1/5 1/6 1/7 1/8", 0, 3) == "stop@0 stop@0 stop@0"

  // a(n) = n*(n + 2)*a(n-1) divides by zero again at n = -2.
  expect shown("1 3 24 360 8640 302400 14515200 914457600 73156608000 7242504192000", 0, 4)
    == "stop@0 stop@0 stop@0 stop@0"
}

test "a term that the equation skips isn't needed" {
  expect shown("1 1 2 3 8 15 48 105 384 945 3840 10395", 0, 5) == "1/3 stop@0 -1 stop@0 1"
}

test "an opening that breaks the rule stops just its own strand" {
  expect shown("9 1 1 2 3 5 8 13 21", 0, 2) == "opening opening"
  expect shown("1 3 3 1 0 0 0 0", 0, 1) == "opening"
  expect shown("7 1 2 1/3 4 1/9 8 1/27 16 1/81 32", 1, 4) == "opening 9 opening 3"
}

test "an opening that meets the equation stops nothing" {
  // Catalan's rule starts after n = -1, where it says that 0 = 0.
  expect shown("0 -1/2 1 1 2 5 14 42 132 429", -2, 2) == "0 0"
  expect shown("1 -1/2 1 1 2 5 14 42 132 429", -2, 2) == "opening opening"
}

test "an earlier term is the same, however many were asked for" (seed: u64) {
  var rng = random.new(seed)
  :found(answer) = search.search(draw_sequence(edit rng, 24), 3) else return
  all = earlier_terms(answer, 12)
  for count in 0..12 { expect earlier_terms(answer, count) == all[12 - count..] }
}
