import random
import ./drawn { carry_on, draw_sequence }
import ./samples { confirmed_in, modulus_of, sequence_of }

fn forecast_of(terms: Str) -> Forecast {
  :found(answer) = search.search(sequence_of(terms), 3) else panic("the sample has a rule")
  Forecast(answer)
}

fn later_term(terms: Str, position: Int) -> Text {
  var forecast = forecast_of(terms)
  "{forecast.term_at(position, :at)}"
}

test later_term {
  "0 1 1 2 3 5 8 13", 8        => "21"
  "0 1 1 2 3 5 8 13", 100      => "354224848179261915075"
  "1 1 2 5 14 42 132 429", 50  => "1978261657756160653623774456"
  "32 -16 8 -4 2 -1", 8        => "1/8"
  "1 3 3 1 0 0 0 0", 9         => "0"
  "1 1 2 3 4 9 8 27 16 81", 20 => "1024"
  "1 1 2 3 4 9 8 27 16 81", 21 => "59049"
}

test "where one strand's rule would divide by zero, that strand stops and the other goes on" {
  var forecast = forecast_of("1/16 1 1/14 2 1/12 4 1/10 8 1/8 16 1/6 32 1/4 64")
  expect "{forecast.term_at(14, :at)}" == "1/2"
  expect forecast.term_at(16, :at) fails Undetermined { position: 16 }
  expect "{forecast.term_at(17, :at)}" == "256"
  expect forecast.term_at(18, :at) fails Undetermined { position: 16 }
}

test "multipliers that depend on position reach 100 million past their own strand's last term" {
  var forecast = forecast_of("1/2 1 1/4 2 1/6 4 1/8 8 1/10 16 1/12 32 1/14 64")
  expect forecast.term_at(100_000_014, :at) fails OutOfReach {}
  expect forecast.term_at(Int.max_value() - 1, :at) fails OutOfReach {}
  expect "{forecast.term_at(17, :at)}" == "256"
}

// Some share a factor with what a drawn rule divides by, at once or later. Others are about 2^64.
const moduli: List<Text> = [
  "2",
  "9",
  "53",
  "1000",
  "1000000007",
  "18446744073709551557",
  "18446744073709551615",
  "18446744073709551616",
  "170141183460469231731687303715884105727",
]

test "a remainder is that of the exact term, whichever others were asked for" (seed: u64) {
  var rng = random.new(seed)
  :found(answer) = search.search(draw_sequence(edit rng, 24), 3) else return
  modulus = modulus_of(moduli[rng.below(moduli.size)])
  var forecast = Forecast(answer, modulus)
  share = if rng.chance(0.5) { 0.02 } else { 0.7 }
  for found in confirmed_in(answer) {
    for offset, term in carry_on(found, 120) {
      if not rng.chance(share) { continue }
      position = found.sequence.position(found.sequence.terms.size + offset)
      expect forecast.remainder_at(position, :at)
        == modulus.divide(term.numerator, term.denominator)
    }
  }
}
