import ./fraction { Fraction }
import ./samples { modulus_of }

fn remainder_of(term: Str, modulus: Str) -> Text {
  value = Fraction.parse(term) else panic("the sample is a fraction")
  remainder = modulus_of(modulus).divide(value.numerator, value.denominator) else return "none"
  "{remainder}"
}

test remainder_of {
  "-1/2", "7"                     => "3"
  "-14", "7"                      => "0"
  "0", "2"                        => "0"
  "5/7", "6"                      => "5"
  "1/4", "6"                      => "none"
  "1/6", "6"                      => "none"
  "-1/3", "100000000000000000000" => "33333333333333333333"
}

test "a remainder is the one that trying each number finds" (top: i16, bottom: i8, size: u8) {
  count = Int(size) + 2
  found = modulus_of("{count}").divide(Integer.from_int(top), Integer.from_int(bottom))
  solutions = List.filled_by(count, n => n).filter(n => (n * bottom - top) % count == 0)
  expect found?.to_int() == if solutions.size == 1 { solutions[0] } else { none }
}
