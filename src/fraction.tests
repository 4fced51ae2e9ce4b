import random

fn reread(text: Str) -> Text {
  Fraction.parse(text).map(number => "{number}") else "refused"
}

test reread {
  "12"    => "12"
  "+12"   => "12"
  "-0"    => "0"
  "-6/8"  => "-3/4"
  "6/3"   => "2"
  "0/7"   => "0"
  "1/0"   => "refused"
  "1/-2"  => "refused"
  "1/2/3" => "refused"
  "1/"    => "refused"
  "0.5"   => "refused"
  "1e3"   => "refused"
  ""      => "refused"
}

test "a term may have any number of digits" {
  digits = "7".repeat(6000)
  expect reread("-1/{digits}") == "-1/{digits}"
  expect reread(digits) == digits
}

test "equal values are the same fraction, which reads back from its text" (
  top: i32,
  bottom: i32,
  scale: i16,
) {
  plain = Fraction.of(Integer.from_int(top), Integer.from_int(bottom))
  scaled = Fraction.of(Integer.from_int(Int(top) * scale), Integer.from_int(Int(bottom) * scale))
  expect scaled == if scale == 0 { none } else { plain }
  if plain is some(number) { expect Fraction.parse("{number}") == plain }
}

fn euclid(a: big.Nat, b: big.Nat) -> big.Nat {
  var larger = a, smaller = b
  while larger.div_rem(smaller) is some(division) {
    larger = smaller
    smaller = division.remainder
  }

  larger
}

type ByteCount = Int where 0 <= it <= 200

// This is what the proof of lowest terms assumes, tried on numbers of up to a thousand digits.
test "the library's gcd is the greatest, so a fraction is in lowest terms" (
  seed: u64,
  sizes: [ByteCount; 3],
  are_negative: [Bool; 2],
) {
  var rng = random.new(seed)
  factor = big.Nat.from_bytes(rng.bytes(sizes[2])).add(big.Nat.from_u64(1))
  [top, bottom] = List.filled_by(2, i => {
    magnitude = big.Nat.from_bytes(rng.bytes(sizes[i])).mul(factor)
    Integer.from_sign_and_magnitude(are_negative[i], magnitude)
  }) else panic("there are two")

  expect gcd(top, bottom) == euclid(top.magnitude, bottom.magnitude).to_integer()
  if Fraction.of(top, bottom) is some(reduced) {
    expect euclid(reduced.numerator.magnitude, reduced.denominator.magnitude).to_u64() == 1
  }
}
