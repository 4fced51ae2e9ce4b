fn reread(text: Str) -> Text {
  Fraction.parse(text).map(number => "{number}") else "refused"
}

test reread {
  "12"    => "12"
  "+12"   => "12"
  "-0"    => "0"
  "-6/8"  => "-3/4"
  "6/3"   => "2"
  "0/7"   => "0"
  "1/0"   => "refused"
  "1/-2"  => "refused"
  "1/2/3" => "refused"
  "1/"    => "refused"
  "0.5"   => "refused"
  "1e3"   => "refused"
  ""      => "refused"
}

test "a term may have any number of digits" {
  digits = "7".repeat(6000)
  expect reread("-1/{digits}") == "-1/{digits}"
  expect reread(digits) == digits
}

test "equal values are the same fraction, which reads back from its text" (
  top: i32,
  bottom: i32,
  scale: i16,
) {
  plain = Fraction.of(Integer.from_int(top), Integer.from_int(bottom))
  scaled = Fraction.of(Integer.from_int(Int(top) * scale), Integer.from_int(Int(bottom) * scale))
  expect scaled == if scale == 0 { none } else { plain }
  if plain is some(number) { expect Fraction.parse("{number}") == plain }
}
