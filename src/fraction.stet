// Exact fractions of any size.
import big { Integer }

// Always in lowest terms with a positive denominator, so `==` compares values.
pub type Fraction { pub readonly numerator: Integer, pub readonly denominator: Integer }
  claim @denominator.value() > 0

Fraction is Equal

pub fn Fraction.whole(take number: Integer) -> Fraction {
  Fraction { numerator: number, denominator: Integer.from_int(1) }
}

// Returns none if the denominator is zero.
pub fn Fraction.of(numerator: Integer, denominator: Integer) -> Fraction? {
  claim (result is none) == (denominator.value() == 0)
  claim if result is some(reduced) {
    reduced.numerator.value() * denominator.value()
      == numerator.value() * reduced.denominator.value()
  }

  if denominator.is_zero() { return none }

  // Most sequences are whole numbers, and dividing by 1 would take most of a long forecast's time.
  if denominator.to_int() == 1 { return Fraction { numerator, denominator } }
  common = gcd(numerator, denominator)
  top = divide_exactly(numerator, common)
  bottom = divide_exactly(denominator, common)
  if bottom.negative {
    return Fraction { numerator: top.neg(), denominator: bottom.neg() }
  }

  Fraction { numerator: top, denominator: bottom }
}

// Reads an integer such as -12, or a fraction such as -3/4.
pub fn Fraction.parse(text: Str) -> Fraction? {
  (top, bottom) = text.cut('/')
  numerator = try Integer.parse_decimal(top, max_digits: top.size)
  digits = bottom else return Fraction.whole(numerator)
  Fraction.of(numerator, (try big.Nat.parse_decimal(digits, max_digits: digits.size)).to_integer())
}

pub Fraction is Shown {
  fn text(self) -> Text {
    if @denominator.to_int() == 1 { "{@numerator}" } else { "{@numerator}/{@denominator}" }
  }
}

pub fn gcd(a: Integer, b: Integer) -> Integer { a.magnitude.gcd(b.magnitude).to_integer() }

// Panics unless `divisor` is a nonzero factor of `number`.
pub fn divide_exactly(number: Integer, divisor: Integer) -> Integer {
  claim divisor.value() != 0 and result.value() * divisor.value() == number.value()

  division = number.div_rem_truncated(divisor) else panic("the divisor is zero")
  if not division.remainder.is_zero() { panic("the divisor isn't a factor") }
  division.quotient
}
