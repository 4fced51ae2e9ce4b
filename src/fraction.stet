// Exact fractions of any size.
import big { Integer }
import ./integers { divide_exactly, gcd }

// Always in lowest terms with a positive denominator, so `==` compares values.
pub type Fraction { pub readonly numerator: Integer, pub readonly denominator: Integer }
  claim @denominator.value() > 0
  claim if gcd_is_greatest() { is_lowest(@numerator.value(), @denominator.value()) }

// Unlike an Int in an `every`, this can be any size.
pub spec data Factor { value: Int }

pub spec fn is_common_factor(factor: Int, a: Int, b: Int) -> Bool {
  factor > 0 and a % factor == 0 and b % factor == 0
}

pub spec fn is_lowest(numerator: Int, denominator: Int) -> Bool {
  every factor: Factor {
    if is_common_factor(factor.value, numerator, denominator) { factor.value == 1 }
  }
}

// The library doesn't prove this of its gcd, so it's tested here. A proved Euclid's algorithm is
// some seven times slower, and reducing takes most of the time in a long forecast of fractions.
pub spec fn gcd_is_greatest() -> Bool {
  every a: Integer, b: Integer, factor: Factor {
    if b.value() != 0 and is_common_factor(factor.value, a.value(), b.value()) {
      if gcd(a, b) returns common { factor.value <= common.value() }
    }
  }
}

// A factor that was left after dividing by `common` would make a greater one.
proof fn factors_multiply(top: Int, bottom: Int, common: Int, factor: Int) {
  require common > 0, is_common_factor(factor, top, bottom)
  claim is_common_factor(factor * common, top * common, bottom * common)
}

Fraction is Equal

pub fn Fraction.whole(take number: Integer) -> Fraction {
  Fraction { numerator: number, denominator: Integer.from_int(1) }
}

// Returns none if the denominator is zero.
pub fn Fraction.of(numerator: Integer, denominator: Integer) -> Fraction? {
  claim (result is none) == (denominator.value() == 0)
  claim if result is some(reduced) {
    reduced.numerator.value() * denominator.value()
      == numerator.value() * reduced.denominator.value()
  }

  if denominator.is_zero() { return none }

  // Most sequences are whole numbers, and dividing by 1 would take most of a long forecast's time.
  if denominator.to_int() == 1 { return Fraction { numerator, denominator } }
  common = gcd(numerator, denominator)
  top = divide_exactly(numerator, common)
  bottom = divide_exactly(denominator, common)
  prove every factor: Factor {
    if gcd_is_greatest() and is_common_factor(factor.value, top.value(), bottom.value()) {
      factor.value == 1
    }
  } by {
    factors_multiply(top.value(), bottom.value(), common.value(), factor.value)
  }

  if bottom.negative {
    return Fraction { numerator: top.neg(), denominator: bottom.neg() }
  }

  Fraction { numerator: top, denominator: bottom }
}

// Reads an integer such as -12, or a fraction such as -3/4.
pub fn Fraction.parse(text: Str) -> Fraction? {
  // A number that's written plainly is read as just that number, however long it is.
  claim every written: Integer {
    if text == signed_decimal(written.value()) {
      result is some(term) and term.numerator == written and term.denominator.value() == 1
    }
  }

  claim every top: Integer, bottom: big.Nat {
    if text == signed_decimal(top.value()) + "/" + decimal(bottom.value()) {
      if result is some(term) {
        bottom.value() != 0
          and term.numerator.value() * bottom.value() == top.value() * term.denominator.value()
      } else {
        bottom.value() == 0
      }
    }
  }

  (before, after) = text.cut('/')
  numerator = try Integer.parse_decimal(before, max_digits: before.size)
  digits = after else return Fraction.whole(numerator)
  Fraction.of(numerator, (try big.Nat.parse_decimal(digits, max_digits: digits.size)).to_integer())
}

pub Fraction is Shown {
  fn text(self) -> Text {
    claim result
      == signed_decimal(@numerator.value())
        + if @denominator.value() == 1 { "" } else { "/" + decimal(@denominator.value()) }

    if @denominator.to_int() == 1 { "{@numerator}" } else { "{@numerator}/{@denominator}" }
  }
}
