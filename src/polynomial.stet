// Polynomials in the position n, with integer coefficients.
import big { Integer }

// The constant comes first, then the coefficient of n, then that of n^2.
pub data Polynomial { coefficients: List<Integer> }

pub spec fn value_at(coefficients: [Integer], n: Int) -> Int {
  if coefficients.size == 0 {
    0
  } else {
    coefficients[0].value() + n * value_at(coefficients[1..], n)
  }
}

pub fn Polynomial.at(self, n: Int) -> Integer {
  claim result.value() == value_at(@coefficients, n)

  var total = Integer.from_int(0)
  for coefficient in reverse @coefficients { total = total.mul_int(n).add(coefficient) }

  total
}

pub fn Polynomial.is_constant(self) -> Bool {
  highest = @coefficients.find_last_where(coefficient => not coefficient.is_zero())
  highest is none or highest == 0
}

pub fn Polynomial.is_zero(self) -> Bool {
  claim result == every coefficient in @coefficients { coefficient.value() == 0 }

  @coefficients.all(coefficient => coefficient.is_zero())
}
