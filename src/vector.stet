// Lists of whole numbers, such as the coefficients of a rule.
import big { Integer }
import ./integers { divide_exactly, gcd }

pub type Vector = List<Integer>

pub fn dot(a: Vector, b: Vector) -> Integer {
  var total = Integer.from_int(0)
  for index, value in a { total = total.add(value.mul(b[index])) }
  total
}

pub fn lowest_terms(vector: Vector) -> Vector {
  var common = Integer.from_int(0)
  for value in vector { common = gcd(common, value) }
  if common.is_zero() { return vector }
  vector.map(value => divide_exactly(value, common))
}
