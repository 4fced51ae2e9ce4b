test "a number is huge only past a million digits, and soon past them" {
  power = Integer.from_int(10).pow(1_000_000)
  expect not is_huge(power.sub_int(1))
  expect is_huge(power.mul_int(-2))
}
