test "the common divisor is the greatest" (one: u32, other: u32) {
  expect common_divisor(Integer.from_int(one), Integer.from_int(other))
    == Integer.from_int(Int(one).gcd(other))
}
