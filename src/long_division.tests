import ./cycles { Cycle }

fn fraction_of(numerator: Int, denominator: Int) -> Fraction {
  Fraction { numerator: Integer.from_int(numerator), denominator: Integer.from_int(denominator) }
}

test "a thirteenth keeps its leading zero, and comes back to its numerator" {
  working = fraction_of(1, 13).divide(10, 6)
  expect digits.spell(working.digits) == "076923"
  expect working.remainders == [1, 10, 9, 12, 3, 4, 1].map(number => Integer.from_int(number))
  expect working.starts_of(3) == [4] and working.starts_of(2).is_empty()
}

expect fraction_of(1, 7).divide(10, 12).starts_of(3) == [1, 7]
expect fraction_of(4991, 32767).in_lowest_terms() == fraction_of(23, 151)
expect fraction_of(1, 29).in_lowest_terms() == fraction_of(1, 29)

test "a division is exact however large its numbers are" {
  ring = "0123456789ABCDEF".repeat(5)
  fraction = Fraction {
    numerator: Integer.parse_radix(ring, 16, ring.size) else panic("it's a number"),
    denominator: Integer.from_int(16).pow(ring.size).sub_int(1),
  }

  expect digits.spell(each(fraction, fraction.in_lowest_terms()).divide(16, ring.size).digits)
    == ring
}

test "a ring of any length leads back to its fraction" {
  (base, numerator, denominator) = each((10, 2, 7), (10, 1, 97), (12, 5, 131), (16, 3, 239))
  ring = Cycle.new(numerator, denominator, base).digits
  expect Fraction.behind(ring, base) == fraction_of(numerator, denominator)
}
