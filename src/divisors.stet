// The greatest common divisor, in numbers of any size.
import big { Integer }
import ./repeating { divides }

// Euclid's algorithm. `big` has one too, but says nothing of its answer that a proof could use.
pub fn common_divisor(take one: Integer, take other: Integer) -> Integer {
  proved require one.value() >= 0, other.value() >= 0
  claim result.value() == euclid((old one).value(), (old other).value())
  claim if (old one).value() > 0 {
    divides(result.value(), (old one).value()) and divides(result.value(), (old other).value())
  }

  claim terminates

  proof euclid_divides_both(one.value(), other.value())
  while one.div_rem_floor(other) is some(division) {
    decreases other.value()
    invariant one.value() >= 0 and other.value() >= 0
    invariant euclid(one.value(), other.value()) == euclid((old one).value(), (old other).value())

    (one, other) = (other, division.remainder)
  }

  one
}

pub spec fn euclid(one: Int, other: Int) -> Int {
  decreases other

  if other <= 0 or one < 0 { one } else { euclid(other, one % other) }
}

proof fn euclid_divides_both(one: Int, other: Int) {
  require one >= 0, other >= 0
  claim if one > 0 or other > 0 {
    divides(euclid(one, other), one) and divides(euclid(one, other), other)
  }

  decreases other

  if other > 0 { euclid_divides_both(other, one % other) }
}
