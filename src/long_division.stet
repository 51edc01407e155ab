// Long division, in numbers of any size.
part proofs/long_division

import big { Integer, power }
import ./arithmetic { value }
import ./digits { Base, Digit }
import ./divisors
import ./repeating { divides, nines, read_from }

// A fraction between 0 and 1.
pub data Fraction { numerator: Integer, denominator: Integer }
  where numerator.sign() > 0 and numerator.compare(denominator) < 0

// The remainder that's divided to give each digit, and then the one that's left at the end.
pub data Working { digits: List<Digit>, remainders: List<Integer> }

// The fraction that repeats this ring, in lowest terms. All zeros would be 0, and all nines 1.
pub fn Fraction.behind(ring: [Digit], base: Base) -> Fraction {
  require ring.any(digit => digit > 0), ring.any(digit => digit < base - 1)

  var numerator = Integer.from_int(0)
  for digit in ring { numerator = numerator.mul_int(base).add_int(digit) }
  denominator = Integer.from_int(base).pow(ring.size).sub_int(1)
  Fraction { numerator, denominator }.in_lowest_terms()
}

// Works out the first `size` digits after the point.
pub fn Fraction.divide(self, base: Base, size: Size) -> Working {
  claim result.digits.size == size and result.is_of(self, base)

  var working = Working { digits: [], remainders: [@numerator] }
  for seat in 0..size {
    invariant working.digits.size == seat and working.is_of(self, base)

    division = divided(working.remainders[seat].mul_int(base), @denominator)
    prove 0 <= division.quotient.value() < base
    working.digits.push(division.quotient.to_int() else panic("a digit is below the base"))
    working.remainders.push(division.remainder)
  }

  working
}

// The seats at which the remainder being divided is this multiple of the numerator.
pub fn Working.starts_of(self, multiplier: Digit) -> List<Size> {
  require @remainders.size > @digits.size
  claim every seat in result { seat < @digits.size }
  claim every seat in 0..@digits.size {
    result.has(seat) == (@remainders[seat].value() == multiplier * @remainders[0].value())
  }

  wanted = @remainders[0].mul_int(multiplier)
  List
    .filled_by(@digits.size, seat => Size(seat))
    .filter(seat => @remainders[seat].compare(wanted) == 0)
}

pub fn Fraction.in_lowest_terms(self) -> Fraction {
  claim result.numerator.value() * @denominator.value()
    == @numerator.value() * result.denominator.value()

  common = divisors.common_divisor(@denominator, @numerator)
  Fraction {
    numerator: divided(@numerator, common).quotient,
    denominator: divided(@denominator, common).quotient,
  }
}

fn divided(number: Integer, divisor: Integer) -> big.Division {
  proved require divisor.value() > 0
  claim 0 <= result.remainder.value() < divisor.value()
  claim number.value() == result.quotient.value() * divisor.value() + result.remainder.value()

  number.div_rem_floor(divisor) else panic("the divisor isn't zero")
}

// The fraction is this ring, repeated for ever after the point.
pub spec fn Fraction.repeats(self, base: Int, ring: [Digit]) -> Bool {
  repeating.repeats_in(base, ring, @numerator.value(), @denominator.value())
}

// Each line is true: remainder × base = digit × denominator + next remainder.
pub spec fn Working.is_of(self, fraction: Fraction, base: Int) -> Bool {
  @remainders.size == @digits.size + 1
    and @remainders[0].value() == fraction.numerator.value()
    and arithmetic.is_in_base(base, @digits)
    and (every remainder in @remainders { 0 <= remainder.value() < fraction.denominator.value() })
    and every seat, digit in @digits {
      @remainders[seat].value() * base
        == digit * fraction.denominator.value() + @remainders[seat + 1].value()
    }
}
