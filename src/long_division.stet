// Long division, in numbers of any size.
import big { Integer }
import ./clues
import ./digits { Base, Digit }

// A fraction between 0 and 1. The finder's own `Fraction` holds only small numbers.
pub data Ratio { numerator: Integer, denominator: Integer }

// The remainder that's divided to give each digit, and then the one that's left at the end.
pub data Working { digits: List<Digit>, remainders: List<Integer> }

// Works out the first `size` digits after the point.
pub fn Ratio.divide(self, base: Base, size: Size) -> Working {
  var working = Working { digits: [], remainders: [@numerator] }
  for seat in 0..size {
    division = divided(working.remainders[seat].mul_int(base), @denominator)
    working.digits.push(division.quotient.to_int() else panic("a digit is below the base"))
    working.remainders.push(division.remainder)
  }

  working
}

// The seats at which the remainder being divided is this multiple of the numerator.
pub fn Working.starts_of(self, multiplier: Digit) -> List<Size> {
  wanted = @remainders[0].mul_int(multiplier)
  List.filled_by(@digits.size, seat => Size(seat)).filter(seat => @remainders[seat] == wanted)
}

pub fn Ratio.in_lowest_terms(self) -> Ratio {
  common = clues.common_divisor(@denominator, @numerator)
  Ratio {
    numerator: divided(@numerator, common).quotient,
    denominator: divided(@denominator, common).quotient,
  }
}

fn divided(number: Integer, divisor: Integer) -> big.Division {
  number.div_rem_floor(divisor) else panic("the divisor isn't zero")
}
