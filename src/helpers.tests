// What several modules' tests share.
import ./digits { Digit }

// Reads digits such as "076923".
pub fn number(text: Str) -> List<Digit> {
  text.bytes.map(byte => Digit(byte.to_digit(16) else panic("not a digit")))
}

// Reads digits with gaps, such as "0.69..".
pub fn partial(text: Str) -> List<Digit?> {
  text.bytes.map(byte => byte.to_digit(16).map(digit => Digit(digit)))
}
