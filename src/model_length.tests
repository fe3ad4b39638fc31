// Lengths for the model: drawn digit by digit, and added in fixed point. None is read from text.

type Digit = u8 where it <= 9
type WholeDigits = List<Digit> where it.size <= 3
type FractionDigits = List<Digit> where it.size <= 20
type Shift = Int where 0 <= it <= 6

// The most decimal places that a drawn length can have.
const scale = 26

table Sign | text: Str | factor: Int {
  unsigned | ""        | 1
  plus     | "+"       | 1
  minus    | "-"       | -1
}

data Exponent { is_capital: Bool, sign: Sign, is_padded: Bool, shift: Shift }

// Any spelling of a number, such as 007, -.5, +5. or 2.50E-06.
pub data Number { sign: Sign, whole: WholeDigits, fraction: FractionDigits?, exponent: Exponent? }

fn digits_text(digits: [Digit]) -> Text { digits.map(digit => "{digit}").join("") }

fn Number.digits(self) -> List<Digit> { @whole + (@fraction else []) }

pub fn Number.text(self) -> Text {
  var text = @sign.text + if @digits().is_empty() { "0" } else { digits_text(@whole) }
  if @fraction is some(fraction) { text.add(".{digits_text(fraction)}") }
  if @exponent is some(exponent) {
    text.add(if exponent.is_capital { "E" } else { "e" })
    text.add(exponent.sign.text + exponent.shift.zero_pad(if exponent.is_padded { 2 } else { 1 }))
  }

  text
}

// This is negative if the last digit is to the left of the units.
fn Number.places(self) -> Int {
  (@fraction?.size else 0) - (@exponent.map(given => given.sign.factor * given.shift) else 0)
}

fn Number.units(self) -> i128 {
  var units: i128 = 0
  for digit in @digits() { units = units * 10 + digit }
  for _ in @places()..scale { units *= 10 }
  units * @sign.factor
}

// The length of a branch that was `own`, once the lengths `above` it have been joined to it.
pub fn joined_text(own: Number?, above: [Number]) -> Text? {
  var units: i128 = 0, places = 0
  for part in above {
    units += part.units()
    places = max(places, part.places())
  }

  if units == 0 and (own is not none or above.is_empty()) { return own?.text() }
  if own is some(part) {
    units += part.units()
    places = max(places, part.places())
  }

  digits = units.abs().text().pad_start(scale + 1, '0')
  point = digits.size - scale
  sign = if units < 0 { "-" } else { "" }
  fraction = if places > 0 { ".{digits[point..point + places]}" } else { "" }
  "{sign}{digits[..point]}{fraction}"
}
