// Branch lengths as exact decimals. In floating point, 0.1 + 0.2 would distort the tree.
import big

// Without a limit, adding 1e-999999999 to 1 would need a billion digits. This one is far beyond
// any floating-point format that a tree could have come from.
pub const max_exponent = 9999

type Exponent = Int where -max_exponent <= it <= max_exponent

// The number digits * 10^exponent.
pub type Length { digits: big.Integer, exponent: Exponent }

pub table Problem | message: Str {
  not_a_number    | "expected a branch length, such as 0.25 or 1e-3"
  out_of_range    | "a branch length can't have over 9999 decimal places, or an exponent over 9999"
}

// The length as a whole number of the smallest unit that any length can have.
pub spec fn Length.value(self) -> Int { @digits.value() * 10.power(@exponent + max_exponent) }

// The parts of a number's text. In -12.50e3 they're "-12", "50" and "3".
pub spec data Spelling { whole: [u8], fraction: [u8], power: [u8] }

pub spec fn spelling_of(text: [u8]) -> Spelling {
  end = text.find_where(byte => byte is 'e' | 'E') else text.size
  (whole, fraction) = text[..end].cut('.')
  Spelling {
    whole,
    fraction: fraction else [],
    power: if end < text.size { text[end + 1..] } else { ['0'] },
  }
}

// What a text says, in the units of `Length.value`. It's none unless the text is a number whose
// last digit is within `max_exponent` places of the units.
pub spec fn value_written(text: [u8]) -> Int? {
  spelling = spelling_of(text)
  if not every byte in spelling.fraction { '0' <= byte <= '9' } { return none }
  digits = try parsed_int(spelling.whole + spelling.fraction)
  last_place = (try parsed_int(spelling.power)) - spelling.fraction.size
  if not -9999 <= last_place <= 9999 { return none }
  digits * 10.power(last_place + max_exponent)
}

// Reads a number such as 12, -0.5, .5 or 2.5E-7.
pub fn parse(text: Str) -> Length {
  claim succeeds == (value_written(text) is not none)
  claim if succeeds { result.value() == value_written(text) }

  end = text.bytes.find_where(byte => byte is 'e' | 'E') else text.size
  (whole, after_point) = text[..end].cut('.')
  fraction = after_point else ""
  if not fraction.bytes.all(byte => byte.is_digit()) { fail Problem.not_a_number }

  digits = parse_integer("{whole}{fraction}")
  power = parse_integer(if end < text.size { text[end + 1..] } else { "0" })
  shift = power.sub_int(fraction.size).to_int() else fail Problem.out_of_range
  Length { digits, exponent: Exponent.of(shift) else fail Problem.out_of_range }
}

// `big.Integer.parse_decimal` would do, but it claims nothing of a text such as 007.
fn parse_integer(text: Str) -> big.Integer {
  claim succeeds == (parsed_int(text) is not none)
  claim if succeeds { result.value() == parsed_int(text) }

  is_negative = text.starts_with("-")
  digits = if is_negative or text.starts_with("+") { text[1..] } else { text }
  magnitude = big.Nat.parse_decimal(digits, max_digits: digits.size) else fail Problem.not_a_number
  big.Integer.from_sign_and_magnitude(is_negative, magnitude)
}

// The sum has as many decimal places as the more precise of the two.
pub fn Length.plus(self, other: Length) -> Length {
  claim result.value() == @value() + other.value()

  exponent = min(@exponent, other.exponent)
  Length { digits: @digits_at(exponent).add(other.digits_at(exponent)), exponent }
}

// Whether the two are the same number, however they're written.
pub fn Length.equals(self, other: Length) -> Bool {
  claim result == (@value() == other.value())

  exponent = min(@exponent, other.exponent)
  proof @digits_at(exponent).equals_by_value(other.digits_at(exponent))
  @digits_at(exponent) == other.digits_at(exponent)
}

fn Length.digits_at(self, exponent: Exponent) -> big.Integer {
  require exponent <= @exponent
  claim result.value() * 10.power(exponent + max_exponent) == @value()

  factor = big.Integer.from_int(10).pow(@exponent - exponent)
  proof powers_agree(@exponent - exponent)
  proof power_of_sum(10, @exponent - exponent, exponent + max_exponent)
  @digits.mul(factor)
}

// The claims of `big` use a definition of powers that's separate from the prelude's.
proof fn powers_agree(n: Int) { claim big.power(10, n) == 10.power(n) }

// Writes every digit, with no exponent.
pub fn Length.text(self) -> Text {
  if @exponent >= 0 { return @digits_at(0).decimal() }

  places = -@exponent
  sign = if @digits.negative { "-" } else { "" }
  padded = @digits.magnitude.decimal().pad_start(places + 1, '0')
  point = padded.size - places
  "{sign}{padded[..point]}.{padded[point..]}"
}
