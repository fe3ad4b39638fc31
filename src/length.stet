// Branch lengths as exact decimals. In floating point, 0.1 + 0.2 would distort the tree.
import big

// Without a limit, adding 1e-999999999 to 1 would need a billion digits. This one is far beyond
// any floating-point format that a tree could have come from.
pub const max_exponent = 9999

type Exponent = Int where -max_exponent <= it <= max_exponent

// The number digits * 10^exponent.
pub type Length { digits: big.Integer, exponent: Exponent }

pub table Problem | message: Str {
  not_a_number    | "expected a branch length, such as 0.25 or 1e-3"
  out_of_range    | "a branch length can't have over 9999 decimal places, or an exponent over 9999"
}

// The length as a whole number of the smallest unit that any length can have.
pub spec fn Length.value(self) -> Int { @digits.value() * 10.power(@exponent + max_exponent) }

// Reads a number such as 12, -0.5, .5 or 2.5E-7.
pub fn parse(text: Str) -> Length {
  lower = text.lower_ascii()
  (mantissa, power) = lower.cut('e')
  (whole, after_point) = mantissa.cut('.')
  fraction = after_point else ""
  if not fraction.bytes.all(byte => byte.is_digit()) { fail Problem.not_a_number }

  digits = parse_integer("{whole}{fraction}")
  shift =
    parse_integer(power else "0").sub_int(fraction.size).to_int() else fail Problem.out_of_range
  Length { digits, exponent: Exponent.of(shift) else fail Problem.out_of_range }
}

fn parse_integer(text: Str) -> big.Integer {
  big.Integer.parse_decimal(text, max_digits: text.size) else fail Problem.not_a_number
}

// The sum has as many decimal places as the more precise of the two.
pub fn Length.plus(self, other: Length) -> Length {
  claim result.value() == @value() + other.value()

  exponent = min(@exponent, other.exponent)
  Length { digits: @digits_at(exponent).add(other.digits_at(exponent)), exponent }
}

// Whether the two are the same number, however they're written.
pub fn Length.equals(self, other: Length) -> Bool {
  exponent = min(@exponent, other.exponent)
  @digits_at(exponent) == other.digits_at(exponent)
}

fn Length.digits_at(self, exponent: Exponent) -> big.Integer {
  require exponent <= @exponent
  claim result.value() * 10.power(exponent + max_exponent) == @value()

  factor = big.Integer.from_int(10).pow(@exponent - exponent)
  proof powers_agree(@exponent - exponent)
  proof power_of_sum(10, @exponent - exponent, exponent + max_exponent)
  @digits.mul(factor)
}

// The claims of `big` use a definition of powers that's separate from the prelude's.
proof fn powers_agree(n: Int) { claim big.power(10, n) == 10.power(n) }

// Writes every digit, with no exponent.
pub fn Length.text(self) -> Text {
  if @exponent >= 0 { return @digits_at(0).decimal() }

  places = -@exponent
  sign = if @digits.negative { "-" } else { "" }
  padded = @digits.magnitude.decimal().pad_start(places + 1, '0')
  point = padded.size - places
  "{sign}{padded[..point]}.{padded[point..]}"
}
