import ./model_length { Number }

fn sum(first: Str, second: Str) -> Text { parse(first).plus(parse(second)).text() }

test "sums are exact, and keep their decimal places" {
  expect sum("0.1", "0.2") == "0.3"
  expect sum("1.50", "2.5") == "4.00"
  expect sum("1e-3", "2E+2") == "200.001"
  expect sum("1e3", "2e3") == "3000"
  expect sum(".5", "+5.") == "5.5"
  expect sum("-0.25", "0.2") == "-0.05"
  expect sum("-0.25", "0.25") == "0.00"
  expect sum("99999999999999999999", "1e-20") == "99999999999999999999.00000000000000000001"
  expect sum("1e9999", "1e-9999") == "1{"0".repeat(9999)}.{"0".repeat(9998)}1"
}

test "what isn't a number is refused" {
  text = each("", ".", "-", "e5", "1e", "1e1.5", "1.2.3", ".-5", "--1", "1_0", "0x1", "nan", "inf")
  expect parse(text) fails :not_a_number
}

test "an exponent that's out of range is refused" {
  expect parse(each("1e10000", "0.1e-9999", "1e-99999999999999999999")) fails :out_of_range
}

test "a length reads back as the same number" (digits: Int, exponent: i8) {
  written = parse("{digits}e{exponent}")
  expect parse(written.text()).equals(written)
  expect not written.plus(parse("1e-200")).equals(written)
}

test "a sum is the model's, however its parts are spelled" (first: Number, second: Number) {
  expect sum(first.text(), second.text()) == model_length.joined_text(none, [first, second])
}
