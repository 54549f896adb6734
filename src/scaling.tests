fn minor(text: Str, places: Places) -> Text { to_minor(text, places).utf8_lossy() }

test "the point moves by the currency's places" {
  expect minor("12.50", 2) == "1250"
  expect minor("12.5", 3) == "12500"
  expect minor("12", 2) == "1200"
  expect minor("500", 0) == "500"
  expect minor("0.07", 2) == "7"
  expect minor(".5", 2) == "50"
  expect minor("-0.30", 2) == "-30"
  expect minor("+1.10", 2) == "110"
  expect minor(each("0", "0.00", "-0.0"), 2) == "0"
}

test "amounts that a float or 64 bits would spoil are exact" {
  expect minor("19.99", 2) == "1999"
  expect minor("1.005", 3) == "1005"
  expect minor("123456789012345678901234567890.12", 2) == "12345678901234567890123456789012"
}

test "too many places are refused, even if they are zeros" {
  expect minor(each("12.505", "12.500", "0.001"), 2) fails :too_many_places
  expect minor(each("0.5", "500.00"), 0) fails :too_many_places
}

test "only a plain decimal is read" {
  text =
    each("", "-", ".", "5.", "1.2.3", "1,000", "1_000", "1e3", "012", "0x10", "--1", " 1", "5%")
  expect minor(text, 2) fails :not_a_decimal
}

test "a count that is written as a decimal comes back" (count: i32, places: Places) {
  digits = Int(count).abs().zero_pad(places + 1)
  point = digits.size - places
  sign = if count < 0 { "-" } else { "" }
  fraction = if places == 0 { "" } else { ".{digits[point..]}" }
  expect minor("{sign}{digits[..point]}{fraction}", places) == "{count}"
}
