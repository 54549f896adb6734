// Turns a decimal into a whole count of minor units. It only moves digits and does no arithmetic,
// so nothing is rounded and no amount is too large.

// How many decimal places a currency has. The most that any has in practice is 30.
pub type Places = Int where 0 <= it <= 30

pub type Refusal = not_a_decimal | too_many_places

// Whether this is a decimal that every reader of YAML or JSON takes the same way, such as -12.50.
// A zero in front is ruled out, because 012 is octal to some of them.
pub fn is_decimal(text: [u8]) -> Bool {
  claim result == is_plain(text)

  digits = if text.size > 0 and text[0] is '-' | '+' { text[1..] } else { text }
  (whole, fraction) = digits.cut('.')
  if whole.size > 1 and whole[0] == '0' { return false }
  if fraction is some(after) {
    after.size > 0 and is_digits(whole) and is_digits(after)
  } else {
    whole.size > 0 and is_digits(whole)
  }
}

fn is_digits(text: [u8]) -> Bool { text.all(byte => byte.is_digit()) }

// What the claims mean by a plain decimal, byte by byte. It shares nothing with `is_decimal`.
pub spec fn is_plain(text: [u8]) -> Bool {
  first = if text.size > 0 and (text[0] == '-' or text[0] == '+') { 1 } else { 0 }
  has_only_digits_and_points = every at in first..text.size {
    has_digit(text, at) or text[at] == '.'
  }

  has_one_point_at_most = every at in 0..text.size {
    every earlier in 0..at { not (text[earlier] == '.' and text[at] == '.') }
  }

  has_zero_in_front = has_digit(text, first + 1) and text[first] == '0'
  has_only_digits_and_points
    and has_one_point_at_most
    and has_digit(text, text.size - 1)
    and not has_zero_in_front
}

spec fn has_digit(text: [u8], at: Int) -> Bool { 0 <= at < text.size and '0' <= text[at] <= '9' }

pub spec fn is_whole(text: [u8]) -> Bool { is_plain(text) and not text.has('.') }

// The number that a text's digits spell, without regard to its sign or its point.
spec fn digits_value(text: [u8]) -> Int {
  claim result >= 0

  last = text.last() else return 0
  before = digits_value(text[..text.size - 1])
  if '0' <= last <= '9' { before * 10 + (Int(last) - 48) } else { before }
}

spec fn signed_value(text: [u8]) -> Int {
  if text.size > 0 and text[0] == '-' { -digits_value(text) } else { digits_value(text) }
}

spec fn written_places(text: [u8]) -> Int {
  if text.find('.') is some(point) { text.size - point - 1 } else { 0 }
}

spec fn times_ten(number: Int, times: Int) -> Int {
  if times <= 0 { number } else { 10 * times_ten(number, times - 1) }
}

pub spec fn fits(text: [u8], places: Int) -> Bool {
  is_plain(text) and written_places(text) <= places
}

// 12.50 is 1250 hundredths, so with 3 places it has to become 1250 times ten.
pub spec fn is_worth(minor: [u8], text: [u8], places: Int) -> Bool {
  written_places(text) <= places
    and signed_value(minor) == times_ten(signed_value(text), places - written_places(text))
}

pub fn to_minor(text: [u8], places: Places) -> List<u8> {
  claim succeeds == fits(text, places)
  claim if succeeds { is_worth(result, text, places) }

  // The result is a whole number, which no reader takes for octal.
  claim if succeeds { is_whole(result) }
  claim if succeeds { result.size > 0 }
  claim if succeeds {
    every at in 0..result.size { '0' <= result[at] <= '9' or (at == 0 and result[at] == '-') }
  }

  if not is_decimal(text) { fail Refusal.not_a_decimal }
  written = if text.find('.') is some(point) { text.size - point - 1 } else { 0 }
  if written > places { fail Refusal.too_many_places }

  var minor = List<u8>()
  if text[0] == '-' { minor.push('-') }
  sign_size = minor.size
  for at, byte in text {
    invariant digits_value(minor) == digits_value(text[..at])
    invariant is_count(minor, sign_size)

    if byte.is_digit() and (byte != '0' or minor.size > sign_size) { minor.push(byte) }
  }

  if minor.size == sign_size { return ['0'] }
  for zeros in 0..places - written {
    invariant signed_value(minor) == times_ten(signed_value(text), zeros)

    minor.push('0')
  }

  minor
}

// A minus sign if `sign_size` is 1, and then digits that don't begin with a zero.
spec fn is_count(text: [u8], sign_size: Int) -> Bool {
  text.size >= sign_size and every at, byte in text {
    if at < sign_size {
      byte == '-'
    } else {
      '0' <= byte <= '9' and (at > sign_size or byte != '0')
    }
  }
}
