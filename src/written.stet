// What a scalar holds, as far as money goes.
import ./places { Table }
import ./scaling
import ./tree { Scalar }

pub type Written =
  | number(Number)
  | percentage  // 2.9%
  | word        // waived, or an id such as ch_123
  | price       // $12.50 or JPY500, which is money that we can't read
  | odd         // 1,000 or ${FEE}, which may be an amount that we can't read

// A decimal, with the currency code that's written before or after it, as in "12.50 USD".
pub data Number { digits: Text, code: Text? = none, before: Text = "", after: Text = "" }

pub fn Written.has_currency(self) -> Bool {
  self is :price or (self is :number(number) and number.code is not none)
}

pub spec fn spells(number: Number, text: Str) -> Bool {
  beside = number.before.bytes + number.after.bytes
  scaling.is_plain(number.digits)
    and text.bytes == number.before.bytes + number.digits.bytes + number.after.bytes
    and if number.code is some(code) {
      beside == code.bytes + [' '] or beside == [' '] + code.bytes
    } else {
      beside.size == 0
    }
}

pub fn read(scalar: Scalar, table: Table) -> Written {
  // A number is all of the scalar's text, and has nothing around its decimal but its code.
  claim if result is :number(number) { spells(number, scalar.text) }
  claim if scalar.is_literal() and scaling.is_plain(scalar.text) { result is :number(_) }

  if not scalar.is_literal() { return :odd }
  text = scalar.text
  if read_number(text, table) is some(number) { return :number(number) }
  if text.strip_suffix("%") is some(share) and scaling.is_decimal(share.trim()) {
    return :percentage
  }

  if is_price(text, table) { return :price }
  is_id = text.get(0) is some(first)
    and first.is_letter()
    and text.bytes.all(byte => byte.is_letter() or byte.is_digit() or byte == '_')
  if is_id or not text.bytes.any(byte => byte.is_digit() or byte is '$' | '{') {
    :word
  } else {
    :odd
  }
}

const figure_chars = ascii_set("0123456789.,+- ")

// What's written around a figure, such as the JPY of 1,000 JPY.
pub fn without_figure(text: Str) -> Str { text.trim_chars(figure_chars) }

fn is_price(text: Str, table: Table) -> Bool {
  unit = without_figure(text)
  text.bytes.any(byte => byte.is_digit())
    and (unit is "$" | "€" | "£" | "¥" or table.places.has(unit))
}

fn read_number(text: Str, table: Table) -> Number? {
  if scaling.is_decimal(text) { return Number { digits: text } }
  (first, some(second)) = text.cut(' ') else return none
  if scaling.is_decimal(first) and is_code(second, table) {
    return Number { digits: first, code: second, after: " {second}" }
  }

  if is_code(first, table) and scaling.is_decimal(second) {
    return Number { digits: second, code: first, before: "{first} " }
  }

  none
}

// A table may have codes such as 840, but "1 840" is more likely a number with a space in it.
fn is_code(word: Str, table: Table) -> Bool { table.is_currency(word) and word.to_int() is none }
