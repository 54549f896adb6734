// Decides whether a value is a currency's code. The less its key says, the more that takes:
//
// - Under a key that says "currency", any word of the right form is one (`Tracer.source`), and only
//   a number is in question (`is_currency_number`).
// - Under a key that suggests one, such as `unit` or `from`, it has to be known (`possible_code`).
// - Under any other key, it has to be written like a code too (`holds_plain_code`).
part of trace

import ./shapes

// `settlement_currency: 392` means yen, even if the table only has JPY. But 0 and 1 are flags.
fn Tracer.is_currency_number(self, name: Name, number: Str) -> Bool {
  if name.meaning is :money { return false }
  if @vocabulary.table.is_currency(number) { return true }
  is_quantity =
    name.heeded_meaning() is some(:counting) or name.is_minor or name.words.has("currencies")
  number.parse_digits(10) is some(2..=999) and not is_quantity
}

// The known code that a value spells, in any case of letter. A table may have codes such as 400,
// but an amount is never one, or converting 3.92 would state yen to the next run.
fn Tracer.possible_code(self, key: Id, value: Id) -> Text? {
  code = (try @tree.scalar(value)).text.upper_ascii()
  table = @vocabulary.table
  if not table.is_currency(code) { return none }
  is_quantity = code.bytes.all(byte => byte.is_digit())
    and (name_of(@key_names, @tree, key).holds_quantity()
      or shapes.is_currency_key(@tree, table, key))
  if is_quantity { none } else { code }
}

// Whether an entry's scalar, or an item of its list, can only be a code.
fn Tracer.holds_plain_code(self, entry: Entry) -> Bool {
  @tree.items(entry.value).any(item => {
    @possible_code(entry.key, item) is some(code) and is_written_plainly(code, @tree.text(item))
  })
}

// JPY and jpy are, but `all` and `Ron` aren't.
fn is_written_plainly(code: Str, text: Str) -> Bool {
  text == code or (text == text.lower_ascii() and not words.ambiguous_codes.has(text))
}
