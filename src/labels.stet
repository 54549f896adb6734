// Reads the entries that say what the numbers in their block are counted in.
import ./names { Name, Vocabulary }
import ./places { Table }
import ./roles { Unit, unit_of }
import ./words

// An entry that may be a label. If it holds a list, `value` is one of the items.
pub data Label {
  key: Str,
  name: read Name,
  value: Str,
  is_in_list: Bool = false,
  is_beside_value: Bool = false,  // The block has the key `value`.
}

// The unit that an entry such as `type: percentage`, `unit: cents` or `is_percent: true` gives to
// the block that it's in.
pub fn Label.unit(self, vocabulary: Vocabulary) -> Unit {
  if @name.ignored.as_label { return :major }
  if @is_set() { return unit_of(@name) }
  by_key = @unit_by_key(vocabulary)
  if @is_in_list { by_key } else { by_key.with_another(unit_by_value(@value, vocabulary.table)) }
}

// As in a JSON schema.
pub fn Label.is_numeric_type(self) -> Bool {
  @name.words is ["type"] and @value.lower_ascii() is "number" | "integer"
}

// These values are labels under any key.
fn unit_by_value(value: Str, table: Table) -> Unit {
  if value == "%" { return :ratio }
  if not (value.get(0) is some(first) and first.is_letter()) { return :major }
  word = value.lower_ascii()
  if words.minor.has(word) { return :minor }
  if words.percent.has(word) { return :ratio }
  if table.spells_listed_pair(value) { :maybe_ratio } else { :major }
}

// Under some keys, any value is read like a key.
fn Label.unit_by_key(self, vocabulary: Vocabulary) -> Unit {
  last = @name.words.last() else return :major
  if last == "pair" { return :maybe_ratio }  // As in `{pair: EUR/USD, price: 1.08}`.

  // In `{name: fee_cents, value: 30}`, the name stands for a key. Elsewhere it may only be a title.
  is_name = last is "name" | "key" or @name.words is ["id"]
  if not is_name and not words.labels.has(last) { return :major }
  said = vocabulary.name(@value)
  if is_name and said.meaning is :ratio { return :maybe_ratio }
  if is_name and not @is_beside_value { return :major }
  if said.words is ["flat", "rate"] and not said.is_minor { :major } else { unit_of(said) }
}

// The 1 of `is_percent: 1` or `in_cents: 1` is a flag, but that of `percent: 1` is a number.
fn Label.is_set(self) -> Bool {
  if @value.lower_ascii() is "true" | "yes" | "y" | "on" { return true }
  if @value != "1" { return false }
  (@name.meaning is not :money and (@name.words.has("is") or @name.words.is_empty()))
    or gives_unit_of_many(@key)
}

// amounts_in_cents is about other numbers, while amount_in_cents holds one itself.
fn gives_unit_of_many(key: Str) -> Bool {
  written = words.split(key).map(word => word.lower_ascii())
  for at in 2..written.size {
    [plural, "in", unit] = written[at - 2..=at] else continue
    singular = plural.strip_suffix("s") else continue
    is_amounts = words.money.has(singular) or words.vague.has(singular)
    if is_amounts and (words.minor.has(unit) or words.percent.has(unit)) { return true }
  }

  false
}
