// What a block's entries say about the numbers in it.
part of trace

type Clues { stated: Statements, neighbors: Neighbors, has_both_sides: Bool }

fn Tracer.clues(self, entries: [Entry], parent: Parent) -> Clues {
  stated = @statements(entries, :skipped)
  neighbors = @neighbors(entries, stated, parent)
  Clues { stated, neighbors, has_both_sides: @has_both_sides(entries) }
}

fn Tracer.statements(self, entries: [Entry], ignored: Ignored) -> Statements {
  var stated = Statements {}, hints = List<(List<Text>, Id)>()
  for entry in entries {
    name = name_of(@key_names, @tree, entry.key)
    if name.ignored.as_key and ignored is :skipped { continue }
    if (scope.qualifier(name) else @implied_qualifier(name, entry)) is some(words) {
      stated.add(words, @stated_by(entry, name, is_plain: words.is_empty()))
    } else if @hinted_qualifier(name, entry) is some(words) {
      hints.push((words, entry.key))
    }
  }

  for (words, key) in hints {
    if not stated.has(words) { stated.add(words, [Source { code: none, at: key }]) }
  }

  stated
}

// A key that doesn't say "currency" still states one if its value is a code, as in `to: EUR`.
fn Tracer.implied_qualifier(self, name: Name, entry: Entry) -> List<Text>? {
  // A count of minor units is no code, or converting 3.92 would state yen to the next run.
  if name.is_minor
      and @tree.items(entry.value)
        .any(item => scaling.is_decimal(@tree.scalar(item)?.text else "")) {
    return none
  }

  if @has_code(entry) { scope.implied_qualifier(name) } else { none }
}

// Whether an entry's scalar, or an item of its list, is plainly a currency's code.
fn Tracer.has_code(self, entry: Entry) -> Bool {
  @tree.items(entry.value)
    .any(item => @may_be_code(entry.key, item) and @is_plainly_code(@tree.text(item)))
}

// A table may have codes such as 400, but an amount is never one.
fn Tracer.may_be_code(self, key: Id, value: Id) -> Bool {
  scalar = @tree.scalar(value) else return false
  table = @vocabulary.table
  if not table.is_currency(scalar.text.upper_ascii()) { return false }
  if not scalar.text.bytes.all(byte => byte.is_digit()) { return true }
  not name_of(@key_names, @tree, key).holds_quantity()
    and not blocks.is_currency_key(@tree, table, key)
}

// JPY and jpy are, but `all` and `Ron` aren't.
fn Tracer.is_plainly_code(self, text: Str) -> Bool {
  code = text.upper_ascii()
  @vocabulary.table.is_currency(code)
    and (text == code or (text == text.lower_ascii() and not words.ambiguous_codes.has(text)))
}

// `currency_symbol: ¥` and `unit: try` show that there's a currency, but don't settle which.
fn Tracer.hinted_qualifier(self, name: Name, entry: Entry) -> List<Text>? {
  if @tree.scalar(entry.value) is some(scalar) {
    if scalar.is_null() { return none }
    if scope.is_unit(name) and @may_be_code(entry.key, entry.value) { return [] }
  }

  scope.detail_qualifier(name)
}

// The currencies that an entry states. There are none if it turns out to be something else.
fn Tracer.stated_by(self, entry: Entry, name: Name, is_plain: Bool) -> List<Source> {
  match @tree.nodes[entry.value].value {
    :scalar(scalar) => {
      is_flag = scalar.is_literal() and scalar.text.lower_ascii() is "true" | "false" | "yes" | "no"
      is_absent = scalar.is_null()
        or (scaling.is_decimal(scalar.text) and not @is_numeric_code(name, scalar.text))
      if is_flag or (is_absent and not is_plain) { [] } else { [@source(entry.value)] }
    }
    :list(items) if not items.is_empty() and @tree.is_scalars(entry.value) =>
      items.map(item => @source(item))
    :list(_) => if name.words.has("currencies") { [] } else { [@source(entry.value)] }
    :mapping(mapping) => {
      codes = mapping.entries.filter(each => @tree.text(each.key) == "code")
      if not codes.is_empty() { return codes.map(code => @source(code.value)) }
      others = mapping.entries.filter(
        each => not blocks.is_currency_key(@tree, @vocabulary.table, each.key)
      )
      is_catalog = (name.words.has("currencies") or others.size < mapping.entries.size)
        and not others.any(each => @has_code(each))
      if is_catalog { [] } else { [Source { code: none, at: entry.key }] }
    }
  }
}

// `settlement_currency: 392` means yen, even if the table only has JPY. But 0 and 1 are flags.
fn Tracer.is_numeric_code(self, name: Name, number: Str) -> Bool {
  if name.meaning is :money { return false }
  if @vocabulary.table.is_currency(number) { return true }
  is_quantity =
    name.heeded_meaning() is some(:counting) or name.is_minor or name.words.has("currencies")
  number.parse_digits(10) is some(2..=999) and not is_quantity
}

fn Tracer.source(self, id: Id) -> Source {
  if @tree.scalar(id) is some(scalar)
      and scalar.is_literal()
      and not scalar.is_null()
      and places.is_code(scalar.text) {
    return Source { code: scalar.text.upper_ascii(), at: id }
  }

  Source { code: none, at: id }
}

fn Tracer.neighbors(self, entries: [Entry], stated: Statements, parent: Parent) -> Neighbors {
  var block = Neighbors { parent, has_money: not stated.plain.is_empty() }
  is_beside_value = entries.any(entry => name_of(@key_names, @tree, entry.key).words is ["value"])
  for entry in entries {
    if not @is_values(entry.value) { continue }
    name = name_of(@key_names, @tree, entry.key)
    if name.heeded_meaning() is some(:money) { block.has_money = true }
    if name.heeded_meaning() is some(:ratio | :maybe_ratio) { block.has_ratio = true }
    for item in @tree.items(entry.value) {
      scalar = @tree.scalar(item) else continue
      label = Label {
        key: @tree.text(entry.key),
        name,
        value: scalar.text,
        is_in_list: item != entry.value,
        is_beside_value,
      }

      block.label_unit = block.label_unit.with_another(label.unit(@vocabulary))
      if label.is_numeric_type() { block.is_schema = true }
    }
  }

  block
}
