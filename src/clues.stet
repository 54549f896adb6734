// What a block's entries say about the numbers in it.
part of trace

import ./shapes

type Clues { stated: Statements, neighbors: Neighbors, has_both_sides: Bool }

fn Tracer.clues(self, entries: [Entry], parent: Parent) -> Clues {
  stated = @statements(entries, :skipped)
  neighbors = @neighbors(entries, stated, parent)
  Clues { stated, neighbors, has_both_sides: @has_both_sides(entries) }
}

fn Tracer.statements(self, entries: [Entry], ignored: Ignored) -> Statements {
  var stated = Statements {}, hints = List<(List<Text>, Id)>()
  for entry in entries {
    name = name_of(@key_names, @tree, entry.key)
    if name.ignored.as_key and ignored is :skipped { continue }
    if (scope.qualifier(name) else @implied_qualifier(name, entry)) is some(words) {
      stated.add(words, @stated_by(entry, name, is_plain: words.is_empty()))
    } else if @hinted_qualifier(name, entry) is some(words) {
      hints.push((words, entry.key))
    }
  }

  for (words, key) in hints {
    if not stated.has(words) { stated.add(words, [Source { code: none, at: key }]) }
  }

  stated
}

// A key that doesn't say "currency" still states one if its value is a code, as in `to: EUR`.
fn Tracer.implied_qualifier(self, name: Name, entry: Entry) -> List<Text>? {
  if not @holds_plain_code(entry) { return none }

  // All of the items would count as currencies, but the 392 of `fee_minor: [392, USD]` is a count.
  has_count = name.is_minor
    and @tree.items(entry.value).any(item => scaling.is_decimal(@tree.scalar(item)?.text else ""))
  if has_count { none } else { scope.implied_qualifier(name) }
}

// `currency_symbol: ¥` and `unit: try` show that there's a currency, but don't settle which.
fn Tracer.hinted_qualifier(self, name: Name, entry: Entry) -> List<Text>? {
  if @tree.scalar(entry.value) is some(scalar) {
    if scalar.is_null() { return none }
    if scope.is_unit(name) and @possible_code(entry.key, entry.value) is not none { return [] }
  }

  scope.detail_qualifier(name)
}

// The currencies that an entry states. There are none if it turns out to be something else.
fn Tracer.stated_by(self, entry: Entry, name: Name, is_plain: Bool) -> List<Source> {
  match @tree.nodes[entry.value].value {
    :scalar(scalar) => {
      is_flag = scalar.is_literal() and scalar.text.lower_ascii() is "true" | "false" | "yes" | "no"
      is_absent = scalar.is_null()
        or (scaling.is_decimal(scalar.text) and not @is_currency_number(name, scalar.text))
      if is_flag or (is_absent and not is_plain) { [] } else { [@source(entry.value)] }
    }
    :list(items) if not items.is_empty() and @tree.is_scalars(entry.value) =>
      items.map(item => @source(item))
    :list(_) => if name.words.has("currencies") { [] } else { [@source(entry.value)] }
    :mapping(mapping) => {
      codes = mapping.entries.filter(each => @tree.text(each.key) == "code")
      if not codes.is_empty() { return codes.map(code => @source(code.value)) }
      others = mapping.entries.filter(
        each => not shapes.is_currency_key(@tree, @vocabulary.table, each.key)
      )
      is_catalog = (name.words.has("currencies") or others.size < mapping.entries.size)
        and not others.any(each => @holds_plain_code(each))
      if is_catalog { [] } else { [Source { code: none, at: entry.key }] }
    }
  }
}

fn Tracer.source(self, id: Id) -> Source {
  if @tree.scalar(id) is some(scalar)
      and scalar.is_literal()
      and not scalar.is_null()
      and places.is_code(scalar.text) {
    return Source { code: scalar.text.upper_ascii(), at: id }
  }

  Source { code: none, at: id }
}

fn Tracer.neighbors(self, entries: [Entry], stated: Statements, parent: Parent) -> Neighbors {
  var block = Neighbors { parent, has_money: not stated.plain.is_empty() }
  is_beside_value = entries.any(entry => name_of(@key_names, @tree, entry.key).words is ["value"])
  for entry in entries {
    if not @is_values(entry.value) { continue }
    name = name_of(@key_names, @tree, entry.key)
    if name.heeded_meaning() is some(:money) { block.has_money = true }
    if name.heeded_meaning() is some(:ratio | :maybe_ratio) { block.has_ratio = true }
    for item in @tree.items(entry.value) {
      scalar = @tree.scalar(item) else continue
      label = Label {
        key: @tree.text(entry.key),
        name,
        value: scalar.text,
        is_in_list: item != entry.value,
        is_beside_value,
      }

      block.label_unit = block.label_unit.with_another(label.unit(@vocabulary))
      if label.is_numeric_type() { block.is_schema = true }
    }
  }

  block
}
