// Finds the currencies that are stated anywhere within the entries beside a key. They govern
// nothing there, but may show that the currency which it inherits isn't the one that's meant.
part of trace

// What a search makes of the keys that are given with --ignore.
type Ignored = skipped | counted

// For each code, the places in a block that state it, in order. Each comes with the name of the
// setting that it's within, or with none if the block states it itself. Those that are overridden
// are listed apart.
type Sightings { by_code: Map<(Text?, Bool), List<(Source, Text?)>> = Map() }

fn sightings(found: [(Source, Text?)]) -> Sightings {
  Sightings {
    by_code: found
      .sorted_by(each => Int(each.0.at))
      .group_by(each => (each.0.code, each.0.is_overridden)),
  }
}

fn Sightings.outside(self, setting_name: Text) -> List<Source> {
  @by_code.filter_map((_, found) => found.first_where(each => each.1 != setting_name)?.0)
}

// All that a block states, if it has a result.
fn Tracer.search_example(edit self, block: Block, entries: [Entry]) -> Sightings {
  if not entries.any(entry => name_of(@key_names, @tree, entry.key).is_result) {
    return Sightings {}
  }

  var found = List<(Source, Text?)>()
  for source in @statements(entries, :counted).sources() { found.push((source, none)) }
  for name, setting in block.settings {
    for source in @stated_in_setting(setting, :counted) { found.push((source, name)) }
  }

  sightings(found)
}

// What a block's key `amount` states.
fn Tracer.search_amount(edit self, block: Block) -> Sightings {
  var found = List<(Source, Text?)>()
  for name, setting in block.settings {
    if not name_of(@key_names, @tree, setting.entries[0].key).is_just_amount() { continue }
    for source in @stated_in_setting(setting, :skipped) { found.push((source, name)) }
  }

  sightings(found)
}

// Whether an entry is an amount itself, like `fee: 15` or `fee: {value: 15}`, and not a block that
// only has some in it.
fn Tracer.is_one_amount(edit self, entry: Entry) -> Bool {
  tree = @tree
  if @is_values(entry.value) { return true }
  if name_of(@key_names, tree, entry.key).heeded_meaning() is not some(:money) { return false }
  if tree.nodes[entry.value].value is not :mapping(_) { return false }
  parts = @merger.block(tree, entry.value).entries()
  parts.any(each => name_of(@key_names, tree, each.key).words is [word] and words.vague.has(word))
}

fn Tracer.stated_in_setting(edit self, setting: Setting, ignored: Ignored) -> List<Source> {
  found = @stated_in_entries(setting, ignored)
  if setting.converted.is_empty() { return found }
  entries = setting.entries.filter(entry => not setting.converted.has(entry))
  in_force = @stated_in_entries(Setting { entries, covered: setting.covered }, ignored)
  found.map(source => Source {
    ..source,
    is_overridden: not in_force.any(each => each.code == source.code and not each.is_overridden),
  })
}

fn Tracer.stated_in_entries(edit self, setting: Setting, ignored: Ignored) -> List<Source> {
  entries = (setting.entries + setting.converted).filter(
    entry => ignored is :counted
      or not name_of(@key_names, @tree, entry.key).ignored.under_both_names
  )
  if entries.is_empty() { return [] }
  var found = List<Source>()
  for entry in entries {
    name = name_of(@key_names, @tree, entry.key)
    for code in name.codes { found.push(Source { code, at: entry.key }) }
    if name.has_ambiguous_code { found.push(Source { code: none, at: entry.key }) }
    found += @stated_in(entry.value, ignored)
  }

  scope.first_for_each_code(found + @stated_in_layers(setting, ignored))
}

fn Tracer.stated_in(edit self, id: Id, ignored: Ignored) -> List<Source> {
  max_depth max_trace_depth

  tree = @tree
  if @searched.get((id, ignored)) is some(known) { return known }
  var found = List<Source>()
  match tree.nodes[id].value {
    :scalar(_) => return @stated_in_scalar(id)
    :list(items) => for item in items { found += @stated_in(item, ignored) }
    :mapping(_) => found = @stated_in_block(@merger.block(tree, id), ignored)
  }

  @searched[(id, ignored)] = scope.first_for_each_code(found)
  @searched[(id, ignored)]
}

// What a loader would see if it merged a setting's mappings key by key.
fn Tracer.stated_in_layers(edit self, setting: Setting, ignored: Ignored) -> List<Source> {
  max_depth max_trace_depth

  tree = @tree
  mappings = setting.mappings(tree)
  if mappings.is_empty() or mappings.size + setting.covered.size == 1 { return [] }
  layers = (mappings, setting.covered, ignored)
  if @searched_layers.get(layers) is some(known) { return known }
  found = scope.first_for_each_code(
    @stated_in_block(@merger.layered(tree, mappings, setting.covered), ignored)
  )
  @searched_layers[layers] = found
  found
}

fn Tracer.stated_in_block(edit self, block: Block, ignored: Ignored) -> List<Source> {
  var found = @statements(block.entries(), ignored).sources()
  for _, setting in block.settings { found += @stated_in_setting(setting, ignored) }
  found
}

// A code counts by itself, or with any figure. A symbol is an unknown currency, and TOP10 is an id.
fn Tracer.stated_in_scalar(self, id: Id) -> List<Source> {
  value = @written(id)
  var unit = written.without_figure(@tree.text(id))
  if value is :number(number) { unit = number.code else return [] }
  if value is :word and words.ambiguous_codes.has(unit.lower_ascii()) { unit = @tree.text(id) }
  code = unit.upper_ascii()
  if @vocabulary.table.is_currency(code) and is_written_plainly(code, unit) {
    return [Source { code, at: id }]
  }

  if value is :price { [Source { code: none, at: id }] } else { [] }
}
