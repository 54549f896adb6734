// Lists in brackets and mappings in braces.
part of reader

fn Reader.flow_node(edit self) -> Id {
  max_depth max_nesting

  var properties = Properties {}
  while @read_property(edit properties) { @skip_blank() }
  start = @at
  id = match @peek() {
    some('[') => @flow_list()
    some('{') => @flow_mapping()
    some('*') if not @is_json => @alias(properties)
    else => @flow_scalar()
  }

  @mention(start, @apply(properties, id))
}

fn Reader.flow_list(edit self) -> Id {
  start = @at
  @at += 1
  var items = List<Id>()
  while not @closes("]", is_first: items.is_empty()) { items.push(@flow_node()) }
  @add(start, @at, :list(items))
}

fn Reader.flow_mapping(edit self) -> Id {
  start = @at
  @at += 1
  var entries = List<Entry>()
  while not @closes("}", is_first: entries.is_empty()) {
    key = @flow_scalar()
    @skip_blank()

    // YAML would allow a key with no value, and so take {fee: 1,250.00} for a fee of 1.
    if not @eat(":") { fail @error("expected a colon after {@tree.text(key)}") }
    @skip_blank()
    value = if not @is_json and @peek() is some(',' | '}') { @empty() } else { @flow_node() }
    entries.push(@entry(key, value))
  }

  @add(start, @at, :mapping(Mapping { entries }))
}

// Moves to the next item, or else past the closing bracket. A comma may follow the last item.
fn Reader.closes(edit self, bracket: Str, is_first: Bool) -> Bool {
  @skip_blank()
  if not is_first and not @sees(bracket) {
    if not @eat(",") { fail @error("expected a comma or {bracket}") }
    @skip_blank()
  }

  @eat(bracket)
}
