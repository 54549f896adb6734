// YAML's &anchors, *aliases and !tags.
part of reader

// What may stand in front of a node, which YAML calls its properties.
type Properties { anchor: Text? = none, tag: Text? = none }

fn Properties.is_empty(self) -> Bool { @anchor is none and @tag is none }

// Reads an anchor or a tag, and returns whether there was one.
fn Reader.read_property(edit self, edit properties: Properties) -> Bool {
  if @is_json { return false }
  if properties.anchor is none and @eat("&") {
    name = @property_name()
    _ = @anchors.swap_remove(name)  // An alias inside the node would mean the node itself.
    properties.anchor = name
    return true
  }

  if properties.tag is none and @sees("!") {
    properties.tag = @property_name()
    return true
  }

  false
}

const property_ends = ascii_set(" \t\r\n,[]\{}")

fn Reader.property_name(edit self) -> Text {
  start = @at
  @at += @text.bytes[start..].find_in(property_ends) else (@text.size - start)
  @text[start..@at]
}

fn Reader.apply(edit self, properties: Properties, id: Id) -> Id {
  if properties.anchor is some(name) { @anchors[name] = id }
  tag = properties.tag else return id
  :scalar(scalar) = edit @tree.nodes[id].value
    else fail @tree.bad_input(id, "{tag} can only be put on a single value")

  scalar.tag = tag
  id
}

fn Reader.alias(edit self, properties: Properties) -> Id {
  if not properties.is_empty() { fail @error("an alias can't have an anchor or a tag") }
  start = @at
  @at += 1
  name = @property_name()
  id = @anchors.get(name) else fail @error("*{name} has no anchor that ends before it")
  @tree.aliases.get_or_insert(id, []).push(Span { start, end: @at })
  id
}
