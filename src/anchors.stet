// YAML's &anchors, *aliases and !tags.
part of reader

// What may stand in front of a node.
type Marks { anchor: Text? = none, tag: Text? = none }

fn Marks.is_empty(self) -> Bool { @anchor is none and @tag is none }

// Reads an anchor or a tag, and returns whether there was one.
fn Reader.read_mark(edit self, edit marks: Marks) -> Bool {
  if @is_json { return false }
  if marks.anchor is none and @eat("&") {
    name = @mark_name()
    _ = @anchors.swap_remove(name)  // An alias inside the node would mean the node itself.
    marks.anchor = name
    return true
  }

  if marks.tag is none and @sees("!") {
    marks.tag = @mark_name()
    return true
  }

  false
}

const mark_ends = ascii_set(" \t\r\n,[]\{}")

fn Reader.mark_name(edit self) -> Text {
  start = @at
  @at += @text.bytes[start..].find_in(mark_ends) else (@text.size - start)
  @text[start..@at]
}

fn Reader.apply(edit self, marks: Marks, id: Id) -> Id {
  if marks.anchor is some(name) { @anchors[name] = id }
  tag = marks.tag else return id
  :scalar(scalar) = edit @tree.nodes[id].value
    else fail @tree.bad_input(id, "{tag} can only be put on a single value")

  scalar.tag = tag
  id
}

fn Reader.alias(edit self, marks: Marks) -> Id {
  if not marks.is_empty() { fail @error("an alias can't have an anchor or a tag") }
  start = @at
  @at += 1
  name = @mark_name()
  id = @anchors.get(name) else fail @error("*{name} has no anchor that ends before it")
  @tree.aliases.get_or_insert(id, []).push(Span { start, end: @at })
  id
}
