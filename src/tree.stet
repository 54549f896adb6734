// The files that were read, as nodes that remember where they were written. A value that is used in
// several places is one node, which is how shared amounts are found.

pub type Id = index of Tree.nodes
pub type FileId = index of Tree.files

pub data Tree {
  files: List<File> = [],
  nodes: List<Node> = [],
  includes: Map<Id, Id> = Map(),  // From each scalar that includes a file, to that file's root.
  aliases: Map<Id, List<Span>> = Map(),  // From each node that has aliases, to where they are.

  // A document that's just `!include` has a copy of that file's root, so that the ways through it
  // can be told from the others. This leads from each copy to what it copies, innermost first.
  stand_ins: Map<Id, Id> = Map(),
}

// `name` is the path below the folder, and there's one root for each document in the file.
pub data File {
  name: Text,
  text: Text,
  line_starts: List<Int>,
  roots: List<Id> = [],
  is_included: Bool = false,

  // These are in the order of the text. A YAML document starts at its `---`, or without one, where
  // the document before it ended.
  yaml_documents: List<Span> = [],
  comments: List<Span> = [],
  mentions: List<Mention> = [],
}

pub data Span { start: Int, end: Int }

// An offset that stands for a value: its key, its dash, its opening bracket, an alias of it, or the
// scalar itself. With a `key`, it only stands for the value's use under that key.
pub data Mention { at: Int, value: Id, key: Id? = none }

// `start` and `end` are byte offsets. A scalar's are inside its quotes.
pub data Node { file: FileId, start: Int, end: Int, value: Value }

pub type Value = scalar(Scalar) | list(List<Id>) | mapping(Mapping)
pub data Scalar { text: Text, is_quoted: Bool = false, tag: Text? = none }

// `included` are the roots of the files that it includes with a key such as `include`.
pub data Mapping { entries: List<Entry>, included: List<Id> = [] }

// A key is always a scalar, and belongs to just one entry.
pub data Entry { key: Id, value: Id }

// Something wrong with the input, which stops the run before any file is changed.
pub data BadInput { message: Text }

pub fn Tree.add_file(edit self, name: Str, take text: Text) -> FileId {
  var line_starts: List<Int> = [0]
  for offset, byte in text.bytes {
    if byte == '\n' { line_starts.push(offset + 1) }
  }

  @files.push(File { name, text, line_starts })
  FileId.at(@files, @files.size - 1)
}

pub fn Tree.add_node(edit self, take node: Node) -> Id {
  @nodes.push(node)
  Id.at(@nodes, @nodes.size - 1)
}

pub fn Tree.scalar(self, id: Id) -> read Scalar? {
  if @nodes[id].value is :scalar(scalar) { scalar } else { none }
}

// The text of a node that is known to be a scalar, such as a key.
pub fn Tree.text(self, id: Id) -> Str {
  scalar = @scalar(id) else panic("only a scalar has text")
  scalar.text
}

// The same for claims, which need a value for every node.
pub spec fn Tree.spelling(self, id: Id) -> Text {
  if @nodes.get(Int(id))?.value is some(:scalar(scalar)) { scalar.text } else { "" }
}

pub spec fn Tree.is_in(self, id: Id, files: Set<FileId>) -> Bool {
  @nodes.get(Int(id)) is some(node) and files.has(node.file)
}

// The items of a list, or else the node by itself.
pub fn Tree.items(self, id: Id) -> List<Id> {
  if @nodes[id].value is :list(items) { items } else { [id] }
}

// Whether a node is a scalar or a list of them.
pub fn Tree.is_scalars(self, id: Id) -> Bool {
  match @nodes[id].value {
    :scalar(_) => true
    :list(items) => items.all(item => @scalar(item) is not none)
    :mapping(_) => false
  }
}

// Goes down from `top`, through aliases and includes. `enter` gets each node with the nearest key
// above it, and returns whether to go below it. A shared node is met once for each way to it, so
// `enter` has to refuse one that it's done with.
pub fn Tree.walk(self, top: Id, top_key: Id?, enter: fn(Id, Id?) -> Bool) {
  var pending: List<(Id, Id?)> = [(top, top_key)]
  while pending.pop() is some((id, key)) {
    if not enter(id, key) { continue }
    match @nodes[id].value {
      :scalar(_) => if @includes.get(id) is some(root) { pending.push((root, key)) }
      :list(items) => for item in items { pending.push((item, key)) }
      :mapping(mapping) => {
        for entry in mapping.entries { pending.push((entry.value, entry.key)) }
        for root in mapping.included { pending.push((root, key)) }
      }
    }
  }
}

pub fn Tree.is_before(self, one: Id, other: Id) -> Bool {
  @nodes[one].file == @nodes[other].file and @nodes[one].start < @nodes[other].start
}

// From each node that's written within one that has aliases, to the innermost of those.
pub fn Tree.nearest_anchors(self) -> Map<Id, Id> {
  var nearest = Map<Id, Id>()

  // A node is numbered straight after all that's written within it.
  for anchor in @aliases.keys().sorted() {
    for at in reverse 0..=Int(anchor) {
      id = Id.at(@nodes, at)
      if @nodes[id].file != @nodes[anchor].file or @is_before(id, anchor) { break }
      if not nearest.has(id) { nearest[id] = anchor }
    }
  }

  nearest
}

// The line that an offset is on, counted from 1.
pub fn File.line(self, offset: Int) -> Int {
  @line_starts.partition_point(start => start <= offset)
}

pub fn File.position(self, offset: Int) -> Text { "{@name}:{@line(offset)}" }

// Where a node was written, such as fees.yaml:12.
pub fn Tree.position(self, id: Id) -> Text { @files[@nodes[id].file].position(@nodes[id].start) }

pub fn Tree.bad_input(self, id: Id, problem: Str) -> BadInput {
  BadInput { message: "{@position(id)}: {problem}" }
}

pub fn Scalar.is_null(self) -> Bool {
  not @is_quoted and @tag is none and @text is "" | "~" | "null" | "Null" | "NULL"
}

// False if a tag such as !env may make it stand for something else.
pub fn Scalar.is_literal(self) -> Bool { @tag is none | some("!!str") }
