// Reads a YAML or JSON file into the tree. Syntax that it doesn't know is an error, since a wrong
// guess about what belongs to what could give an amount the wrong currency.
import scan
import ./tree { BadInput, Entry, FileId, Id, Mapping, Mention, Node, Scalar, Span, Tree, Value }

part scalars, flow, indentation, anchors

// This is far deeper than people write, and keeps a damaged file from overflowing the stack.
const max_nesting = 200

pub const byte_order_mark = "\u{feff}"

type Reader {
  tree: Tree,
  file: FileId,
  text: Str,
  is_json: Bool,
  at: Int,
  anchors: Map<Text, Id> = Map(),
}

// Adds a file and its nodes to the tree. After a failure, the tree is of no more use.
pub fn read_file(edit into: Tree, name: Str, text: Str) -> FileId {
  file = into.add_file(name, text)
  at = if text.starts_with(byte_order_mark) { byte_order_mark.size } else { 0 }
  is_json = name.lower_ascii().ends_with(".json")
  var reader = Reader { tree: replace(edit into, Tree {}), file, text, is_json, at }
  roots = reader.documents() catch TooDeep(_) {
    fail reader.error("this is nested more than {max_nesting} deep")
  }

  into = take reader.tree
  into.files[file].roots = roots
  into.files[file].mentions.sort_by_int(mention => mention.at)
  file
}

fn Reader.documents(edit self) -> List<Id> {
  @refuse_lone_carriage_return()
  if not @is_json { return @yaml_documents() }
  @skip_blank()
  if @peek() is none { return [] }
  root = @flow_node()
  @skip_blank()
  if @peek() is not none { fail @error("expected the end of the file") }
  [root]
}

// Other readers take one for a line break, so it would end a comment for them and not for us.
fn Reader.refuse_lone_carriage_return(edit self) {
  for offset, byte in @text.bytes {
    if byte == '\r' and @text.get(offset + 1) is not some('\n') {
      @at = offset
      fail @error("a line has to end in LF or CR LF")
    }
  }
}

fn Reader.peek(self, ahead: Int = 0) -> u8? { @text.get(@at + ahead) }

fn Reader.sees(self, token: Str) -> Bool { @text.bytes[@at..].starts_with(token) }

fn Reader.eat(edit self, token: Str) -> Bool {
  found = @sees(token)
  if found { @at += token.size }
  found
}

// The end of the file counts as a blank.
fn Reader.is_blank(self, ahead: Int) -> Bool {
  @peek(ahead) is none | some(' ' | '\t' | '\r' | '\n')
}

fn Reader.skip_line(edit self) { @at += @text.bytes[@at..].find_or_end('\n') }

// Skips spaces, line breaks and comments. JSON that's written by hand often has them too.
fn Reader.skip_blank(edit self) {
  loop {
    start = @at
    if @peek() is some(' ' | '\t' | '\r' | '\n') {
      @at += 1
    } else if @sees(if @is_json { "//" } else { "#" }) {
      @skip_line()
      @add_comment(start)
    } else if @is_json and @sees("/*") {
      size = @text.bytes[@at + 2..].find_bytes("*/") else fail @error("this comment never ends")
      @at += size + 4
      @add_comment(start)
    } else {
      return
    }
  }
}

fn Reader.add(edit self, start: Int, end: Int, take value: Value) -> Id {
  @tree.add_node(Node { file: @file, start, end, value })
}

// The reader may pass a comment again after it has looked ahead.
fn Reader.add_comment(edit self, start: Int) {
  edit comments = @tree.files[@file].comments
  if comments.last() is some(last) and start < last.end { return }
  comments.push(Span { start, end: @at })
}

fn Reader.mention(edit self, at: Int, value: Id) -> Id {
  @tree.files[@file].mentions.push(Mention { at, value })
  value
}

// Pairs a key with the value that has just been read.
fn Reader.entry(edit self, key: Id, value: Id) -> Entry {
  at = @tree.nodes[key].start
  edit mentions = @tree.files[@file].mentions
  is_alias = value < key
  if is_alias { mentions[mentions.size - 1].key = key }
  mentions.push(Mention { at, value, key })
  Entry { key, value }
}

fn Reader.error(self, problem: Str) -> BadInput {
  BadInput { message: "{@tree.files[@file].position(@at)}: {problem}" }
}
