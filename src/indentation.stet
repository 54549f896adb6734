// The YAML that nests by indentation.
part of reader

// What comes before a node, which decides whether a list or a mapping may start on the same line.
type Lead = document_start | key | dash

fn Reader.yaml_documents(edit self) -> List<Id> {
  var roots = List<Id>(), start = 0
  loop {
    @skip_blank()
    if @peek() is none { return roots }
    if @sees("%") or @sees_marker("...") {
      @skip_line_and_comment()
      start = @at
      continue
    }

    if @sees_marker("---") {
      start = @at
      @at += 3
    }

    @anchors = Map()
    roots.push(@block_node(-1, :document_start))
    @skip_blank()
    if not @ends_document() {
      fail @error("this doesn't line up with what comes before it")
    }

    @tree.files[@file].yaml_documents.push(Span { start, end: @at })
  }
}

fn Reader.block_node(edit self, parent_column: Int, lead: Lead) -> Id {
  max_depth max_nesting

  var properties = Properties {}
  while @find_child(parent_column, lead) {
    if @read_property(edit properties) { continue }
    start = @at
    if @sees("*") { return @mention(start, @alias(properties)) }

    // In `- &a key: 1`, the anchor would be the key's. That isn't supported.
    may_nest = @starts_line() or (lead is :dash and properties.is_empty())
    return @apply(properties, @block_content(parent_column, may_nest))
  }

  @apply(properties, @empty())
}

fn Reader.block_content(edit self, parent_column: Int, may_nest: Bool) -> Id {
  if @sees_dash() or @sees_key() {
    if not may_nest { fail @error("a block has to start on its own line") }
    return if @sees_dash() { @block_list() } else { @block_mapping() }
  }

  if @peek() is some('|' | '>') { return @block_text(parent_column) }
  if @peek() is some('[' | '{' | '"' | '\'') { return @flow_node() }
  start = @at
  @at = @plain_end(:in_block)
  if @at == start { fail @error("expected a value") }
  @continue_plain(:in_block, parent_column)
  @mention(start, @add_plain(start))
}

// Moves to the next token if it's inside the parent, and returns whether it is.
fn Reader.find_child(edit self, parent_column: Int, lead: Lead) -> Bool {
  start = @at
  @skip_blank()
  is_inside = not @ends_document()
    and (@column() > parent_column
      or (@column() == parent_column and lead is :key and @sees_dash()))
  if not is_inside { @at = start }
  is_inside
}

fn Reader.block_list(edit self) -> Id {
  start = @at
  column = @indentation()
  var items = List<Id>()
  loop {
    dash = @at
    @at += 1
    items.push(@mention(dash, @block_node(column, :dash)))
    if not (@continues_block(column) and @sees_dash()) { return @add(start, @at, :list(items)) }
  }
}

fn Reader.block_mapping(edit self) -> Id {
  start = @at
  column = @indentation()
  var entries = List<Entry>()
  loop {
    if not @sees_key() { fail @error("expected a key and a colon") }
    key = @block_key()
    entries.push(@entry(key, @block_node(column, :key)))
    if not @continues_block(column) { return @add(start, @at, :mapping(Mapping { entries })) }
  }
}

// Moves to the next token, and returns whether it's in the block that is indented to `column`.
fn Reader.continues_block(edit self, column: Int) -> Bool {
  @skip_blank()
  if @ends_document() { return false }
  if not @starts_line() { fail @error("expected the end of the line") }
  if @indentation() > column {
    fail @error("this doesn't line up with what comes before it")
  }

  @column() == column
}

fn Reader.sees_key(self) -> Bool {
  end = match @peek() {
    some('"' | '\'') => @quote_end_on_line() else return false
    else => @plain_end(:in_block)
  }

  colon = @text.bytes.skip(end, spaces) - @at
  end > @at and @peek(colon) is some(':') and @is_blank(colon + 1)
}

const spaces = ascii_set(" \t")

// Where the quoted scalar that starts here ends, if that's on this line.
fn Reader.quote_end_on_line(self) -> Int? {
  quote = @text[@at]
  var ahead = 1
  while @peek(ahead) is some(byte) and byte != '\n' {
    is_escape = if quote == '"' {
      byte == '\\'
    } else {
      byte == quote and @peek(ahead + 1) == quote
    }

    if byte == quote and not is_escape { return @at + ahead + 1 }
    ahead += if is_escape { 2 } else { 1 }
  }

  none
}

// Reads the key that `sees_key` saw, and its colon.
fn Reader.block_key(edit self) -> Id {
  key = @key_scalar()
  @at = @text.bytes.skip(@at, spaces) + 1
  key
}

fn Reader.key_scalar(edit self) -> Id {
  if @quoted() is some(key) { return key }
  start = @at
  @at = @plain_end(:in_block)
  @add_plain(start)
}

// Reads the lines after | or >. They're prose or code, so they are kept just as they're written.
fn Reader.block_text(edit self, parent_column: Int) -> Id {
  start = @at
  @skip_line_and_comment()
  var end = @at
  loop {
    @at = @text.bytes.skip(end, white_space)
    if @ends_document() or @column() <= parent_column { break }
    @skip_line()
    end = @at
  }

  @at = end
  @add(start, end, :scalar(Scalar { text: @text[start..end], is_quoted: true }))
}

// Skips a line that holds no value, such as a directive, and notes the comment that it may end in.
fn Reader.skip_line_and_comment(edit self) {
  start = @at
  @skip_line()
  for at in start + 1..@at {
    if @text[at] == '#' and spaces.has(@text[at - 1]) {
      @add_comment(at)
      return
    }
  }
}

fn Reader.sees_dash(self) -> Bool { @sees("-") and @is_blank(1) }

fn Reader.sees_marker(self, marker: Str) -> Bool {
  @sees(marker) and @is_blank(3) and @column() == 0
}

fn Reader.ends_document(self) -> Bool {
  @peek() is none or @sees_marker("---") or @sees_marker("...")
}

fn Reader.line_so_far(self) -> [u8] {
  before = @text.bytes[..@at]
  if before.find_last('\n') is some(end) {
    before[end + 1..]
  } else {
    before.strip_prefix(byte_order_mark) else before
  }
}

fn Reader.column(self) -> Int { @line_so_far().size }

fn Reader.starts_line(self) -> Bool { @line_so_far().trim().is_empty() }

fn Reader.indentation(self) -> Int {
  if @line_so_far().has('\t') { fail @error("YAML can't be indented with tabs") }
  @column()
}
