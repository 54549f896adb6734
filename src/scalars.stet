// Keys, numbers and strings.
part of reader

const json_word =
  ascii_set_where(c => c.is_letter() or c.is_digit() or c is '+' | '-' | '.' | '_' | '$')

// Where a scalar with no quotes stands, which decides what ends it.
type Enclosure = in_block | in_brackets

fn Reader.flow_scalar(edit self) -> Id {
  if @quoted() is some(id) { return id }
  start = @at
  @at = if @is_json { @text.bytes.skip(start, json_word) } else { @plain_end(:in_brackets) }
  if @at == start { fail @error("expected a value") }
  if not @is_json { @continue_plain(:in_brackets, -1) }
  @add_plain(start)
}

fn Reader.add_plain(edit self, start: Int) -> Id {
  @add(start, @at, :scalar(Scalar { text: @text[start..@at] }))
}

fn Reader.empty(edit self) -> Id { @add_plain(@at) }

// Where a scalar with no quotes would end on this line. That's right here if none can start here.
fn Reader.plain_end(self, enclosure: Enclosure) -> Int {
  first = @peek() else return @at
  if "[]\{},#&*!|>%@`".bytes.has(first) or (first is '-' | '?' and @is_blank(1)) { return @at }
  @plain_line_end(enclosure)
}

fn Reader.plain_line_end(self, enclosure: Enclosure) -> Int {
  var size = 0
  for ahead, byte in @text.bytes[@at..] {
    if byte is '\r' | '\n' or @is_separator(ahead, enclosure) { break }
    if byte == ':' and (@is_blank(ahead + 1) or @is_separator(ahead + 1, enclosure)) { break }
    if byte == '#' and ahead > size { break }
    if not @is_blank(ahead) { size = ahead + 1 }
  }

  @at + size
}

fn Reader.is_separator(self, ahead: Int, enclosure: Enclosure) -> Bool {
  enclosure is :in_brackets and @peek(ahead) is some(',' | '[' | ']' | '{' | '}')
}

// Moves over the further lines of a scalar with no quotes, which are indented past its parent.
fn Reader.continue_plain(edit self, enclosure: Enclosure, parent_column: Int) {
  loop {
    end = @at
    @at = @text.bytes.skip(end, white_space)
    goes_on = @text[end..@at].has('\n')
      and not @ends_document()
      and not @sees("#")
      and @column() > parent_column
      and @plain_line_end(enclosure) > @at
    @at = if goes_on { @plain_line_end(enclosure) } else { end }
    if not goes_on { return }
  }
}

const white_space = ascii_set(" \t\r\n")

fn Reader.quoted(edit self) -> Id? {
  match @peek() {
    some('"') => @double_quoted()
    some('\'') if not @is_json => @single_quoted()
    else => none
  }
}

fn Reader.single_quoted(edit self) -> Id {
  start = @at + 1
  var end = start
  loop {
    end += @text.bytes[end..].find('\'') else fail @error("this quote never ends")
    if @text.get(end + 1) is not some('\'') { break }
    end += 2
  }

  @at = end + 1
  @add(start, end, :scalar(Scalar { text: @text[start..end].replace("''", "'"), is_quoted: true }))
}

fn Reader.double_quoted(edit self) -> Id {
  start = @at + 1
  var end = start, text = ""
  loop {
    run = @text.bytes[end..].find_in(quote_or_backslash) else fail @error("this quote never ends")
    text.add(@text[end..end + run])
    end += run
    if @text[end] == '"' { break }
    end += unescape(@text.bytes[end..], edit text)
  }

  @at = end + 1
  @add(start, end, :scalar(Scalar { text, is_quoted: true }))
}

const quote_or_backslash = ascii_set("\"\\")

// Adds what the escape at the start of `rest` stands for, and returns its size. Escapes for control
// characters stay as they're written, since no key, code or amount that matters has one.
fn unescape(rest: [u8], edit text: Text) -> Int {
  if scan.unicode_escape(rest) is some((char, size)) {
    text.push_char(char)
    return size
  }

  if rest.get(1) is some(byte) and byte is '"' | '\\' | '/' {
    text.push(byte)
    return 2
  }

  text.push('\\')
  1
}
