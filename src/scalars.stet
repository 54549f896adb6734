// Keys, numbers and strings.
part of reader

const json_word =
  ascii_set_where(c => c.is_letter() or c.is_digit() or c is '+' | '-' | '.' | '_' | '$')

fn Reader.flow_scalar(edit self) -> Id {
  if @peek() is some('"') { return @double_quoted() }
  start = @at
  @at = @text.bytes.skip(start, json_word)
  if @at == start { fail @error("expected a value") }
  @add(start, @at, :scalar(Scalar { text: @text[start..@at] }))
}

fn Reader.double_quoted(edit self) -> Id {
  start = @at + 1
  var end = start, text = ""
  loop {
    run = @text.bytes[end..].find_in(quote_or_backslash) else fail @error("this quote never ends")
    text.add(@text[end..end + run])
    end += run
    if @text[end] == '"' { break }
    end += unescape(@text.bytes[end..], edit text)
  }

  @at = end + 1
  @add(start, end, :scalar(Scalar { text, is_quoted: true }))
}

const quote_or_backslash = ascii_set("\"\\")

// Adds what the escape at the start of `rest` stands for, and returns its size. Escapes for control
// characters stay as they're written, since no key, code or amount that matters has one.
fn unescape(rest: [u8], edit text: Text) -> Int {
  if scan.unicode_escape(rest) is some((char, size)) {
    text.push_char(char)
    return size
  }

  if rest.get(1) is some(byte) and byte is '"' | '\\' | '/' {
    text.push(byte)
    return 2
  }

  text.push('\\')
  1
}
