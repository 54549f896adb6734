// Works out which text a comment is about, from where it stands.
import ../reader
import ../tree { File, Id, Mention, Span }

// Joins comments that stand side by side, and comment lines that follow one another.
pub fn passages(file: File) -> List<Span> {
  var joined = List<Span>()
  for comment in file.comments {
    if joined.last() is some(last) and continues(file, last, comment) {
      joined[joined.size - 1].end = comment.end
    } else {
      joined.push(comment)
    }
  }

  joined
}

fn continues(file: File, passage: Span, comment: Span) -> Bool {
  gap = file.text[passage.end..comment.start]
  if not gap.is_blank() { return false }
  breaks = gap.count("\n")
  breaks == 0 or (breaks == 1 and line_before(file, passage).is_blank())
}

const comma_or_space = ascii_set(", \t\r\n")

// The text that a passage is about. That's the next line if it has its lines to itself, and else
// the line that it's on. In the middle of a line, it's only about the entries that it stands by.
pub fn subject(file: File, passage: Span) -> Span {
  last_line = line_at(file, passage.end)
  before = line_before(file, passage)
  after = file.text[passage.end..last_line.end]
  if before.is_blank() and after.is_blank() { return line_at(file, last_line.end) }
  line_start = passage.start - before.size
  if before.is_blank() or after.trim_chars(comma_or_space).is_empty() {
    return Span { start: line_start, end: last_line.end }
  }

  Span {
    start: line_start + (before.trim_end().trim_suffix(",").find_last(',') else 0),
    end: passage.end + after.find_or_end(','),
  }
}

// The values that are mentioned on a comment's line, if it ends that line.
pub fn values_ended_by(file: File, comment: Span) -> List<Id> {
  after = file.text[comment.end..line_at(file, comment.end).end]
  if not after.trim_chars(comma_or_space).is_empty() { return [] }
  line = Span { start: line_at(file, comment.start).start, end: comment.start }
  mentions_in(file, line).map(mention => mention.value)
}

// The line that an offset is on, with its line break.
fn line_at(file: File, offset: Int) -> Span {
  line = file.line(offset)
  Span { start: file.line_starts[line - 1], end: file.line_starts.get(line) else file.text.size }
}

fn line_before(file: File, passage: Span) -> Str {
  file.text[line_at(file, passage.start).start..passage.start].trim_prefix(reader.byte_order_mark)
}

pub fn mentions_in(file: File, span: Span) -> [Mention] {
  first = file.mentions.partition_point(mention => mention.at < span.start)
  end = file.mentions.partition_point(mention => mention.at < span.end)
  file.mentions[first..end]
}
