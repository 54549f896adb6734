// Works out which values the marks in each comment are about.
import ./marks { Marks }
import ./places { Table }
import ./reader
import ./roles { Unit }
import ./tree { File, Id, Mention, Span, Tree }
import ./written

// A value is marked under one key, or with no key under all of them.
pub type Marked { units: Map<(Id, Id?), Unit> = Map() }

pub fn Marked.unit(self, value: Id, nearest_key: Id) -> Unit {
  everywhere = @units.get((value, none)) else :major
  everywhere.with_another(@units.get((value, nearest_key)) else :major)
}

pub fn find_marked(tree: Tree, table: Table) -> Marked {
  var marker = Marker { tree, table, roots: Set.of(tree.files.flat_map(file => file.roots)) }
  for file in tree.files { marker.mark_file(file) }
  marker.marked
}

type Marker { tree: read Tree, table: read Table, roots: Set<Id>, marked: Marked = Marked {} }

fn Marker.mark_file(edit self, file: File) {
  whole = Span { start: 0, end: file.text.size }
  first_entry = @first_entry(file, whole)
  var headings = Map<Span, Text>()  // By the text that each one covers.
  for passage in passages(file) {
    text = file.text[passage.start..passage.end]
    headed = if passage.start < first_entry { some(whole) } else { @headed_document(file, passage) }
    if headed is some(covered) { headings.get_or_insert(covered, "").add("{text}\n") }
    found = marks.read(text)
    if found.is_empty() { continue }
    for mention in mentions_in(file, subject(file, passage)) {
      // A heading may stand directly above a root, and is still only about what's written there.
      if headed is none or not @roots.has(mention.value) { @mark(mention, found) }
    }
  }

  for covered, heading in headings {
    found = marks.read(heading)
    if found.is_empty() { continue }
    for mention in mentions_in(file, covered) {
      if @unit_for(mention.value, found) is :minor { @add(mention.value, none, :minor) }
    }
  }
}

// The document whose heading a passage is part of. One directly above `---` is about that line.
fn Marker.headed_document(self, file: File, passage: Span) -> Span? {
  about = subject(file, passage).start
  started = file.yaml_documents.partition_point(each => each.start <= about)
  document = try file.yaml_documents.get(started - 1)
  if passage.start < @first_entry(file, document) { document } else { none }
}

fn Marker.first_entry(self, file: File, span: Span) -> Int {
  mentions_in(file, span).first_where(each => not @roots.has(each.value))?.at else span.end
}

// Any mark holds for a scalar, but only one of minor units reaches below a parent.
fn Marker.mark(edit self, mention: Mention, found: Marks) {
  tree = @tree
  var seen = Set<(Id, Id?)>()
  tree.walk(mention.value, mention.key, (id, key) => {
    if not seen.add((id, key)) { return false }
    unit = @unit_for(id, found)
    if unit is :minor or (unit is not :major and id == mention.value) { @add(id, key, unit) }
    true
  })
}

fn Marker.unit_for(self, id: Id, found: Marks) -> Unit {
  scalar = @tree.scalar(id) else return :major
  found.unit_for(written.read(scalar, @table))
}

fn Marker.add(edit self, id: Id, key: Id?, unit: Unit) {
  edit known = @marked.units.get_or_insert((id, key), :major)
  known = known.with_another(unit)
}

// Joins comments that stand side by side, and comment lines that follow one another.
fn passages(file: File) -> List<Span> {
  var joined = List<Span>()
  for comment in file.comments {
    if joined.last() is some(last) and continues(file, last, comment) {
      joined[joined.size - 1].end = comment.end
    } else {
      joined.push(comment)
    }
  }

  joined
}

fn continues(file: File, passage: Span, comment: Span) -> Bool {
  gap = file.text[passage.end..comment.start]
  if not gap.is_blank() { return false }
  breaks = gap.count("\n")
  breaks == 0 or (breaks == 1 and line_before(file, passage).is_blank())
}

const comma_or_space = ascii_set(", \t\r\n")

// The text that a passage is about. That's the next line if it has its lines to itself, and else
// the line that it's on. In the middle of a line, it's only about the entries that it stands by.
fn subject(file: File, passage: Span) -> Span {
  last_line = line_at(file, passage.end)
  before = line_before(file, passage)
  after = file.text[passage.end..last_line.end]
  if before.is_blank() and after.is_blank() { return line_at(file, last_line.end) }
  line_start = passage.start - before.size
  if before.is_blank() or after.trim_chars(comma_or_space).is_empty() {
    return Span { start: line_start, end: last_line.end }
  }

  Span {
    start: line_start + (before.trim_end().trim_suffix(",").find_last(',') else 0),
    end: passage.end + after.find_or_end(','),
  }
}

// The values that are mentioned on a comment's line, if it ends that line.
pub fn values_ended_by(file: File, comment: Span) -> List<Id> {
  after = file.text[comment.end..line_at(file, comment.end).end]
  if not after.trim_chars(comma_or_space).is_empty() { return [] }
  line = Span { start: line_at(file, comment.start).start, end: comment.start }
  mentions_in(file, line).map(mention => mention.value)
}

// The line that an offset is on, with its line break.
fn line_at(file: File, offset: Int) -> Span {
  line = file.line(offset)
  Span { start: file.line_starts[line - 1], end: file.line_starts.get(line) else file.text.size }
}

fn line_before(file: File, passage: Span) -> Str {
  file.text[line_at(file, passage.start).start..passage.start].trim_prefix(reader.byte_order_mark)
}

fn mentions_in(file: File, span: Span) -> [Mention] {
  first = file.mentions.partition_point(mention => mention.at < span.start)
  end = file.mentions.partition_point(mention => mention.at < span.end)
  file.mentions[first..end]
}
