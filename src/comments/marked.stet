// Works out which values the marks in each comment are about.
import ../places { Table }
import ../roles { Unit }
import ../tree { File, Id, Mention, Span, Tree }
import ../written
import ./layout { mentions_in, passages, subject }
import ./marks { Marks }

// A value is marked under one key, or with no key under all of them.
pub type Marked { units: Map<(Id, Id?), Unit> = Map() }

pub fn Marked.unit(self, value: Id, nearest_key: Id) -> Unit {
  everywhere = @units.get((value, none)) else :major
  everywhere.with_another(@units.get((value, nearest_key)) else :major)
}

pub fn find(tree: Tree, table: Table) -> Marked {
  var marker = Marker { tree, table, roots: Set.of(tree.files.flat_map(file => file.roots)) }
  for file in tree.files { marker.mark_file(file) }
  marker.marked
}

type Marker { tree: read Tree, table: read Table, roots: Set<Id>, marked: Marked = Marked {} }

fn Marker.mark_file(edit self, file: File) {
  whole = Span { start: 0, end: file.text.size }
  first_entry = @first_entry(file, whole)
  var headings = Map<Span, Text>()  // By the text that each one covers.
  for passage in passages(file) {
    text = file.text[passage.start..passage.end]
    headed = if passage.start < first_entry { some(whole) } else { @headed_document(file, passage) }
    if headed is some(covered) { headings.get_or_insert(covered, "").add("{text}\n") }
    found = marks.read(text)
    if found.is_empty() { continue }
    for mention in mentions_in(file, subject(file, passage)) {
      // A heading may stand directly above a root, and is still only about what's written there.
      if headed is none or not @roots.has(mention.value) { @mark(mention, found) }
    }
  }

  for covered, heading in headings {
    found = marks.read(heading)
    if found.is_empty() { continue }
    for mention in mentions_in(file, covered) {
      if @unit_for(mention.value, found) is :minor { @add(mention.value, none, :minor) }
    }
  }
}

// The document whose heading a passage is part of. One directly above `---` is about that line.
fn Marker.headed_document(self, file: File, passage: Span) -> Span? {
  about = subject(file, passage).start
  started = file.yaml_documents.partition_point(each => each.start <= about)
  document = try file.yaml_documents.get(started - 1)
  if passage.start < @first_entry(file, document) { document } else { none }
}

fn Marker.first_entry(self, file: File, span: Span) -> Int {
  mentions_in(file, span).first_where(each => not @roots.has(each.value))?.at else span.end
}

// Any mark holds for a scalar, but only one of minor units reaches below a parent.
fn Marker.mark(edit self, mention: Mention, found: Marks) {
  tree = @tree
  var seen = Set<(Id, Id?)>()
  tree.walk(mention.value, mention.key, (id, key) => {
    if not seen.add((id, key)) { return false }
    unit = @unit_for(id, found)
    if unit is :minor or (unit is not :major and id == mention.value) { @add(id, key, unit) }
    true
  })
}

fn Marker.unit_for(self, id: Id, found: Marks) -> Unit {
  scalar = @tree.scalar(id) else return :major
  found.unit_for(written.read(scalar, @table))
}

fn Marker.add(edit self, id: Id, key: Id?, unit: Unit) {
  edit known = @marked.units.get_or_insert((id, key), :major)
  known = known.with_another(unit)
}
