// Carries out a plan on the files' text, and leaves every other byte as it was.
import ./names
import ./plan { Change, Plan }
import ./tree { FileId, Id, Tree }

type Edit { start: Int, end: Int, text: Text } where start <= end

// The new text of each file that changes.
pub fn rewritten(tree: Tree, plan: Plan) -> List<(FileId, Text)> {
  // A file gets each of the edits that are planned for it, once, and no others.
  claim every changed in result {
    tree.files.get(Int(changed.0)) is some(file)
      and is_edited(file.text, planned_edits(tree, plan, changed.0), changed.1)
  }

  claim every file: FileId {
    result.any(changed => changed.0 == file) == (planned_edits(tree, plan, file).size > 0)
  }

  // So no file changes unless one of the plan's keys or values is in it.
  claim every files: Set<FileId> {
    if (every key in plan.keys { tree.is_in(key, files) })
        and every value, _ in plan.values { tree.is_in(value, files) } {
      every changed in result { files.has(changed.0) }
    }
  }

  edits_by_file(tree, plan).map((file, edits) => (file, apply_all(tree.files[file].text, edits)))
}

spec fn planned_edits(tree: Tree, plan: Plan, file: FileId) -> [Edit] {
  renamings(tree, plan.keys.keys(), file) + replacements(tree, plan.values.entry_list(), file)
}

// A key keeps its text, and gets its suffix at the end.
spec fn renamings(tree: Tree, keys: [Id], file: FileId) -> [Edit] {
  claim result.size == 0 or any key in keys { tree.nodes.get(Int(key))?.file == file }

  key = keys.last() else return []
  earlier = renamings(tree, keys[..keys.size - 1], file)
  node = tree.nodes.get(Int(key)) else return earlier
  if node.file != file { return earlier }
  earlier + [Edit { start: node.end, end: node.end, text: names.minor_suffix(tree.spelling(key)) }]
}

// A value is replaced whole.
spec fn replacements(tree: Tree, values: [MapEntry<Id, Change>], file: FileId) -> [Edit] {
  claim result.size == 0 or any entry in values { tree.nodes.get(Int(entry.key))?.file == file }

  entry = values.last() else return []
  earlier = replacements(tree, values[..values.size - 1], file)
  node = tree.nodes.get(Int(entry.key)) else return earlier
  if node.file != file or node.end < node.start { return earlier }
  earlier + [Edit { start: node.start, end: node.end, text: entry.value.text }]
}

fn edits_by_file(tree: Tree, plan: Plan) -> Map<FileId, List<Edit>> {
  claim every file: FileId {
    (result.get(file) else []) == planned_edits(tree, plan, file)
  }

  claim every _, own in result { own.size > 0 }

  var edits = Map<FileId, List<Edit>>()
  for key in plan.keys {
    invariant every file: FileId {
      (edits.get(file) else [])
        == renamings(tree, plan.keys.keys()[..plan.keys.size - _rest.size()], file)
    }

    node = tree.nodes[key]
    suffix = names.minor_suffix(tree.text(key))
    edits.get_or_insert(node.file, []).push(Edit { start: node.end, end: node.end, text: suffix })
  }

  for value, change in plan.values {
    invariant every file: FileId {
      (edits.get(file) else [])
        == renamings(tree, plan.keys.keys(), file)
          + replacements(tree, plan.values.entry_list()[..plan.values.size - _rest.size()], file)
    }

    node = tree.nodes[value]
    edits.get_or_insert(node.file, [])
      .push(Edit { start: node.start, end: node.end, text: change.text })
  }

  edits
}

fn apply_all(text: Str, edits: [Edit]) -> Text {
  claim is_edited(text, edits, result)

  apply(text, edits.sorted_by(each => each.start))
}

spec fn is_edited(before: [u8], edits: [Edit], after: [u8]) -> Bool {
  any sorted: List<Edit> {
    is_permutation(sorted, edits)
      and are_in_order(sorted)
      and end_of(sorted) <= before.size
      and after == spliced(before, sorted)
  }
}

// Panics if the edits overlap or are out of order.
fn apply(text: Str, edits: [Edit]) -> Text {
  claim are_in_order(edits) and end_of(edits) <= text.size
  claim result.bytes == spliced(text, edits)

  // A byte that no edit covers is still there, and has only moved by what those before it added.
  claim every count in 0..=edits.size {
    every at in end_of(edits[..count])..(edits.get(count)?.start else text.size) {
      result.bytes.get(at + growth(edits[..count])) == text.bytes.get(at)
    }
  }

  var edited = "", copied = 0
  for done, each in edits {
    // The text is copied as far as the end of the last edit that was made.
    invariant copied == end_of(edits[..done]) and are_in_order(edits[..done])
    invariant every end in copied..=text.size {
      spliced(text.bytes[..end], edits[..done]) == edited.bytes + text.bytes[copied..end]
    }

    invariant edited.size == copied + growth(edits[..done])
    invariant every count in 0..done {
      every at in end_of(edits[..count])..edits[count].start {
        edited.bytes.get(at + growth(edits[..count])) == text.bytes.get(at)
      }
    }

    edited.add(text[copied..each.start])
    edited.add(each.text)
    copied = each.end
  }

  edited + text[copied..]
}

// Makes the edits one at a time from the last, so that the others' offsets still hold.
spec fn spliced(text: [u8], edits: [Edit]) -> [u8] {
  last = edits.last() else return text
  if not 0 <= last.start <= last.end <= text.size { return text }
  spliced(text[..last.start], edits[..edits.size - 1]) + last.text.bytes + text[last.end..]
}

spec fn are_in_order(edits: [Edit]) -> Bool {
  every at, each in edits { 0 <= end_of(edits[..at]) <= each.start <= each.end }
}

spec fn end_of(edits: [Edit]) -> Int { edits.last()?.end else 0 }

spec fn growth(edits: [Edit]) -> Int { edits.sum(each => each.text.size - (each.end - each.start)) }
