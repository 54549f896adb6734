// Carries out a plan on the files' text, and leaves every other byte as it was.
import ./names
import ./plan { Plan }
import ./tree { FileId, Tree }

type Edit { start: Int, end: Int, text: Text }

// The new text of each file that changes.
pub fn rewritten(tree: Tree, plan: Plan) -> List<(FileId, Text)> {
  var edits = Map<FileId, List<Edit>>()
  for key in plan.keys {
    node = tree.nodes[key]
    suffix = names.minor_suffix(tree.text(key))
    edits.get_or_insert(node.file, []).push(Edit { start: node.end, end: node.end, text: suffix })
  }

  for value, change in plan.values {
    node = tree.nodes[value]
    edits.get_or_insert(node.file, [])
      .push(Edit { start: node.start, end: node.end, text: change.text })
  }

  edits.map((file, own) => (file, apply(tree.files[file].text, own.sorted_by(each => each.start))))
}

fn apply(text: Str, edits: [Edit]) -> Text {
  var edited = "", copied = 0
  for each in edits {
    edited.add(text[copied..each.start])
    edited.add(each.text)
    copied = each.end
  }

  edited + text[copied..]
}
