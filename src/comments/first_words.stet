// Works out which values a comment's first word is about, as in `fees:  # in percent`.
import ../names { Vocabulary }
import ../places { Table }
import ../roles { Unit }
import ../tree { Id, Tree }
import ../words

// `own` comes from the comments right after a node, its key or an alias of it. `inherited` has
// those of all that's above it too.
pub type FirstWords { own: Map<Id, Unit> = Map(), inherited: Map<Id, Unit> = Map() }

pub fn FirstWords.own_unit(self, id: Id) -> Unit { @own.get(id) else :major }

pub fn FirstWords.unit(self, id: Id) -> Unit { @inherited.get(id) else :major }

pub fn find(tree: Tree, table: Table) -> FirstWords {
  vocabulary = Vocabulary { table }  // The options are about keys, and not about comments.
  var found = FirstWords {}
  for id: Id, node in tree.nodes {
    if tree.files[node.file].comments.is_empty() { continue }
    found.add(tree, id, unit_after(tree, id, vocabulary))
    :mapping(mapping) = node.value else continue
    for entry in mapping.entries {
      found.add(tree, entry.value, unit_after(tree, entry.key, vocabulary))
    }
  }

  found
}

fn FirstWords.add(edit self, tree: Tree, top: Id, unit: Unit) {
  if unit is :major { return }
  @own[top] = @own_unit(top).with_another(unit)
  tree.walk(top, none, (id, _) => {
    if @unit(id).with_another(unit) == @unit(id) { return false }
    @inherited[id] = unit
    true
  })
}

// The unit that's given right after a key, a value, a closing bracket or an alias.
fn unit_after(tree: Tree, id: Id, vocabulary: Vocabulary) -> Unit {
  node = tree.nodes[id]
  text = tree.files[node.file].text
  var ends = (tree.aliases.get(id) else []).map(alias => alias.end)
  if node.value is :scalar(_) or text[node.start] is '[' | '{' { ends.push(node.end) }

  var unit = Unit.major
  for end in ends {
    comment = next_comment(text[end..]) else continue
    unit = unit.with_another(unit_of_comment(comment, tree.scalar(id)?.text else "", vocabulary))
  }

  unit
}

// The unit of a comment such as "in cents" or "percent of the total". It may repeat its value
// first.
fn unit_of_comment(comment: Str, value: Str, vocabulary: Vocabulary) -> Unit {
  first = words.split(comment.trim().trim_prefix(value))
    .first_where(word => word.lower_ascii() is not "in" | "as" | "a" | "an" | "already")
  if first is some(word) { roles.unit_of(vocabulary.name(word)) } else { :major }
}

const punctuation = ascii_set("\"':,[\{ \t")
const property_ends = ascii_set("\"',[\{ \t\r\n")

// The beginning of a comment that has only punctuation, anchors and tags before it.
fn next_comment(text: Str) -> Str? {
  var rest = text[text.bytes.skip(0, punctuation)..]
  while rest.get(0) is some('&' | '!') {
    rest = rest[rest.bytes.skip(try rest.find_in(property_ends), punctuation)..]
  }

  comment = rest.strip_prefix("#") else rest.strip_prefix("//") else try rest.strip_prefix("/*")
  comment.first_bytes(80).cut('\n').0
}
