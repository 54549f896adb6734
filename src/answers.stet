// Reads the user's answers, which say what currency is meant where the files leave it in doubt.
import ./places { Table }
import ./reader
import ./tree { BadInput, Id, Tree }

pub type Meant = code(Text) | example

// `position` is where the answer starts, such as ans.yaml:2. `file` and `at` are as they're
// written.
pub data Answer { position: Text, file: Text, at: Text?, meant: Meant }

// Reads a YAML or JSON list, with items such as `{file: eu.yaml, at: card, currency: EUR}`.
pub fn read(name: Str, text: Str, table: Table) -> List<Answer> {
  var parsed = Tree {}
  file = reader.read_file(edit parsed, name, text)
  wrong_shape = BadInput { message: "{name}: expected a list of answers" }
  [root] = parsed.files[file].roots else fail wrong_shape
  :list(items) = parsed.nodes[root].value else fail wrong_shape

  // An item's first mention is its dash, which may be on a line of its own.
  mentions = parsed.files[file].mentions.group_by(mention => mention.value)
  items.map(item => {
    read_answer(parsed, item, parsed.files[file].position(mentions[item][0].at), table)
  })
}

fn read_answer(parsed: Tree, id: Id, position: Str, table: Table) -> Answer {
  :mapping(mapping) = parsed.nodes[id].value
    else fail fault(position, "expected an answer, with `file` and `currency`")
  var fields = Map<Text, Text>()
  for entry in mapping.entries {
    field = parsed.text(entry.key)
    if field is not "file" | "at" | "currency" {
      fail fault(position, "an answer has `file`, `at` and `currency`, but no `{field}`")
    }

    if fields.has(field) { fail fault(position, "`{field}` is given twice") }
    not_text = fault(position, "`{field}` has to be plain text")
    value = parsed.scalar(entry.value) else fail not_text
    if value.is_null() or not value.is_literal() { fail not_text }
    fields[field] = value.text
  }

  file = fields.get("file") else fail fault(position, "`file` is missing")
  currency = fields.get("currency") else fail fault(position, "`currency` is missing")
  meant: Meant = if currency == "example" { :example } else { :code(currency.upper_ascii()) }
  if meant is :code(code) and not table.places.has(code) {
    fail fault(position, "{currency} isn't in the table")
  }

  Answer { position, file, at: fields.get("at"), meant }
}

pub fn fault(position: Str, problem: Str) -> BadInput {
  BadInput { message: "{position}: {problem}" }
}
