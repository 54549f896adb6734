// Runs twice on generated examples, whose other amounts may change between the runs.
import ./names
import ./places
import ./plan
import ./reader
import ./report
import ./rewrite
import ./trace
import ./tree { Tree }

// Returns the new text, and what's reported of the amount 15.
fn convert(text: Str, ignored: [Text]) -> (Text, Text) {
  var read = Tree {}
  _ = reader.read_file(edit read, "a.yaml", text)
  vocabulary = names.vocabulary(places.read_table("t.yaml", "\{USD: 2, JPY: 0}"), [], ignored)
  traced = trace.trace(read, vocabulary)
  planned = plan.make(read, vocabulary, traced)
  lines = report.make(read, traced, planned).lines.filter(line => line.contains(": 15 "))
  (if rewrite.rewritten(read, planned) is [(_, after)] { after } else { text }, lines.join("\n"))
}

const amounts: List<Text> = [
  "note: none",
  "amount: 5",
  "amount: 5 USD",
  "amount: 500 JPY",
  "amount: \{JPY: 500}",
  "amount: \{value: 500 JPY}",
  "amount_minor: 500 JPY",
  "amount_minor: \{value: 500, currency: JPY}",
]

test "a second run leaves what the first found unclear, whatever is merged or named by an option" {
  fee = each("fee: 15", "expected: \{fee: 15}", "fee: \{value: 1 USD, max: 15}")
  text = "currency: USD\ncase: \{<<: \{{each(amounts)}}, {each(amounts)}, {fee}}"
  ignored: List<Text> = if each(false, true) { ["amount_cents", "value_cents"] } else { [] }
  (after, first) = convert(text, ignored)
  expect convert(after, ignored) == (after, if first.contains(" is left") { first } else { "" })
}
