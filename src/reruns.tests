// Runs twice on generated examples, whose other amounts may change between the runs.
import ./runs

// Returns the new text, and what's reported of the amount 15.
fn convert(text: Str, ignored: [Text]) -> (Text, Text) {
  ran = runs.run([("a.yaml", text)], ignored: ignored, listed: "\{USD: 2, JPY: 0}")
  (ran.texts()[0], ran.lines.filter(line => line.contains(": 15 ")).join("\n"))
}

const amounts: List<Text> = [
  "note: none",
  "amount: 5",
  "amount: 5 USD",
  "amount: 500 JPY",
  "amount: \{JPY: 500}",
  "amount: \{value: 500 JPY}",
  "amount_minor: 500 JPY",
  "amount_minor: \{value: 500, currency: JPY}",
]

test "a second run leaves what the first found unclear, whatever is merged or named by an option" {
  fee = each("fee: 15", "expected: \{fee: 15}", "fee: \{value: 1 USD, max: 15}")
  text = "currency: USD\ncase: \{<<: \{{each(amounts)}}, {each(amounts)}, {fee}}"
  ignored: List<Text> = if each(false, true) { ["amount_cents", "value_cents"] } else { [] }
  (after, first) = convert(text, ignored)
  expect convert(after, ignored) == (after, if first.contains(" is left") { first } else { "" })
}

test "a second run with the same answers changes nothing, whatever the first one's keys override" {
  (example, fee, amount) = each(
    ("ENTRIES, fee: 15", "case.fee", "case.amount"),
    ("input: \{ENTRIES}, expected: \{fee: 15}", "case.expected", "case.input"),
  )
  entries = example.replace("ENTRIES", "<<: *first, {each(amounts[1..])}")
  text = "{each("", "currency: EUR")}\nfirst: &first \{{each(amounts)}}\ncase: \{{entries}}"
  meant = each("JPY", "example", "example EUR", "example JPY")
  said = meant.words().map(word => ". {fee} {word}") + [". {amount} USD"]
  after = runs.run([("a.yaml", text)], said).files
  expect runs.run(after, said).files == after
}

test "after a killed run, an overridden amount's currency still settles nothing" {
  text = "{each("", "currency: EUR")}\ncase: \{input: \{include: b, amount: x}, expected_fee: 15}"
  expect runs.outcome([text, "amount_minor: 500 JPY"], ["a.yaml example"]) == ""
}

test "but a currency that's in force does, once the amounts around it are converted" {
  (overridden, meant) = each(("JPY", "example"), ("JPY", "JPY"), ("KWD", "JPY"))
  input = "\{<<: \{amount_minor: 5 {overridden}}, amount_minor: 6 JPY}"
  text = "currency: EUR\ncase: \{input: {input}, expected_fee: 15}"
  expect runs.outcome([text], [". example", ". {meant}"]) == "15=JPY"
}

test "a second run with the same --only changes nothing, whichever file has the amount or the fee" {
  fee = each("fee: 15", "expected: \{fee: 15}")
  (own, merged) = if each(false, true) { (fee, "") } else { ("", fee) }
  files: List<(Text, Text)> = [
    ("a.yaml", "currency: USD\ninclude: b\n{each(amounts)}\n{own}"),
    ("b.yaml", "{each(amounts)}\n{merged}"),
  ]
  said: List<Text> = if each(false, true) { [". example"] } else { [] }
  only: List<Text> = [each("a.yaml", "b.yaml")]
  after = runs.run(files, said, only: only).files
  expect runs.run(after, said, only: only).files == after
}
