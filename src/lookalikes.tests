// Tries the numbers whose keys only look like names for money.
import ./runs { outcome, run }

// Each has the key that --amount has to name, and then the entries.
const lookalikes: List<(Text, Text)> = [
  ("variable_fee", "variable_fee: 2.9"),
  ("variable_fee", "variableFee: [2.9]"),
  ("variable_fee", "variable_fee: \{value: 2.9}"),
  ("ad_valorem_fee", "AD_VALOREM_FEE: \{USD: 1.2}"),
  ("auto_refund", "auto_refund: 1"),
  ("auto_renew_fee", "autoRenewFee: '0'"),
  ("minimum", "amount: \{type: number, minimum: 0.50}"),
  ("maximum", "maximum: 5, type: integer, currency: USD"),
  ("maximum", "price: \{<<: \{type: [number, 'null']}, maximum: 5}"),
]

const places_of_use: List<Text> = [
  "plan: \{ENTRIES}",
  "plans: [\{card: \{ENTRIES}}]",
  "defaults: &a \{ENTRIES}\nplan: \{<<: *a}",
  "plan: !include b",
  "plan: \{include: b}",
]

test "a lookalike is left and reported wherever it is, until its key is given with --amount" {
  (key, entries) = each(lookalikes)
  place = each(places_of_use)
  files: List<(Text, Text)> = [
    ("a.yaml", "currency: USD\n{place.replace("ENTRIES", entries)}"),
    ("b.yaml", if place.contains("include") { "\{{entries}}" } else { "\{}" }),
  ]
  said: List<Text> = if each(false, true) { [". USD"] } else { [] }
  ran = run(files, said, ["type"], amounts: ["fee", "refund", "amount"])
  expect ran.files == files
  expect ran.lines is [line] and line.contains("it may be an amount")
  expect run(files, said, amounts: [key]).lines is [changed] and changed.contains(" -> ")
  expect run(files, said, [key]).lines.is_empty()
}

test "what's only near those rules is money" {
  entries = each(
    "auto_refund: 2",
    "auto_refund: 1.00",
    "auto_refund: 1 USD",
    "semi_auto_fee: 1",
    "variable_cost: 1",
    "variable_fee: \{min: 1}",
    "variable_fee: 2.9, fixed: 1",
    "amount: \{type: number, min: 1}",
    "amount: \{type: fixed, minimum: 1}",
    "type: number, fee: \{minimum: 1}",
    "type: number, minimum_fee: 1",
  )
  expect outcome(["currency: USD\nplan: \{{entries}}"], []).words().count() == 1
}
