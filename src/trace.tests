import ./places { Table }
import ./reader

// Each use that is an amount or a problem, as the value and then its currencies or its role.
fn uses_in(text: Str, file_name: Str = "a.yaml", ignored: [Text] = []) -> Text {
  var read = Tree {}
  _ = reader.read_file(edit read, file_name, text)
  var shown = List<Text>()
  for id, uses in trace(read, names.vocabulary(Table { places: Map() }, [], ignored)).uses {
    for use in uses {
      codes = use.sources.map(source => source.code else "?").join("/")
      if use.role is :amount { shown.push("{read.text(id)}={codes}") }
      if use.role.problem is not none { shown.push("{read.text(id)}:{use.role.name}") }
    }
  }

  shown.join(" ")
}

test "a currency is found beside an amount or on a parent" {
  expect uses_in("fee: 1\ncurrency: usd\njp:\n- \{price: 2, currency: JPY}\n- cost: 3")
    == "1=USD 2=JPY 3=USD"
  expect uses_in("- currency: USD\n- fee: 1") == "1="
  expect uses_in("currency: USD\n---\nfee: 1") == "1="
  expect uses_in("EUR: \{card: \{fee: 1}}") == "1=EUR"
  expect uses_in("currency: \{code: JPY}\nfee: 1") == "1=JPY"
  expect uses_in("currency: USD\ncurrencies:\n- \{code: JPY, fee: 1}\nfee: 2") == "1=JPY 2=USD"
}

test "a key may hold a list, or an amount for each currency" {
  expect uses_in("currency: USD\namounts: [1, null, 2 EUR]") == "1=USD 2 EUR=EUR"
  expect uses_in("currency: USD\nfee: \{eur: 1, JPY: [2], all: 3}") == "1=EUR 2=JPY 3=?"
  expect uses_in("fee_usd: 1 EUR") == "1 EUR=USD/EUR"
  expect uses_in("currency: USD\nfees: [1, \{fee: 2}]") == "1:among_blocks 2=USD"
}

test "a currency that can't be read isn't replaced by the parent's" {
  stated = each("", "null", "$\{CUR}", "!env CUR", "\{name: yen}", "[]", "[\{code: JPY}]")
  expect uses_in("currency: USD\na:\n  currency: {stated}\n  fee: 1") == "1=?"
}

test "each code of a currency counts" {
  expect uses_in("currency: \{code: JPY, code: KWD}\nfee: 1") == "1=JPY/KWD"
}

test "a qualified currency may be a numeric code, but not any other number" {
  rest = "currency: USD\nsettlement_amount: 1"
  expect uses_in("settlement_currency: {each("392", "'392'")}\n{rest}") == "1=392"
  expect uses_in("settlement_currency: 048\n{rest}") == "1=048"
  other = each("max_currencies: 100", "days_per_currency: 100", "minor_units_per_currency: 100")
  expect uses_in("{other}\n{rest}") == "1=USD"
  expect uses_in("settlement_currency: {each("null", "false", "0")}\n{rest}") == "1=USD"
}

test "a code under a converted key states no currency if it's listed with a count" {
  expect uses_in("currency: USD\nfee_minor: [392, JPY]\ncost: 1") == "1=USD"
  expect uses_in("currency: USD\nfee_minor: [JPY]\ncost: 1") == "1=USD/JPY"
}

test "other currencies in a block cast doubt" {
  expect uses_in("currencies: [USD, EUR]\nfee: 1") == "1=USD/EUR"
  expect uses_in("currency: USD\na: \{from: USD, to: EUR, amount: 1, to_amount: 2}")
    == "1=USD/EUR 2=EUR"
  expect uses_in("currency: USD\nmulti_currency: true\nfee: 1") == "1=USD"
}

test "a parent, a label, a comment or the file's name can mark a ratio" {
  expect uses_in("currency: USD\nexchange_rates: \{a: [\{amount: 1.1}], EUR: 1.2}")
    == "1.1:maybe_ratio"
  expect uses_in("currency: USD\nfee: \{type: percent, amount: 2.9}") == "2.9:maybe_ratio"
  expect uses_in("currency: USD\nfee: '2.9' # percent\ncost: 1") == "2.9:maybe_ratio 1=USD"
  expect uses_in("currency: USD\nfees: # in %\n- 2.9") == "2.9:maybe_ratio"
  expect uses_in("- \{currency: EUR, value: 1.08}", "exchange_rates.yaml") == ""
}

test "an alias is another use of its value" {
  expect uses_in("us: \{currency: USD, a: &a \{fee: 1}}\njp: \{currency: JPY, a: *a}")
    == "1=USD 1=JPY"
}

test "aliases that multiply don't take long" {
  var text = "currency: USD\na0: &a0 \{fee: 1}\n"
  for n in 1..60 { text.add("a{n}: &a{n} [*a{n - 1}, \{x: *a{n - 1}}]\n") }
  expect uses_in(text) == "1=USD"
}

test "aliases that stack too deep are refused" {
  var text = "a0: &a0 \{fee: 1}\n"
  for n in 1..=11 {
    text.add("a{n}: &a{n} {"\{x: ".repeat(100)}*a{n - 1}{"}".repeat(100)}\n")
  }

  expect uses_in("{text}USD: *a9") == "1= 1=USD"
  expect uses_in("{text}USD: *a11") fails tree.BadInput {
    message: "a.yaml:1: this is nested too deeply to follow",
  }
}

test "a merged mapping gives its currency, unless that's overridden" {
  bases = "- &us \{currency: USD}\n- &jp \{currency: JPY}\n"
  expect uses_in("{bases}- \{<<: *us, fee: 1}") == "1=USD"
  expect uses_in("{bases}- \{<<: *us, currency: EUR, fee: 1}") == "1=EUR"
  expect uses_in("{bases}- \{<<: [*us, *jp], fee: 1}") == "1=USD/JPY"
}

test "a merged amount is used under the new currency, unless it's overridden" {
  base = "- &us \{currency: USD, fee: 1}\n"
  expect uses_in("{base}- \{<<: *us, currency: JPY}") == "1=USD 1=JPY"
  expect uses_in("{base}- \{<<: *us, currency: JPY, fee: 2}") == "1=USD 2=JPY"
  expect uses_in("{base}- \{<<: *us, currency: JPY, fee_minor: 2}") == "1=USD"
}

test "only a mapping can be merged" {
  expect uses_in("<<: 1") fails tree.BadInput { message: "a.yaml:1: only a mapping can be merged" }
}

test "merges that multiply don't take long" {
  var text = "currency: USD\na0: &a0 \{fee: 1}\n"
  for n in 1..60 { text.add("a{n}: &a{n} \{<<: [*a{n - 1}, *a{n - 1}]}\n") }
  expect uses_in(text) == "1=USD"
}

test "a key with a suffix hides just the merged key that gets its name" {
  (key, value, new_key) = each(
    ("fee", "1", "fee_minor"),
    ("unitPrices", "[1]", "unitPricesMinor"),
    ("fees", "\{fee: 1}", "fees"),
    ("fees", "[\{fee: 1}]", "fees"),
    ("card", "\{fee: 1}", "card"),
    ("to", "EUR", "to"),
    ("type", "percent", "type"),
  )
  own = key + each("_minor", "Minor", "-minor", " minor", "_MINOR")
  text = "- &a \{currency: USD, {key}: {value}}\n- \{<<: *a, currency: JPY, cost: 2, KEY: null}"
  expect uses_in(text.replace("KEY", own))
    == uses_in(text.replace("KEY", if own == new_key { key } else { "unrelated" }))
}

test "a code in small letters states a currency too" {
  expect uses_in("currency: USD\njapan: \{unit: jpy, amount: 500}") == "500=JPY"
}

fn takes_parents_currency(entry: Str) -> Bool {
  uses_in("currency: USD\njapan:\n  {entry}\n  fee: 50").words().has("50=USD")
}

test "a parent's currency doesn't govern a block that names another, however it does" {
  key = each("currency", "currencies", "currency_id", "fee_currency", "unit", "code", "cur", "to")
  code = each("JPY", "jpy")
  expect not takes_parents_currency(
    "{key}: {each("{code}", "'{code}'", "[{code}]", "[USD, {code}]")}"
  )
}

test "nor one that has a currency which can't be read" {
  key = each("", "fee_")
    + each("currency", "ccy")
    + each("", "_id", "_name", "_symbol", "_code_numeric", "_iso4217", "Alpha3")
  value = each("392", "48", "try", "yen", "¥", "$\{CUR}", "!env NO", "\{default: JPY, USD: x}")
  expect not takes_parents_currency("{key}: {value}")
}

test "a unit that's both a word and a code is unclear, and other such words say nothing" {
  expect uses_in("currency: USD\na: \{unit: {each("try", "php")}, fee: 1}") == "1=?"
  expect takes_parents_currency(each("scope: all", "name: Ron", "unit: month", "currency_id: null"))
}

test "a currency's symbol or name casts no doubt on the code beside it" {
  expect uses_in("currency: JPY\n{each("currency_symbol: ¥", "currency_name: yen")}\nfee: 1")
    == "1=JPY"
}

test "a key that's a pair of currencies has both, however they're joined" {
  expect uses_in("currency: USD\n{each("USD/JPY", "usd_jpy", "USDJPY", "usdjpy")}: \{fee: 150}")
    == "150=USD/JPY"
}

// The currencies in question for the amount 15, in an example that's under dollars.
fn candidates(example: Str, ignored: [Text] = []) -> Text {
  uses_in("currency: USD\njp: &jp \{currency: JPY}\ncase: \{{example}}", ignored: ignored)
    .words()
    .filter_map(use => use.strip_prefix("15="))
    .join(" ")
}

test "a result is known by a whole word, and its amounts may be at any depth" {
  shape = each("KEY_fee: 15", "KEY: \{fee: 15}", "the-KEY: [\{lines: \{fees: [15]}}]")
  example = "input: \{currency: JPY}, {shape}"
  word = each("expected", "expect", "output", "Result", "RESPONSE")
  expect candidates(example.replace("KEY", word)) == "USD/JPY"
  expect candidates(example.replace("KEY", each("unexpected", "results", "us"))) == "USD"
}

const ways_to_state_yen: List<Text> = [
  "currency: JPY",
  "currency: \{code: jpy}",
  "settlement_currency: JPY",
  "to: [JPY]",
  "args: [[500, JPY]]",
  "price: 500 JPY",
  "price_minor: JPY 500",
  "price: JPY500",
  "price: '1,000 jpy'",
  "price_jpy: 500",
  "price: \{JPY: 500}",
  "JPY: \{price: 500}",
  "<<: *jp",
  "settings: *jp",
]

test "a currency that's stated beside a result casts doubt, however and however deep" {
  place = each("\{ENTRY}", "\{body: \{ENTRY}}", "[x, [\{ENTRY}]]", "\{currency: USD, a: \{ENTRY}}")
  other = "{each("input", "response")}: {place.replace("ENTRY", each(ways_to_state_yen))}"
  expect candidates(
    each("{other}, expected: \{fee: 15}", "expected_fee: 15, currency: USD, {other}")
  ) == "USD/JPY"
}

test "so does one that can't be read" {
  entry = each("currency: !env CUR", "currency_symbol: ¥", "price: ¥500")
  expect candidates("input: \{{entry}}, expected_fee: 15") == "USD/?"
}

test "so does one in an ignored key, at any depth" {
  ignored: List<Text> = [each("input", "price", "to", "settings", "settlement_currency")]
  expect candidates("input: \{{each(ways_to_state_yen)}}, expected_fee: 15", ignored) == "USD/JPY"
  expect candidates("payer_currency: !env CUR, expected_fee: 15", ["payer_currency"]) == "USD/?"
}

test "an ignored key casts no doubt on anything but a result" {
  entry = each("amount: \{value: 500, currency: JPY}", "amount: \{to: JPY}", "to: JPY")
  ignored: List<Text> = [if entry.contains("to:") { "to" } else { "amount" }]
  expect candidates("{entry}, expected_fee: 15, fee: 15", ignored) == "USD/JPY USD"
}

test "what states no other currency casts no doubt on a result" {
  entry =
    each("currency: USD", "non_jpy_fee: 1", "scope: all", "id: TOP10", "<<: *jp, currency: USD")
  expect candidates("input: \{{entry}}, expected_fee: 15") == "USD"
  expect candidates("expected: \{fee: 15, other: *jp}") == "USD"
}

test "a result may state its own currency" {
  own = each(
    "expected: \{currency: USD, a: \{fee: 15}}",
    "expected: \{fee_currency: USD, fee: 15}",
    "expected: \{fee_usd: 15}",
    "expected: \{fee: \{USD: 15}}",
    "expected_usd: \{fee: 15}",
    "expected_currency: USD, expected: \{fee: 15}",
    "output_fee_currency: USD, output_fee: 15",
  )
  expect candidates("input: *jp, {own}") == "USD"
}

test "a currency that's stated for more than the result comes from outside it" {
  example = each(
    "input: *jp, fee_currency: USD, expected_fee: 15",
    "USD: \{input: *jp, expected_fee: 15}",
    "expected_currency: USD, a: \{input: *jp, expected_fee: 15}",
    "expected: \{currency: USD, request: *jp, response: \{fee: 15}}",
  )
  expect candidates(example) == "USD/JPY"
}

test "a result beside aliases that multiply doesn't take long" {
  var text = "a0: &a0 [*jp]"
  for n in 1..60 {
    text.add(", a{n}: &a{n} \{input: *a{n - 1}, output: *a{n - 1}}")
  }

  expect candidates("{text}, expected_fee: 15") == "USD/JPY"
}

test "a parent's currency is in doubt beside an `amount` that states another, however it does" {
  amount = each("amount", "Amount", "amount_minor")
    + ": "
    + each("500 JPY", "[JPY 500]", "\{JPY: 500}", "\{value: 500, currency: JPY}", "\{<<: *jp}")
  fee = each(
    "fee: 15",
    "fees: [15]",
    "total: 15, cost: 1",
    "fee: \{value: 15}",
    "fee: \{fixed: 15}",
  )
  expect candidates(each("{amount}, {fee}", "USD: \{{fee}, {amount}}")) == "USD/JPY"
}

test "an `amount` casts no doubt on a currency that's stated beside it, or on another block" {
  rest = each(
    "currency: USD, fee: 15",
    "fee_currency: USD, fee: 15",
    "fee_usd: 15",
    "us: \{fee: 15}",
    "refund: \{fee: 15}",
  )
  expect candidates("amount: 500 JPY, {rest}") == "USD"
  expect candidates("amount: [15, 500 JPY]") == "USD"
}

test "only a key that's just `amount` casts that doubt" {
  other = each("amount: 5 USD", "max_amount: 500 JPY", "amount_jpy: 500", "price: 500 JPY")
  expect candidates("{other}, fee: 15") == "USD"
}
