import ./runs { outcome, run }

// Each is a block that's about a pair, in which ENTRIES stand.
const pairs: List<Text> = [
  "EURUSD: \{ENTRIES}",
  "USD/JPY: [\{ENTRIES}]",
  "usd_to_jpy: \{history: \{today: \{ENTRIES}}}",
  "USD_TRY: \{ENTRIES}",
  "GBPUSD: \{<<: \{ENTRIES}}",
  "defaults: &a \{ENTRIES}\nusdjpy: *a",
  "a: \{from: USD, to: JPY, ENTRIES}",
  "a: \{ENTRIES, To: usd, From: try}",
  "a: \{from: USD, to: [USD, EUR], ENTRIES}",
  "a: \{base: EUR, quote: USD, ENTRIES}",
  "a: \{<<: \{base_currency: GBP}, quote_currency: USD, ENTRIES}",
  "a: \{source_currency: USD, target_currency: JPY, ENTRIES}",
  "a: \{sourceCurrency: \{code: USD}, targetCurrency: 392, ENTRIES}",
]

const prices: List<Text> = [
  "price: NUMBER",
  "prices: [NUMBER]",
  "bidPrice: NUMBER",
  "fixed_price: NUMBER",
  "price_usd: NUMBER",
  "price: \{USD: NUMBER}",
  "price: \{amount: NUMBER}",
  "price: \{value: NUMBER, currency: USD}",
  "price: \{bid: NUMBER}",
  "price: \{steps: [\{fixed_fee: NUMBER}]}",
]

test "a pair's price is left as a rate, whatever gives it a currency and whatever is ignored" (
  pair: u8,
  price: u8,
  stated: u8,
  is_answered: Bool,
  are_sides_ignored: Bool,
) {
  ways_to_state: List<(Text, Text, Text)> = [
    ("", "", "1.08"),
    ("currency: USD\n", "", "1.08"),
    ("", ", currency: USD", "1.08"),
    ("", ", price_currency: USD", "1.08"),
    ("", "", "1.08 USD"),
  ]
  (above, beside, number) = ways_to_state[Int(stated) % ways_to_state.size]
  entries = prices[Int(price) % prices.size].replace("NUMBER", number) + beside
  text = above + pairs[Int(pair) % pairs.size].replace("ENTRIES", entries)
  said: List<Text> = if is_answered { [". USD"] } else { [] }
  ignored: List<Text> = if are_sides_ignored { ["from", "base", "target_currency"] } else { [] }
  ran = run([("a.yaml", text)], said, ignored)
  expect ran.files[0].1 == text
  expect ran.lines is [line] and line.ends_with("it may be a percentage or a rate")
}

test "a pair's fees and other amounts are money" {
  text = each(pairs).replace("ENTRIES", "price: 150, fee: 1, amount: 2, cost: \{value: 3}")
  expect outcome([text], [". USD"]) == "1=USD 2=USD 3=USD"
}

test "a price may hold its pair" {
  entries = "{each("value", "amount")}: 1.08 USD, fee: 1 USD"
  text = each("prices: \{EURUSD: \{{entries}}}", "price: \{base: EUR, quote: USD, {entries}}")
  expect outcome([text], []) == "1=USD"
}

test "a price with no pair is money" {
  text = each(
    "from: USD\nto: usd\nprice: 5 USD",
    "from: USD\nquote: JPY\nprice: 5 USD",
    "from: LHR\nto: JFK\nprice: 5 USD",
    "to: JPY\nprice: 5 USD",
    "from: USD\nto: JPY\nitem: \{price: 5 USD}",
    "EURUSD: \{rate: 1.08}\nprice: 5 USD",
    "EURUSD: \{price_check_fee: 5 USD}",
    "usd_to_usd: \{price: 5 USD}",
  )
  expect outcome([text], []) == "5=USD"
}
