// Tries what answers give to a use, through the whole conversion.
import ./runs { outcome, run }

test "`example` needs one readable currency beside all the results that hold an amount" {
  (example, expected) = each(
    ("input: *jp, expected_fee: 15", "15=JPY"),
    ("input: *jp, expected: [\{lines: \{fees: [15]}}]", "15=JPY"),
    ("input: *jp, expected: \{response: \{fee: 15}}", "15=JPY"),
    ("expected: \{request: *jp, response: \{fee: 15}}", "15=JPY"),
    ("input: *jp, expected: \{currency: !env CUR, fee: 15}", "15=JPY"),
    ("input: *jp, expected: \{currency: EUR, fee: 15}", "15=EUR"),
    ("input: *jp, expected: \{currency: [EUR, KWD], fee: 15}", ""),
    ("input: *jp, expected: \{request: \{to: EUR}, response: \{fee: 15}}", ""),
    ("input: *jp, currency: USD, expected_fee: 15", ""),
    ("input: *jp, other: \{currency: !env CUR}, expected_fee: 15", ""),
    ("input: \{currency: !env CUR}, expected_fee: 15", ""),
    ("input: \{currency: CHF}, expected_fee: 15", ""),
    ("input: *jp, want: \{currency: !env CUR, fee: 15}", ""),
  )
  text = "{each("", "currency: USD")}\njp: &jp \{currency: JPY}\ncase: \{{example}}"
  ignored: List<Text> = if each(false, true) { ["input", "request"] } else { [] }
  expect outcome([text], [". {each("case", "case.*")} example"], ignored) == expected
}

test "`example` can disagree with another answer" {
  text = "input: \{currency: JPY}\nexpected: \{fee: 15}"
  expect run([("a.yaml", text)], [". expected.fee example", ". USD", ". JPY"]).lines == [
    "a.yaml:2: fee: 15 is left, because its answers disagree: JPY (ans.yaml:1) or USD (ans.yaml:2)",
  ]
}

test "no answer gets a percentage, a rate or a converted amount scaled" {
  text = each(
    "fee_percent: 2",
    "fee: \{type: percent, value: 2}",
    "fee: 2  # 2%",
    "exchange_rates: \{price: 150}",
    "fx: \{price: 150}",
    "pair: USD/JPY\nprice: 150",
    "fee_minor: 30",
    "# in cents\n\nfee: 30",
    "fee: &a 2\nrate: *a",
  )
  expect outcome([text], [". USD"]) == ""
}

test "the price of a pair of currencies is a rate, but its fee can be settled" {
  pair = each("USDJPY", "USD/JPY", "usd_to_jpy")
  rate = each(
    "PAIR: \{price: 150}",
    "PAIR: \{history: [\{bid_price: 150}]}",
    "PAIR: \{price: \{min: 150}}",
    "PAIR_price: 150",
    "prices: \{PAIR: \{value: 150}}",
  )
  expect outcome([rate.replace("PAIR", pair)], [". USD"]) == ""
  expect outcome(["{pair}: \{fee: 1, cost: \{value: 2}}\nprice: 3"], [". USD"])
    == "1=USD 2=USD 3=USD"
}

test "a broad answer settles a result against its example, but no price beside `from` and `to`" {
  example = "{each("", "currency: USD")}\ninput: \{currency: JPY}\nexpected: \{fee: 15}"
  expect outcome([example], [". USD"]) == "15=USD"

  quote = "\{from: USD, to: JPY, price: 150}"
  expect outcome([quote], []) == ""
  expect outcome([quote], [". USD"]) == ""
}

test "an answer at an anchor doesn't cover its aliases" {
  text = "defaults: &a \{fee: 1}\nus: {each("*a", "\{<<: *a}")}"
  expect outcome([text], [". defaults USD"]) == ""
  expect outcome([text], [". us USD"]) == "1=USD"
}
