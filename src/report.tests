import ./runs

fn reported(text: Str) -> Text {
  runs.run([("a.yaml", text)], listed: "\{USD: 2, JPY: 0}").lines.join("\n")
}

test "a conversion names the line that gave its currency" {
  expect reported("currency: USD\npercent: 2.9\nfees:\n- &a 0.30\ncost: *a") == """
    a.yaml:4: fees: 0.30 -> fees_minor: 30, in USD (a.yaml:1)
    a.yaml:5: cost: 0.30 -> cost_minor: 30, in USD (a.yaml:1)
    """
}

test "each amount that's left has its reason" {
  text = """
    - fee: 1
    - fee: 2.505 USD
    - fee: 3 CHF
    - \{currency: [USD, JPY], fee: 4}
    - \{currency: USD, a: &a \{fee: 5}}
    - \{currency: JPY, a: *a}
    - \{currency: USD, fee: &b 6, rate: *b}
    - \{currency: USD, fees: [7, $8]}
    - \{currency: USD, fee: 9, fee_minor: 900}
    - \{currency: USD, fee: &c 10}
    - cost: *c
    - &d 11
    - \{currency: USD, fee: *d}
    """
  expect reported(text) == """
    a.yaml:1: fee: 1 is left, because no currency governs it
    a.yaml:2: fee: 2.505 USD is left, because USD has 2 decimal places
    a.yaml:3: fee: 3 CHF is left, because CHF isn't in the table
    a.yaml:4: fee: 4 is left, because its currency is unclear: USD (a.yaml:4) or JPY (a.yaml:4)
    a.yaml:5: fee: 5 is left, because it's shared under USD (a.yaml:5) and JPY (a.yaml:6)
    a.yaml:7: fee: 6 is left, because it's shared with rate (a.yaml:7), where it may not be an amount
    a.yaml:8: fees: 7 is left, because it has to change together with $8 (a.yaml:8), which stays
    a.yaml:8: fees: $8 is left, because it isn't a plain decimal
    a.yaml:9: fee: 9 is left, because fee_minor is there already
    a.yaml:10: fee: 10 is left, because it's shared under USD (a.yaml:10) and under no currency
    a.yaml:11: cost: 10 is left, because it's shared under USD (a.yaml:10) and under no currency
    a.yaml:13: fee: 11 is left, because its anchor (a.yaml:12) has no key that's in force
    """
}

test "a file can't put control characters on the terminal" {
  expect not reported("fee: \"1\u{1b}[2J\n2\"").bytes.any(byte => byte < ' ')
}

test "a minimum below a percentage is reported, even as a value and a currency" {
  expect reported(
    "fee:\n  type: percent\n  value: 2.9\n  min_amount: \{value: 0.50, currency: USD}"
  ) == "a.yaml:4: value: 0.50 is left, because it may be a percentage or a rate"
}

test "an amount that's joined to its code is reported" {
  expect reported("fee: JPY500")
    == "a.yaml:1: fee: JPY500 is left, because it isn't a plain decimal"
}

test "what's plainly money gets a line, however it's written and whatever is above it" {
  above = each("note: x", "type: percent", "show_percent: true", "type: rate", "unit: cents")
  money = each("5 USD", "USD5", "5USD", "USD 1,500.00", "$15.00", "-€5", "5,50 €", "¥500", "£ 5")
  entry = each("price: 5", "price: \{value: 5}", "price: '{money}'", "deposit: '{money}'")
  expect reported("currency: USD\n{above}\n{entry}").starts_with("a.yaml:3: ")
}

test "an id, a date or a variable isn't money" {
  value = each("ch_123", "TOP10", "2024-01-05", "$\{V2}", "$", "USD", "1,000")
  expect reported("currency: USD\nreference: '{value}'") == ""
}

test "a result's own currency is named first, then each other where it's first stated" {
  text = """
    first:
      note: 1 KWD
      to: JPY
    expected_fee: 15
    second: \{currency: [EUR, JPY, KWD, USD]}
    currency: USD
    """
  expect reported(text)
    .ends_with("unclear: USD (a.yaml:6) or KWD (a.yaml:2) or JPY (a.yaml:3) or EUR (a.yaml:5)")
}
