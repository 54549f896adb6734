import ../runs { outcome, run }

// Each has the amount 5 on its second line, or else that amount's key or an alias of it.
const shapes: List<(Text, Text)> = [
  ("a.yaml", "currency: USD\nfee: 5  # COMMENT"),
  ("a.yaml", "currency: USD\r\nfee: '5' #COMMENT \r\n"),
  ("a.yaml", "currency: USD\nfee:  # COMMENT\n  5"),
  ("a.yaml", "currency: USD\ncard: \{fees: [5], note: x}  ## COMMENT"),
  ("a.yaml", "fees_usd:\n- 5  # COMMENT"),
  ("a.yaml", "\{currency: USD, fee: &a 5,\n cost: *a}  # COMMENT"),
  ("a.yaml", "\{currency: USD, fee: &a 5, costs: [\n *a,  # COMMENT\n]}"),
  ("a.yaml", "currency: USD\ndefaults: &a \{fee: 5}  # COMMENT\nus: \{<<: *a}"),
  ("a.json", "\{\"currency\": \"USD\",\n\"fee\": 5}  // COMMENT"),
  ("a.json", "\{\"currency\": \"USD\",\n\"fee\": 5 /* COMMENT */,\n}"),
]

test "an amount is unclear if its line ends in another code, and an answer can choose either" {
  (name, shape) = each(shapes)
  code = each("JPY", "EUR")
  files: List<(Text, Text)> = [(name, shape.replace("COMMENT", each("", "in ", "In  ") + code))]
  ran = run(files, [])
  expect ran.files == files and not ran.lines.is_empty()
  expect ran.lines.all(line => line.ends_with("unclear: USD ({name}:1) or {code} ({name}:2)"))
  expect run(files, [". KWD"]).files == files
  expect run(files, [". USD"]).converted().starts_with("5=USD")
  expect run(files, [". {code}"]).converted().starts_with("5={code}")
}

test "any other comment changes nothing" {
  (name, shape) = each(shapes)
  comment = each("USD", "in USD", "jpy", "CHF", "392", "not JPY", "JPY plan", "inJPY", "in")
  listed = "\{USD: 2, JPY: 0, 392: 0}"
  expect run([(name, shape.replace("COMMENT", comment))], [], listed: listed)
    .converted()
    .starts_with("5=USD")
}

test "a code only counts at the end of an amount's own line" {
  text = each("# JPY\nfee: 5", "fee: 5\n# JPY", "card:  # JPY\n  fee: 5", "a: x  # JPY\nfee: 5")
  expect outcome(["currency: USD\n{text}"], []) == "5=USD"
  expect run([("a.json", `{"a": 1 /* JPY */, "fee": "5 USD"}`)], []).converted() == "5=USD"
}

test "a comment supplies no missing currency" {
  expect run([("a.yaml", "fee: 5  # JPY")], []).lines
    == ["a.yaml:1: fee: 5 is left, because no currency governs it"]
}

test "an included amount's comment is held against the currency where it's used" {
  expect outcome(["currency: USD\ninclude: b", "fee: 5  # JPY"], []) == ""
  expect outcome(["currency: JPY\ninclude: b", "fee: 5  # JPY"], []) == "5=JPY"
}

test "a comment lets no answer scale an amount that two currencies share" {
  text =
    "us: &a \{currency: USD, fee: 5}  # {each("USD", "JPY", "EUR")}\njp: \{<<: *a, currency: JPY}"
  expect run([("a.yaml", text)], [". {each("USD", "JPY", "EUR")}"]).lines
    == ["a.yaml:1: fee: 5 is left, because it's shared under USD (a.yaml:1) and JPY (a.yaml:2)"]
}
