fn problem(text: Str) -> Text {
  _ = read_table("t.yaml", text) catch e { return e.message }
  ""
}

test "the table is YAML or JSON, and its codes may be in either case" {
  expected = Map.of_pairs<Text, Places>([("USD", 2), ("JPY", 0)])
  expect read_table("t.yaml", "# places\nusd: 2\nJPY: 0\n").places == expected
  expect read_table("t.json", `{"USD": 2, "JPY": 0}`).places == expected
}

test "a table that leaves doubt is refused" {
  expect problem(each("", "USD 2", "[USD]"))
    == "t.yaml: expected a line such as `USD: 2` for each currency"
  expect problem("USD: 2\nusd: 3") == "t.yaml:2: USD is listed twice"
  expect problem("US$: 2") == "t.yaml:1: US$ isn't a currency code"
  expect problem("USD: {each("", "-1", "2.0", "100", "[2]", "99999999999999999999")}")
    == "t.yaml:1: USD needs a number of places from 0 to 30"
}

test "a currency is recognized even if the table lacks it" {
  table = read_table("t.yaml", "PTS: 0")
  expect table.is_currency("PTS") and table.is_currency("JPY") and not table.is_currency("ACH")
}
