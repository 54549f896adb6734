import ./runs

// The report on the files a, b and so on. It has each key, and + if it's converted, % if it may be
// a percentage, ¢ if it may be in minor units, or ? if it's left for another reason.
fn outcome(texts: [Text], extension: Str = "yaml") -> Text {
  lines = runs.run(runs.lettered(texts, extension), listed: "\{USD: 2, EUR: 2}").lines
  lines.map(line => "{line.split(':').list()[2].trim()}{sign(line)}").join(" ")
}

fn sign(line: Str) -> Text {
  if line.contains(" -> ") { return "+" }
  if line.ends_with("it may be a percentage or a rate") { return "%" }
  if line.ends_with("it may be in minor units already") { "¢" } else { "?" }
}

fn yaml(text: Str) -> Text { outcome(["currency: USD\n{text}"]) }

fn json(entries: Str) -> Text { outcome(["\{\"currency\": \"USD\",\n{entries}\n}"], "json") }

test "a comment at the end of a line is about every number on it, and no other" {
  expect yaml("card: \{fee: 1, cost: 2} # both percentages\nprice: 3") == "fee% cost% price+"
  expect yaml("fees:\n- 1\n- 2 # our percentage") == "fees? fees%"
  expect yaml("fee:\n  # our percentage\n  USD: 1\n  EUR: 2") == "fee% fee?"
  expect yaml("fee: 1\n# all in cents") == "fee+"
}

test "a number on the line below its key has the key's comments too" {
  expect yaml(each("fee: # our percentage\n  2.9", "# our percentage\nfee:\n  2.9")) == "fee%"
}

test "text isn't a comment" {
  expect yaml("note: |\n  # all in cents\nfee: 1") == "fee+"
  expect yaml("card: \{fee: 1, note: ' # all in cents'}") == "fee+"
  expect json(`"fee": 1, "url": "https://x/cents"`) == "fee+"
}

test "a comment in the middle of a line is about the entry that it stands by" {
  fee = each(`"fee": 2 /* our percentage */`, `"fee": /* our percentage */ 2`)
  expect json(`"cost": 1, ` + fee + `, "price": 3`) == "cost+ fee% price+"
  expect json(`"cost": 1, "fee": 2 /* our percentages */,`) == "cost% fee%"
  expect json("/* our\n\npercentage */ // and\n/* more */ \"fee\": 2,\n\"cost\": 1") == "fee% cost+"
}

test "a comment doesn't get a number reported that isn't an amount" {
  expect outcome(["# All in cents\ncurrency: USD\nfee_percent: 2.9\nrate: 1.08\nretries: 3"]) == ""
  expect yaml("fee_minor: 30 # {each("30 cents", "our percentage", "percent")}") == ""
}

test "a heading ends at the first entry" {
  opening = each("\u{feff}# All in cents\n", "%YAML 1.2\n--- # All in cents\n")
  expect outcome(["{opening}currency: USD\nfee: 1\n---\ncost: 1 USD"]) == "fee¢ cost¢"
  expect outcome(["\{\n// All in cents\n\"currency\": \"USD\",\n\"fee\": 1}"], "json") == "fee¢"
  expect outcome(["- # All in cents\n  fee: 1 USD\n- cost: 1 USD"]) == "fee¢ cost+"
  expect outcome(["\u{feff}# our percentage\nfee: 1 USD\ncost: 1 USD"]) == "fee% cost+"
}

test "a block's first entry isn't its parent, but a dash or a bracket is" {
  expect yaml("card:\n  # all in cents\n  fee: 1\n  cost: 2") == "fee¢ cost+"
  expect yaml("cases:\n# all in cents\n- fee: 1\n  cost: 2\n- price: 3") == "fee¢ cost¢ price+"
  expect json("\"cases\": [\n// all in cents\n\{\n\"fee\": 1},\n\{\"cost\": 2}]") == "fee¢ cost+"
}

test "a shared number is left if it's marked anywhere" {
  expect yaml("fee: &a 2 # our percentage\ncost: *a") == "fee% cost%"
  alias = each(" *a", "\n  *a", "\n  USD: *a")
  expect yaml("fee: &a 2\ncost:{alias} # our percentage") == "fee? cost%"
  expect yaml("fee: &a 2\ncosts:\n- *a # our percentage") == "fee% costs%"
  expect yaml("new: &a \{fee: 2}\n# all in cents\nold:{each(" *a", "\n  <<: *a")}") == "fee¢"
  expect yaml("# all in cents\ndefaults: &a\n  fixed: 30\nfee: \{<<: *a}") == "fixed¢"
}

test "a parent's mark reaches into the files that it includes" {
  include = each(
    "# all in cents\nold: !include b",
    "# all in cents\nold:\n  include: b",
    "old:\n- !include b # all in cents",
    "include: b # all in cents",
  )
  expect outcome(["currency: USD\nfee: 1\n{include}", "cost: 2"]) == "fee+ cost¢"
  expect outcome(["# All in cents\nold: !include b", "cost: 2 USD"]) == "cost¢"
}

test "a heading covers just its own file, wherever that's included" {
  include = each("include: b", "include: [b]", "old: !include b")
  expect outcome(["# All in cents\n\n{include}\ncurrency: USD\nfee: 1", "cost: 2"]) == "fee¢ cost+"
  expect outcome(["{include}\ncurrency: USD\nfee: 1", "# All in cents\n\ncost: 2"]) == "fee+ cost¢"
  expect outcome(["// All in cents\n\{\n\"include\": \"b\"}", `{"cost": "2 USD"}`], "json")
    == "cost+"
}

test "a document's heading covers just that document, however it starts" {
  start = each(
    "---\n# All in cents\n",
    "--- # All in cents\n",
    "  # All in cents\n---\n",
    "--- &a\n# All in cents\n",
    "---\n# All in cents\n---\n",
    "...\n%YAML 1.2\n# All in cents\n---\n",
    "...\n# All in cents\n",
  )
  body = each("a: b\ncost: 2 USD", "- a\n- cost: 2 USD", "\{\na: b,\ncost: 2 USD}")
  expect yaml("fee: 1\n{start}{body}\n{each("---", "...")}\nprice: 3 USD") == "fee+ cost¢ price+"
}

test "a comment that's only near a document's start isn't its heading" {
  start = each("a: b # all in cents\n---", "--- # all in cents\n---", "---\na: b\n# all in cents")
  expect yaml("{start}\ncurrency: USD\nfee: 1") == "fee+"
}

test "a document's heading doesn't cover a file that it includes" {
  start = each(
    "---\n# All in cents\n\ninclude: b\nfee: 1 USD",
    "# All in cents\n---\ninclude: b\nfee: 1 USD",
    "# All in cents\n--- \{\ninclude: b, fee: 1 USD}",
  )
  expect outcome(["a: b\n{start}", "cost: 2 USD"]) == "fee¢ cost+"
}

test "a heading that's directly above an include covers the merged file too" {
  start = each(
    "# All in cents\ninclude: b\nfee: 1 USD",
    "# All in cents\ninclude: [b]\nfee: 1 USD",
    "# All in cents\nextends:\n- b\nfee: 1 USD",
    "a: b\n---\n# All in cents\ninclude: b\nfee: 1 USD",
    "a: b\n# All in cents\n--- \{include: b, fee: 1 USD}",
  )
  expect outcome([start, "cost: 2 USD"]) == "fee¢ cost¢"
  expect outcome(["// All in cents\n\{\"include\": \"b\"}", `{"cost": "2 USD"}`], "json") == "cost¢"
}

test "a mark above aliases that multiply doesn't take long" {
  var text = "a0: &a0 \{fee: 1}\n"
  for n in 1..60 {
    text.add("a{n}: &a{n} [*a{n - 1}, \{x: *a{n - 1}}] # or {n} cents\n")
  }

  expect yaml(text) == "fee¢"
}

test "an anchor doesn't part a key from its comment" {
  expect yaml("fees: &a  # in percent\n  card_fee: 2.9") == "card_fee%"
}

test "a comment's first word counts after a key or a value, however that's written" {
  shape = each(
    "x: COMMENT\n  fee: 2",
    "x: &x COMMENT\n  fee: 2",
    "x: &x [ COMMENT\n  \{fee: 2}]",
    "fee: &x !!str COMMENT\n  2",
    "flat_fee: 2 COMMENT",
    "x:\n- \{fee: 2} COMMENT",
    "x: [\n  \{fee: 2}, COMMENT\n]",
    "fee:\n  USD: [2] COMMENT",
    "fee:\n  USD: COMMENT\n    2",
    "a: &a \{fee: 2}\nx: *a COMMENT",
    "a: &a \{fee: 2}\nx:\n- *a COMMENT",
    "a: &a \{fee: 2}\nx:\n  <<: *a COMMENT",
    "a: &a \{fee: 2}\nx:\n  <<: [*a] COMMENT",
    "cost: &a 2\nfee: *a COMMENT",
    "x: !include b COMMENT",
    "x:\n- !include b COMMENT",
    "x:\n  include: 'b' COMMENT",
  )
  included = if shape.contains("include") { "fee: 2" } else { "" }
  (comment, expected) = each(("# in percent", "fee%"), ("# markup", "fee%"), ("# agreed", "fee+"))
  expect outcome(["currency: USD\n{shape.replace("COMMENT", comment)}", included])
    .ends_with(expected)
}

test "a heading may follow a directive" {
  expect outcome(["%YAML 1.2 # All in cents\n---\nfee: 30 USD"]) == "fee¢"
}

test "a year at the end of a comment's line isn't the next line's figure" {
  expect json("/* Agreed in 2024\n   Percent of the total */\n\"fee\": 2.9") == "fee%"
}

test "a comment's first word covers the included block that its own is merged with" {
  (comment, expected) = each(
    ("# in percent", "fee% cost%"),
    ("# markup", "fee% cost%"),
    ("# in cents", "fee¢ cost¢"),
    ("# agreed", "fee+ cost+"),
  )
  nest = each("", "\n  visa:")
  upper = "card: {comment}{nest}\n    fee: 1"
  lower = "card:{nest}\n    cost: 2"
  expect outcome(["currency: USD\ninclude: b\n{upper}", lower]) == expected
  expect outcome(["currency: USD\ninclude: [b, c]", upper, lower]) == expected
}
