import ./runs
import ./words

fn converted(text: Str, name: Str = "a.yaml") -> Text { runs.run([(name, text)]).texts()[0] }

// Converts the files a.yaml, b.yaml and so on.
fn converted_files(texts: [Text]) -> List<Text> { runs.run(runs.lettered(texts)).texts() }

fn stays(text: Str) -> Bool { converted(text) == text }

fn all_stay(texts: [Text]) -> Bool { converted_files(texts) == texts }

test "the key and the value change, and nothing else" {
  expect converted("\u{feff}# é\r\ncurrency: USD\r\nfee :   0.30  # 0.30\r\npercent: 2.9")
    == "\u{feff}# é\r\ncurrency: USD\r\nfee_minor :   30  # 0.30\r\npercent: 2.9"
  expect converted(`{"unitPrice":"1.5", "currency":"KWD"}`, "a.json")
    == `{"unitPriceMinor":"1500", "currency":"KWD"}`
  expect converted("fee: 1.50 USD\ncost: JPY 5") == "fee_minor: 150 USD\ncost_minor: JPY 5"
}

test "a key changes with all of its values or with none" {
  expect converted("fee: \{USD: 0.50, JPY: [50, null]}") == "fee_minor: \{USD: 50, JPY: [50, null]}"
  expect stays("fee: \{USD: 0.50, JPY: 0.5}")
  expect stays("currency: USD\namounts: [1.00, {each("1.001", "2%", "waived")}]")
}

test "a shared value changes once, with all of its keys or with none" {
  expect converted("currency: USD\nfee: &a 1.5\ncost: *a")
    == "currency: USD\nfee_minor: &a 150\ncost_minor: *a"
  expect stays(
    "currency: USD\nfee: &a 1.5\n{each("fee_percent", "fee_eur", "fee_minor", "other")}: *a"
  )
  expect stays("currency: USD\nfee: &a 1.5\ncosts: [*a, &b 2]\nprice: *b\nrate: *b")
}

test "among rates, only a fixed or flat amount changes, however deep it is" {
  parent = each("rates", "fx", "markup")
  above = "currency: USD\n{parent}:\n  {each("", "card: ", "- ", "- USD: ")}"
  rest = "fee: 1.5, price: 1.08, fixed: 2, max: 3, fixed_rate: 4, EUR: 0.92"
  expect converted("{above}\{fixed_fee: 0.30, flatPrice: 1, {rest}}")
    == "{above}\{fixed_fee_minor: 30, flatPriceMinor: 100, {rest}}"
}

test "a key isn't renamed to one that's there already" {
  expect stays("currency: USD\nfee: 1\nfee_minor: 100")
}

test "a comment after brackets is about what's in them" {
  expect stays("currency: USD\nfees: [1.5, 2.5]  # percent")
}

test "a key changes with the one that it overrides, or neither does" {
  base = "- &a \{currency: USD, fee: 0.30}\n"
  expect converted("{base}- \{<<: *a, currency: JPY, fee: 40}")
    == "- &a \{currency: USD, fee_minor: 30}\n- \{<<: *a, currency: JPY, fee_minor: 40}"
  expect stays("{base}- \{<<: *a, fee: {each("0.305", "null", "waived", "\{note: x}")}}")
  expect stays("{base}- \{<<: *a, currency: EUR}\n- \{<<: *a, fee: 0.40}")
}

test "a key that's written twice changes in both places, or in neither" {
  expect converted("currency: USD\nfee: 1\nfee: 2")
    == "currency: USD\nfee_minor: 100\nfee_minor: 200"
  expect stays("currency: USD\nfee: 1\nfee: {each("2.001", "null", "waived")}")
}

test "a template takes the currency of its uses" {
  expect converted("defaults: &a \{fixed: 0.30}\nfee: \{<<: *a, currency: USD}")
    == "defaults: &a \{fixed_minor: 30}\nfee: \{<<: *a, currency: USD}"
  expect converted("x-a: \{fee: &a 0.30}\nus: \{currency: USD, cost: *a}")
    == "x-a: \{fee_minor: &a 30}\nus: \{currency: USD, cost_minor: *a}"
}

test "what a template says for itself still counts" {
  expect stays("defaults: \{currency: JPY, fee: &a 30}\nus: \{currency: USD, fee: *a}")
  expect stays("defaults: \{{each("percent", "standard")}: &a 2.9}\nus: \{currency: USD, fee: *a}")
  expect stays("defaults: \{fee: 0.30}")
}

test "an anchor that isn't in a template needs a currency of its own" {
  expect stays("first: &a \{fee: 30}\nsecond: \{<<: *a, currency: USD}")
  expect stays("us: \{currency: USD, fee: &a 30}\ndefaults: \{fee: *a}")
}

test "a number stays if only its aliases have keys that are in force" {
  expect stays("currency: USD\n<<: \{percent: &a 2.9}\npercent: 3\nfee: *a")
  expect stays("currency: USD\n<<: \{card: \{fee: &a 2}}\ncard: null\ncost: *a")
  expect stays("- &a {each("1", "[1]")}\n- \{currency: USD, fee: *a}")
}

test "an included file gives its currency, or takes that of the file that includes it" {
  expect converted_files(["include: b\nfee: 1", "include: c", "currency: KWD"])[0]
    == "include: b\nfee_minor: 1000"
  expect converted_files(["currency: USD\n{each("include: b", "x: !include b")}", "fee: 1"])[1]
    == "fee_minor: 100"
  expect converted_files(["currency: USD\nx: !include b", "currency: JPY\nfee: 1"])[1]
    == "currency: JPY\nfee_minor: 1"
  expect converted_files(["currency: USD\nfee: !include b", "max: 1"])[1] == "max_minor: 100"
}

test "an included amount with no single currency stays" {
  expect all_stay([
    "currency: USD\ninclude: c",
    "{each("currency: EUR", "")}\ninclude: c",
    "fee: 1",
  ])
  expect all_stay(["currency: USD\ninclude: b", "currency: EUR\nfee: 1"])
  expect all_stay(["currency: USD\ninclude: c", "defaults: !include c", "fee: 1"])
  expect all_stay(["include: [b, c]\nfee: 1", "currency: USD", "currency: EUR"])
  expect all_stay(["currency: USD\ninclude: c", "currency: USD\npercent: !include c", "fee: 1"])
}

test "an override of an included amount changes with it" {
  expect converted_files(["include: b\ncard: \{fee: 2}", "currency: USD\ncard: \{fee: 1, cost: 3}"])
    == [
      "include: b\ncard: \{fee_minor: 200}",
      "currency: USD\ncard: \{fee_minor: 100, cost_minor: 300}",
    ]
  expect all_stay(["include: b\ncard: \{fee: 2.001}", "currency: USD\ncard: \{fee: 1}"])
}

test "an amount stays if its currency depends on how deeply includes are merged" {
  expect all_stay(["include: b\ncard: \{currency: JPY}", "currency: USD\ncard: \{fee: 1}"])
  expect all_stay(["include: b\ncard: \{fee: 1}", "currency: USD\ncard: \{currency: JPY}"])
  expect all_stay(["currency: USD\ninclude: [b, c]", "card: \{fee: 1}", "card: \{currency: JPY}"])
}

test "a value stays if its key is in another file" {
  expect all_stay(["currency: USD\nfee: !include b", each("1", "[1]", "USD: 1")])
}

test "an include that's merged in doesn't override a block's own" {
  blocks = "us: &us \{include: b}\njp: \{<<: *us, include: c, fee: 50}"
  expect all_stay([blocks, "currency: USD", "currency: JPY"])
}

const ways_to_merge: List<Text> = [
  "include: FILE",
  "extends: [FILE]",
  "<<: !include FILE",
  "<<: *FILE",
  "<<: \{<<: *FILE}",
]

test "two files have to agree on the currency, however each is merged in" {
  one = each(ways_to_merge).replace("FILE", "b")
  other = each(ways_to_merge).replace("FILE", "c")
  code = each("USD", "JPY")
  above = "- &b \{include: b}\n- &c \{include: c}\n- {one}\n  {other}\n  "
  expect converted_files(["{above}fee: 50", "currency: USD", "currency: {code}"])[0]
    == above + if code == "USD" { "fee_minor: 5000" } else { "fee: 50" }
}

test "a block's own amount overrides two included ones, whichever a run had saved" {
  blocks = "currency: JPY\n<<: !include b\ninclude: c"
  before: List<Text> = ["{blocks}\nfee: 50", "currency: USD\nfee: 1", "currency: USD\nfee: 2"]
  after: List<Text> = [
    "{blocks}\nfee_minor: 50",
    "currency: USD\nfee_minor: 100",
    "currency: USD\nfee_minor: 200",
  ]
  expect converted_files([
    each(before[0], after[0]),
    each(before[1], after[1]),
    each(before[2], after[2]),
  ]) == after
}

test "base_fee stays if a file with no currency includes it" {
  expect all_stay(["currency: USD\ninclude: c", "include: c", "base_fee: 50"])
}

test "no name spares an amount from needing a currency, unless it's aliased from there" {
  word = each(words.template.keys() + ["card"])
  number = each("50", "&unused 50")
  shared = each("\{{word}_fee: {number}}", "\{{word}: \{fee: {number}}}")
  expect all_stay(["currency: USD\ninclude: c", "include: c", shared])
  expect all_stay(["currency: USD\nx: !include c", "x: !include c", shared])
  expect stays("defaults: &a {shared}\nus: \{currency: USD, <<: *a}\nother: *a")
  expect not stays("defaults: &a {shared}\nus: \{currency: USD, <<: *a}")
}

test "fees_minor doesn't hide a merged block called fees" {
  base = "- &us \{currency: USD, fees: \{card_fee: 1}}\n"
  expect stays("{base}- \{<<: *us, currency: JPY, fees_minor: \{ach: 5}}")
}

test "a value that's named as cents isn't converted again" {
  expect stays("currency: USD\nfees:\n- \{name: min_fee_cents, value: 30}")
}

test "a word that holds a number back in its key does so in every kind of label" {
  word = each(
    words.percent.keys() + words.minor.keys() + words.exchange.keys() + words.proportional.keys()
  )
  label = each(
    "name: fee_WORD",
    "key: WORD_fee",
    "id: WORD",
    "type: WORD",
    "units: [WORD]",
    "is_WORD: true",
    "is_WORD: Y",
    "fee_is_WORD: 1",
  )
  expect stays("currency: USD\nfees:\n- \{{label.replace("WORD", word)}, value: 30}")
  expect not stays("currency: USD\nfees:\n- \{{label.replace("WORD", "card")}, value: 30}")
}

test "a result stays if its input has another currency once includes are deeply merged" {
  example = "currency: USD\ninclude: b\ninput: \{body: \{OWN}}\nexpected_fee: 15"
  base = "input: \{body: \{currency: JPY}}"
  expect all_stay([example.replace("OWN", "card: visa"), base])
  expect not all_stay([example.replace("OWN", "currency: USD"), base])
}
