import ./names { Vocabulary }
import ./places
import ./reader
import ./trace

fn converted(text: Str, name: Str = "a.yaml") -> Text {
  var read = Tree {}
  _ = reader.read_file(edit read, name, text)
  vocabulary = Vocabulary {
    table: places.read_table("t.yaml", "\{USD: 2, EUR: 2, JPY: 0, KWD: 3}"),
  }

  files = rewritten(read, plan.make(read, vocabulary, trace.trace(read, vocabulary)))
  if files is [(_, after)] { after } else { text }
}

fn stays(text: Str) -> Bool { converted(text) == text }

test "the key and the value change, and nothing else" {
  expect converted("\u{feff}# é\r\ncurrency: USD\r\nfee :   0.30  # 0.30\r\npercent: 2.9")
    == "\u{feff}# é\r\ncurrency: USD\r\nfee_minor :   30  # 0.30\r\npercent: 2.9"
  expect converted(`{"unitPrice":"1.5", "currency":"KWD"}`, "a.json")
    == `{"unitPriceMinor":"1500", "currency":"KWD"}`
  expect converted("fee: 1.50 USD\ncost: JPY 5") == "fee_minor: 150 USD\ncost_minor: JPY 5"
}

test "a key changes with all of its values or with none" {
  expect converted("fee: \{USD: 0.50, JPY: [50, null]}") == "fee_minor: \{USD: 50, JPY: [50, null]}"
  expect stays("fee: \{USD: 0.50, JPY: 0.5}")
  expect stays("currency: USD\namounts: [1.00, {each("1.001", "2%", "waived")}]")
}

test "a shared value changes once, with all of its keys or with none" {
  expect converted("currency: USD\nfee: &a 1.5\ncost: *a")
    == "currency: USD\nfee_minor: &a 150\ncost_minor: *a"
  expect stays(
    "currency: USD\nfee: &a 1.5\n{each("fee_percent", "fee_eur", "fee_minor", "other")}: *a"
  )
  expect stays("currency: USD\nfee: &a 1.5\ncosts: [*a, &b 2]\nprice: *b\nrate: *b")
}

test "a key isn't renamed to one that's there already" {
  expect stays("currency: USD\nfee: 1\nfee_minor: 100")
}

test "a comment after brackets is about what's in them" {
  expect stays("currency: USD\nfees: [1.5, 2.5]  # percent")
}

test "a key changes with the one that it overrides, or neither does" {
  base = "- &a \{currency: USD, fee: 0.30}\n"
  expect converted("{base}- \{<<: *a, currency: JPY, fee: 40}")
    == "- &a \{currency: USD, fee_minor: 30}\n- \{<<: *a, currency: JPY, fee_minor: 40}"
  expect stays("{base}- \{<<: *a, fee: {each("0.305", "null", "waived", "\{note: x}")}}")
  expect stays("{base}- \{<<: *a, currency: EUR}\n- \{<<: *a, fee: 0.40}")
}

test "a template takes the currency of its uses" {
  expect converted("defaults: &a \{fixed: 0.30}\nfee: \{<<: *a, currency: USD}")
    == "defaults: &a \{fixed_minor: 30}\nfee: \{<<: *a, currency: USD}"
  expect converted("x-a: \{fee: &a 0.30}\nus: \{currency: USD, cost: *a}")
    == "x-a: \{fee_minor: &a 30}\nus: \{currency: USD, cost_minor: *a}"
}

test "what a template says for itself still counts" {
  expect stays("defaults: \{currency: JPY, fee: &a 30}\nus: \{currency: USD, fee: *a}")
  expect stays("defaults: \{{each("percent", "standard")}: &a 2.9}\nus: \{currency: USD, fee: *a}")
  expect stays("defaults: \{fee: 0.30}")
}

test "an anchor that isn't in a template needs a currency of its own" {
  expect stays("first: &a \{fee: 30}\nsecond: \{<<: *a, currency: USD}")
  expect stays("us: \{currency: USD, fee: &a 30}\ndefaults: \{fee: *a}")
}
