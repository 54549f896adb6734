// Tries what answers give to a use, through the whole conversion.
import ./answers
import ./folder
import ./includes
import ./names
import ./places
import ./plan
import ./reader
import ./report
import ./rewrite
import ./trace
import ./tree { Tree }

// The files after a run, by their names, and its report.
pub data Run { files: List<(Text, Text)>, lines: List<Text> }

// Each answer is written as "FILE CURRENCY" or "FILE AT CURRENCY".
pub fn run(
  files: [(Text, Text)],
  said: [Text],
  ignored: [Text] = [],
  only: [Text] = [],
  amounts: [Text] = [],
  listed: Str = "\{USD: 2, EUR: 2, JPY: 0, KWD: 3}",
) -> Run {
  var read = Tree {}
  for (name, text) in files { _ = reader.read_file(edit read, name, text) }
  includes.link(edit read)
  table = places.read_table("t.yaml", listed)
  vocabulary = names.vocabulary(table, amounts, ignored)
  given = answers.read("ans.yaml", "[{said.map(each => spelled_out(each)).join(",\n")}]", table)
  traced = trace.trace(read, vocabulary, given)
  chosen = folder.choose(read, only)
  planned = plan.narrowed(read, traced, plan.make(read, vocabulary, traced), chosen)
  var after = copy files
  for (file, text) in rewrite.rewritten(read, planned) { after[Int(file)].1 = text }
  Run { files: after, lines: report.make(read, traced, planned, chosen).lines }
}

fn spelled_out(answer: Str) -> Text {
  match answer.split(' ').list() {
    [file, currency] => "\{file: {file}, currency: {currency}}"
    [file, at, currency] => "\{file: {file}, at: '{at}', currency: {currency}}"
    else => panic("a test's answer has two or three words")
  }
}

// The amounts that were converted, each with its currency, as in "1=USD 2=JPY".
pub fn Run.converted(self) -> Text {
  changes = @lines.filter(line => line.contains(" -> "))
  changes
    .map(line => {
      words = line.words().list()
      "{words[2]}={words[words.size - 2]}"
    })
    .join(" ")
}

// The same, for the files a.yaml, b.yaml and so on.
pub fn outcome(texts: [Text], said: [Text], ignored: [Text] = []) -> Text {
  files = List.filled_by(texts.size, at => ("{"abcd"[at..at + 1]}.yaml", texts[at]))
  run(files, said, ignored).converted()
}

test "`example` needs one readable currency beside all the results that hold an amount" {
  (example, expected) = each(
    ("input: *jp, expected_fee: 15", "15=JPY"),
    ("input: *jp, expected: [\{lines: \{fees: [15]}}]", "15=JPY"),
    ("input: *jp, expected: \{response: \{fee: 15}}", "15=JPY"),
    ("expected: \{request: *jp, response: \{fee: 15}}", "15=JPY"),
    ("input: *jp, expected: \{currency: !env CUR, fee: 15}", "15=JPY"),
    ("input: *jp, expected: \{currency: EUR, fee: 15}", "15=EUR"),
    ("input: *jp, expected: \{currency: [EUR, KWD], fee: 15}", ""),
    ("input: *jp, expected: \{request: \{to: EUR}, response: \{fee: 15}}", ""),
    ("input: *jp, currency: USD, expected_fee: 15", ""),
    ("input: *jp, other: \{currency: !env CUR}, expected_fee: 15", ""),
    ("input: \{currency: !env CUR}, expected_fee: 15", ""),
    ("input: \{currency: CHF}, expected_fee: 15", ""),
    ("input: *jp, want: \{currency: !env CUR, fee: 15}", ""),
  )
  text = "{each("", "currency: USD")}\njp: &jp \{currency: JPY}\ncase: \{{example}}"
  ignored: List<Text> = if each(false, true) { ["input", "request"] } else { [] }
  expect outcome([text], [". {each("case", "case.*")} example"], ignored) == expected
}

test "`example` can disagree with another answer" {
  text = "input: \{currency: JPY}\nexpected: \{fee: 15}"
  expect run([("a.yaml", text)], [". expected.fee example", ". USD", ". JPY"]).lines == [
    "a.yaml:2: fee: 15 is left, because its answers disagree: JPY (ans.yaml:1) or USD (ans.yaml:2)",
  ]
}

test "no answer gets a percentage, a rate or a converted amount scaled" {
  text = each(
    "fee_percent: 2",
    "fee: \{type: percent, value: 2}",
    "fee: 2  # 2%",
    "exchange_rates: \{price: 150}",
    "fx: \{price: 150}",
    "pair: USD/JPY\nprice: 150",
    "fee_minor: 30",
    "# in cents\n\nfee: 30",
    "fee: &a 2\nrate: *a",
  )
  expect outcome([text], [". USD"]) == ""
}

test "the price of a pair of currencies is a rate, but its fee can be settled" {
  pair = each("USDJPY", "USD/JPY", "usd_to_jpy")
  rate = each(
    "PAIR: \{price: 150}",
    "PAIR: \{history: [\{bid_price: 150}]}",
    "PAIR: \{price: \{min: 150}}",
    "PAIR_price: 150",
    "prices: \{PAIR: \{value: 150}}",
  )
  expect outcome([rate.replace("PAIR", pair)], [". USD"]) == ""
  expect outcome(["{pair}: \{fee: 1, cost: \{value: 2}}\nprice: 3"], [". USD"])
    == "1=USD 2=USD 3=USD"
}

test "a broad answer settles a result against its example, but no price beside `from` and `to`" {
  example = "{each("", "currency: USD")}\ninput: \{currency: JPY}\nexpected: \{fee: 15}"
  expect outcome([example], [". USD"]) == "15=USD"

  quote = "\{from: USD, to: JPY, price: 150}"
  expect outcome([quote], []) == ""
  expect outcome([quote], [". USD"]) == ""
}

test "an answer at an anchor doesn't cover its aliases" {
  text = "defaults: &a \{fee: 1}\nus: {each("*a", "\{<<: *a}")}"
  expect outcome([text], [". defaults USD"]) == ""
  expect outcome([text], [". us USD"]) == "1=USD"
}
