// Tries the whole conversion on generated folders, in which each file may include later ones.
import ./folder
import ./includes
import ./names { Vocabulary }
import ./places
import ./plan
import ./reader
import ./report
import ./rewrite
import ./trace
import ./tree { Tree }

const file_count = 4

fn convert(texts: [Text]) -> List<Text> {
  var read = Tree {}
  for at, text in texts { _ = reader.read_file(edit read, "f{at}.yaml", text) }
  includes.link(edit read)
  vocabulary = Vocabulary { table: places.read_table("t.yaml", "\{USD: 2, JPY: 0, KWD: 3}") }
  traced = trace.trace(read, vocabulary)
  planned = plan.make(read, vocabulary, traced)
  _ = report.make(read, traced, planned, folder.choose(read))
  var after = texts.map(text => "{text}")
  for (file, text) in rewrite.rewritten(read, planned) { after[Int(file)] = text }
  after
}

table Currency | places: Int {
  usd          | 2
  jpy          | 0
  kwd          | 3
}

table Amount  | text: Str | digits: Int | places: Int {
  whole       | "12"      | 12          | 0
  tenths      | "-0.5"    | -5          | 1
  hundredths  | "19.99"   | 1999        | 2
  thousandths | "1.005"   | 1005        | 3
}

// How a file takes in a later one.
type Link = apart | nested | merged

data Sketch { currency: Currency?, amount: Amount, links: [Link; file_count] }

fn linked(files: [Sketch], from: Int, link: Link) -> List<Int> {
  var found = List<Int>()
  for to in from + 1..file_count {
    if files[from].links[to] == link { found.push(to) }
  }

  found
}

fn write(files: [Sketch], at: Int, amount_line: Str) -> Text {
  var text = "{amount_line}  # a fee\nfee_percent: 2.9\nexchange_rate: 1.08\n"
  for to in linked(files, at, :nested) { text.add("part{at}_{to}: !include f{to}.yaml\n") }
  merged = linked(files, at, :merged).map(to => "f{to}.yaml")
  if not merged.is_empty() { text.add("include: [{merged.join(", ")}]\n") }
  if files[at].currency is some(currency) { text.add("currency: {currency.name}\n") }
  text
}

// The currencies that a file states, itself or else through what it merges in.
fn stated(files: [Sketch], at: Int) -> List<Currency?> {
  if files[at].currency is some(own) { return [own] }
  linked(files, at, :merged).flat_map(to => stated(files, to))
}

fn with_merged(files: [Sketch], at: Int) -> List<Int> {
  var all: List<Int> = [at]
  for to in linked(files, at, :merged) { all += with_merged(files, to) }
  all
}

// Follows every path, and lists each file's amount with each currency that it's met under.
fn meetings(files: [Sketch], at: Int, inherited: [Currency?]) -> List<(Int, Currency?)> {
  own = stated(files, at)
  governing = if own.is_empty() { copy inherited } else { own }
  var met = List<(Int, Currency?)>()
  for member in with_merged(files, at) {
    for currency in governing { met.push((member, currency)) }
    for to in linked(files, member, :nested) { met += meetings(files, to, governing) }
  }

  met
}

fn single_currency(files: [Sketch], file: Int) -> Currency? {
  var met = List<Currency?>()
  for root in 0..file_count {
    is_included = files[..root].any(earlier => earlier.links[root] != :apart)
    for (reached, currency) in meetings(files, root, [none]) {
      if reached == file and not (is_included and currency is none) { met.push_unique(currency) }
    }
  }

  if met is [only] { only } else { none }
}

test "the files match a model that follows every path" (files: [Sketch; file_count]) {
  var before = List<Text>(), expected = List<Text>()
  for at, file in files {
    before.push(write(files, at, "n{at}_fee: {file.amount.text}"))
    if single_currency(files, at) is some(currency) and file.amount.places <= currency.places {
      minor = file.amount.digits * Int(10).pow(currency.places - file.amount.places)
      expected.push(write(files, at, "n{at}_fee_minor: {minor}"))
    } else {
      expected.push(before[at])
    }
  }

  expect convert(before) == expected
}

// These share their keys, so that they override, clash with and cast doubt on one another.
const lines: List<Text> = [
  "currency: USD",
  "currency: JPY",
  "currency: USD",
  "fee_currency: KWD",
  "fee: 1",
  "fee: 0.50",
  "fee: null",
  "fee_minor: 7",
  "max: 5",
  "cost: *value",
  "percent: *value",
  "type: percent",
  "<<: *block",
  "fee: \{USD: 1, JPY: 2}",
  "fee: \{max: 3}",
  "card: \{fee: 2}",
  "card: \{currency: JPY, fee: 3}",
  "card: *block",
  "card: \{fee: 2} # markup",
  "base_fee: 5",
  "fee_minor: \{max: 3}",
  "<<: !include NEXT",
  "include: NEXT",
  "include: LAST",
  "card: !include NEXT",
  "fee: !include LAST",
]

fn jumble(at: Int, picks: [u8]) -> Text {
  var text = "defaults: &block \{price: &value 4}\n"
  for pick in picks {
    line = lines[Int(pick) % lines.size]
    if at + 1 == file_count and line.contains("include") { continue }
    text.add(line.replace("NEXT", "f{at + 1}").replace("LAST", "f{file_count - 1}") + "\n")
  }

  text
}

test "whichever files a run saved, the next run ends in the same place" (
  picks: [[u8; 4]; file_count],
  were_saved: [Bool; file_count],
) {
  before = List.filled_by(file_count, at => jumble(at, picks[at]))
  after = convert(before)
  expect convert(after) == after
  partly = List.filled_by(file_count, at => if were_saved[at] { after[at] } else { before[at] })
  expect convert(partly) == after
}
