// Tries the whole conversion on generated folders, in which each file may include later ones.
import ./runs { Run }

const file_count = 4

fn numbered(texts: [Text]) -> List<(Text, Text)> {
  List.filled_by(texts.size, at => ("f{at}.yaml", texts[at]))
}

fn convert(texts: [Text]) -> List<Text> {
  runs.run(numbered(texts), listed: "\{USD: 2, JPY: 0, KWD: 3}").texts()
}

table Currency | places: Int {
  usd          | 2
  jpy          | 0
  kwd          | 3
}

table Amount  | text: Str | digits: Int | places: Int {
  whole       | "12"      | 12          | 0
  tenths      | "-0.5"    | -5          | 1
  hundredths  | "19.99"   | 1999        | 2
  thousandths | "1.005"   | 1005        | 3
}

// How a file takes in a later one.
type Link = apart | nested | merged

data Sketch { currency: Currency?, amount: Amount, links: [Link; file_count] }

fn linked(files: [Sketch], from: Int, link: Link) -> List<Int> {
  var found = List<Int>()
  for to in from + 1..file_count {
    if files[from].links[to] == link { found.push(to) }
  }

  found
}

fn write(files: [Sketch], at: Int, amount_line: Str) -> Text {
  var text = "{amount_line}  # a fee\nfee_percent: 2.9\nexchange_rate: 1.08\n"
  for to in linked(files, at, :nested) { text.add("part{at}_{to}: !include f{to}.yaml\n") }
  merged = linked(files, at, :merged).map(to => "f{to}.yaml")
  if not merged.is_empty() { text.add("include: [{merged.join(", ")}]\n") }
  if files[at].currency is some(currency) { text.add("currency: {currency.name}\n") }
  text
}

// The currencies that a file states, itself or else through what it merges in.
fn stated(files: [Sketch], at: Int) -> List<Currency?> {
  if files[at].currency is some(own) { return [own] }
  linked(files, at, :merged).flat_map(to => stated(files, to))
}

fn with_merged(files: [Sketch], at: Int) -> List<Int> {
  var all: List<Int> = [at]
  for to in linked(files, at, :merged) { all += with_merged(files, to) }
  all
}

// Follows every path, and lists each file's amount with each currency that it's met under.
fn meetings(files: [Sketch], at: Int, inherited: [Currency?]) -> List<(Int, Currency?)> {
  own = stated(files, at)
  governing = if own.is_empty() { copy inherited } else { own }
  var met = List<(Int, Currency?)>()
  for member in with_merged(files, at) {
    for currency in governing { met.push((member, currency)) }
    for to in linked(files, member, :nested) { met += meetings(files, to, governing) }
  }

  met
}

fn single_currency(files: [Sketch], file: Int) -> Currency? {
  var met = List<Currency?>()
  for root in 0..file_count {
    is_included = files[..root].any(earlier => earlier.links[root] != :apart)
    for (reached, currency) in meetings(files, root, [none]) {
      if reached == file and not (is_included and currency is none) { met.push_unique(currency) }
    }
  }

  if met is [only] { only } else { none }
}

test "the files match a model that follows every path" (files: [Sketch; file_count]) {
  var before = List<Text>(), expected = List<Text>()
  for at, file in files {
    before.push(write(files, at, "n{at}_fee: {file.amount.text}"))
    if single_currency(files, at) is some(currency) and file.amount.places <= currency.places {
      minor = file.amount.digits * Int(10).pow(currency.places - file.amount.places)
      expected.push(write(files, at, "n{at}_fee_minor: {minor}"))
    } else {
      expected.push(before[at])
    }
  }

  expect convert(before) == expected
}

// These share their keys, so that they override, clash with and cast doubt on one another.
const lines: List<Text> = [
  "currency: USD",
  "currency: JPY",
  "currency: USD",
  "fee_currency: KWD",
  "fee: 1",
  "fee: 0.50",
  "fee: null",
  "fee_minor: 7",
  "max: 5",
  "cost: *value",
  "percent: *value",
  "type: percent",
  "<<: *block",
  "fee: \{USD: 1, JPY: 2}",
  "fee: \{max: 3}",
  "card: \{fee: 2}",
  "card: \{currency: JPY, fee: 3}",
  "card: *block",
  "card: \{fee: 2} # markup",
  "base_fee: 5",
  "fee_minor: \{max: 3}",
  "<<: !include NEXT",
  "include: NEXT",
  "include: LAST",
  "card: !include NEXT",
  "fee: !include LAST",
]

fn jumble(at: Int, picks: [u8]) -> Text {
  var text = "defaults: &block \{price: &value 4}\n"
  for pick in picks {
    line = lines[Int(pick) % lines.size]
    if at + 1 == file_count and line.contains("include") { continue }
    text.add(line.replace("NEXT", "f{at + 1}").replace("LAST", "f{file_count - 1}") + "\n")
  }

  text
}

test "whichever files a run saved, the next run ends in the same place" (
  picks: [[u8; 4]; file_count],
  were_saved: [Bool; file_count],
) {
  before = List.filled_by(file_count, at => jumble(at, picks[at]))
  after = convert(before)
  expect convert(after) == after
  partly = List.filled_by(file_count, at => if were_saved[at] { after[at] } else { before[at] })
  expect convert(partly) == after
}

// A run with --only, which needs at least one file.
fn convert_only(texts: [Text], are_chosen: [Bool]) -> Run {
  files = numbered(texts)
  var only = List<Text>()
  for at, file in files {
    if are_chosen[at] { only.push(file.0) }
  }

  if only.is_empty() { Run { files, lines: [] } } else { runs.run(files, only: only) }
}

test "runs with --only make a whole run's changes, each once, and only in the chosen files" (
  picks: [[u8; 4]; file_count],
  turns: [[Bool; file_count]; 3],
) {
  var texts = List.filled_by(file_count, at => jumble(at, picks[at]))
  whole = convert(texts)
  for are_chosen in turns {
    after = convert_only(texts, are_chosen).texts()
    for at, text in texts {
      if not are_chosen[at] { expect after[at] == text }
      for number, line in after[at].lines() {
        expect line == text.lines()[number] or line == whole[at].lines()[number]
      }
    }

    expect convert_only(after, are_chosen).texts() == after
    texts = after
  }

  expect convert(texts) == whole
}

test "--only reports as a whole run does, apart from what waits for a file that isn't chosen" (
  picks: [[u8; 4]; file_count],
  are_chosen: [Bool; file_count],
) {
  before = List.filled_by(file_count, at => jumble(at, picks[at]))
  others = List.filled_by(file_count, at => at).filter(at => not are_chosen[at])
  whole = convert_only(before, [true; file_count]).lines
    .filter(line => not others.any(at => line.starts_with("f{at}.yaml:")))
  reported = convert_only(before, are_chosen).lines
  expect reported.size == whole.size
  for at, line in reported {
    if line == whole[at] { continue }
    (amount, change) = whole[at].cut_text(" -> ")
    expect change is not none
    expect line.starts_with("{amount} is left, because it has to change together with ")
    expect others.any(other => line.contains("(f{other}.yaml:"))
  }
}

test "--only converts an overriding fee just when all that it's tied to are chosen" (
  files: [Sketch; file_count],
  have_fees: [Bool; file_count],
  are_chosen: [Bool; file_count],
) {
  // The fees that end up in one mapping have to keep one name.
  rivals = List.filled_by(file_count, at => with_merged(files, at).filter(each => have_fees[each]))
  var change = copy are_chosen
  for _ in 0..file_count {
    for group in rivals {
      if group.all(at => change[at]) { continue }
      for at in group { change[at] = false }
    }
  }

  shape = each("ENTRY", "card: \{ENTRY}")
  var before = List<Text>(), expected = List<Text>()
  for at, has_fee in have_fees {
    fee = if has_fee { "fee: 1 USD" } else { "note: x" }
    before.push(write(files, at, shape.replace("ENTRY", fee)))
    expected.push(
      if change[at] { before[at].replace("fee: 1 USD", "fee_minor: 100 USD") } else { before[at] }
    )
  }

  expect convert_only(before, are_chosen).texts() == expected
}

// Each gives a market the file that `us` includes.
const includes_through_merges: List<Text> = [
  "<<: *us",
  "<<: [*us]",
  "<<: \{<<: *us}",
  "<<: \{include: base}",
  "<<: \{include: middle}",
  "<<: !include base",
  "<<: \{include: base, card: null}",
  "<<: \{<<: *us, card: \{note: x}}",
]

const cards: List<Text> = [
  "\{}",
  "\{percent: 3.6}",
  "\{fee: 2}",
  "\{fee: 0.505, cost: 3}",
  "\{fee: null}",
  "\{fee_minor: 7}",
  "\{currency: KWD}",
  "\{unit: cents}",
  "\{visa: \{fee: 4}}",
  "\{visa: \{cost: 5}}",
]

test "an include that comes through << acts as it does in place" (
  picks: [u8; 2],
  currency: Currency,
  way: u8,
  choice: u8,
) {
  chosen: List<Text> = [".", "markets.yaml", "base.yaml"]
  only: List<Text> = [chosen[Int(choice) % chosen.size]]
  through = includes_through_merges[Int(way) % includes_through_merges.size]
  base_card = cards[Int(picks[0]) % cards.size]
  rest = "currency: {currency.name}, card: {cards[Int(picks[1]) % cards.size]}"
  expect report_on_market("{through}, {rest}", base_card, only)
    == report_on_market("include: base, {rest}", base_card, only)
}

fn report_on_market(entries: Str, base_card: Str, only: [Text]) -> List<Text> {
  files: List<(Text, Text)> = [
    ("base.yaml", "card: {base_card}"),
    ("markets.yaml", "us: &us \{include: base, currency: USD}\nmarket: \{{entries}}"),
    ("middle.yaml", "include: base\ncurrency: USD"),
  ]
  runs.run(files, [], only: only).lines
}

test "<< still replaces a block that no include brought" {
  text =
    "us: &us \{currency: USD, card: \{fee: 1}}\njp: \{<<: *us, currency: JPY, card: \{cost: 2}}"
  expect runs.outcome([text], []) == "1=USD 2=JPY"
}
