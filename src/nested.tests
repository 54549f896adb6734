// Tries the whole conversion on generated folders of YAML and JSON, with nested blocks, aliases,
// includes and qualified currencies. The model works from what was drawn, and never reads the text.
import ./runs

const file_count = 3
const blocks_per_file = 4
const block_count = file_count * blocks_per_file

table Currency | code: Str | places: Int {
  usd          | "USD"     | 2
  jpy          | "JPY"     | 0
  kwd          | "KWD"     | 3
}

table Figure | text: Str | digits: Int | places: Int {
  whole      | "12"      | 12          | 0
  hundredths | "-19.99"  | -1999       | 2
}

type Syntax = indented | braces | json
type Kind = plain | amount | settlement | defaults | expected | coded(Currency) | negated(Currency)

// How a block takes in another: under a key, or merged with its own entries.
type Link = apart | nested | merged

type Pick = Int where 0 <= it < blocks_per_file

// Blocks are numbered in the order that they're written, and each has one amount.
data Block {
  levels_up: Pick,  // From the block before it to its parent.
  key: Kind,
  is_in_list: Bool,
  currency: Currency?,
  settlement: (Bool, Currency?),  // It needs both, since it makes most amounts unclear.
  amount_key: Kind,
  figure: Figure,
  is_code_in_value: Bool,
  alias: (Link, Pick),
  amount_alias: Pick?,
  include: (Link, Pick),
}

data Sketch { syntax: [Syntax; file_count], blocks: [Block; block_count] }

fn file_of(block: Int) -> Int { block / blocks_per_file }

fn root_of(file: Int) -> Int { file * blocks_per_file }

fn numbers(from: Int, to: Int) -> List<Int> { List.filled_by(to - from, at => from + at) }

fn choose(choices: [Int], pick: Pick) -> Int? {
  if choices.is_empty() { none } else { choices[pick % choices.size] }
}

fn Sketch.parent(self, block: Int) -> Int? {
  if block == root_of(file_of(block)) { return none }
  var parent = block - 1
  for _ in 0..@blocks[block].levels_up { parent = @parent(parent) else parent }
  parent
}

fn Sketch.children(self, block: Int) -> List<Int> {
  numbers(block, root_of(file_of(block) + 1)).filter(other => @parent(other) == block)
}

fn Sketch.is_within(self, block: Int, outer: Int) -> Bool {
  block == outer or (@parent(block) is some(parent) and @is_within(parent, outer))
}

// The blocks that come before this one and have anchors.
fn Sketch.anchored(self, block: Int) -> List<Int> {
  if @syntax[file_of(block)] is :json { [] } else { numbers(root_of(file_of(block)), block) }
}

fn Sketch.aliased(self, block: Int, link: Link) -> Int? {
  (drawn, pick) = @blocks[block].alias
  if drawn != link { return none }
  choose(@anchored(block).filter(other => not @is_within(block, other)), pick)
}

fn Sketch.aliased_amount(self, block: Int) -> Int? {
  choose(@anchored(block), try @blocks[block].amount_alias)
}

// The root of a later file. JSON has no `!include`.
fn Sketch.included(self, block: Int, link: Link) -> Int? {
  (drawn, pick) = @blocks[block].include
  if drawn != link or (link is :nested and @syntax[file_of(block)] is :json) { return none }
  if file_of(block) < pick < file_count { root_of(pick) } else { none }
}

// A block and those that are merged into it.
fn Sketch.members(self, block: Int) -> List<Int> {
  var members: List<Int> = [block]
  if @aliased(block, :merged) is some(other) { members += @members(other) }
  if @included(block, :merged) is some(other) { members += @members(other) }
  members
}

// The members whose statement may be in force. What's written in the block's own file overrides an
// include, but no include overrides another.
fn Sketch.stating(self, block: Int, statement: fn(Block) -> Currency?) -> List<Int> {
  if statement(@blocks[block]) is not none { return [block] }
  var found = List<Int>()
  if @aliased(block, :merged) is some(other) { found = @stating(other, statement) }
  if not found.is_empty() and found.all(other => file_of(other) == file_of(block)) { return found }
  if @included(block, :merged) is some(other) { found += @stating(other, statement) }
  found
}

fn Sketch.stated(self, block: Int, statement: fn(Block) -> Currency?) -> List<Currency?> {
  @stating(block, statement).map(member => statement(@blocks[member]))
}

// What a key holds: a block's amount, a child block, or one that's aliased or included.
type Held = amount(Int) | child(Int) | linked(Int)

// A key with the block that it's written in, and how an answer's `at` would name what it holds.
data Keyed { kind: Kind, held: Held, member: Int, parts: List<Text> }

// The keys that lead to amounts, in a block and those that are merged into it.
fn Sketch.keys(self, block: Int) -> List<Keyed> {
  Set.of(@members(block)).keys().flat_map(member => @own_keys(member))
}

fn Sketch.own_keys(self, member: Int) -> List<Keyed> {
  drawn = @blocks[member]
  text = key_text(if drawn.own_code() is none { drawn.amount_key } else { :plain }, member)
  var keys: List<Keyed> = [
    Keyed { kind: drawn.amount_key, held: :amount(member), member, parts: [text] },
  ]
  if @aliased_amount(member) is some(other) {
    keys.push(Keyed { kind: :plain, held: :amount(other), member, parts: ["n{member}_cost"] })
  }

  for child in @children(member) {
    kind = @blocks[child].key
    var parts: List<Text> = [key_text(kind, block_count + child)]
    if @blocks[child].is_in_list { parts.push("0") }
    keys.push(Keyed { kind, held: :child(child), member, parts })
  }

  for (word, linked) in [
    ("again", @aliased(member, :nested)),
    ("file", @included(member, :nested)),
  ] {
    other = linked else continue
    keys.push(Keyed { kind: :plain, held: :linked(other), member, parts: ["{word}{member}"] })
  }

  keys
}

// Every currency that's stated anywhere in a block, leaving out one of its `keys`.
fn Sketch.stated_within(self, block: Int, skipped: Int? = none) -> List<Currency?> {
  var found = @stated(block, drawn => drawn.currency) + @stated(block, drawn => drawn.settles_in())
  for at, key in @keys(block) {
    if skipped != at { found += @stated_by(key.kind, key.held) }
  }

  found
}

fn Sketch.stated_by_amounts(self, block: Int, skipped: Int) -> List<Currency?> {
  var found = List<Currency?>()
  for at, key in @keys(block) {
    if key.kind is :amount and skipped != at { found += @stated_by(key.kind, key.held) }
  }

  found
}

fn Sketch.stated_by(self, key: Kind, held: Held) -> List<Currency?> {
  var found = List<Currency?>()
  if key is :coded(code) { found.push(code) }
  match held {
    :amount(block) => if @blocks[block].own_code() is some(:coded(code)) { found.push(code) }
    :child(block) | :linked(block) => found += @stated_within(block)
  }

  found
}

// One key on the way down to an amount, with what's stated beside it, and within what's beside it.
data Step {
  key: Kind,
  currency: List<Currency?>,
  settlement: List<Currency?>,
  within_others: List<Currency?>,
  within_amount: List<Currency?> = [],
  parts: List<Text>,
  top_of: List<Int>,  // The files that it's a top key of, on the way that it's reached.
}

// The currencies that might govern the last key, by README.md and NOTES.md. None is an unknown one.
fn candidates(path: [Step]) -> List<Currency?> {
  step = path.last() else return []
  above = path[..path.size - 1]
  if step.key is :coded(code) { return [code] }
  if step.key is :settlement and not step.settlement.is_empty() { return step.settlement }

  var found = if step.currency.is_empty() { candidates(above) } else { step.currency }
  if above.last()?.key is some(:coded(code)) { found.push(code) }
  for outer in above {
    if step.key is :settlement { found += outer.settlement }
  }

  if step.key is :expected and not found.is_empty() { found += step.within_others }
  if step.currency.is_empty() and not found.is_empty() { found += step.within_amount }
  if step.settlement.is_empty() or (step.key is :amount and not step.currency.is_empty()) {
    return found
  }

  if found.is_empty() { [none] } else { found + step.settlement }
}

// Follows every path from a block, and lists each amount with each currency that it's met under.
// `templates` are the blocks on the path that are under a key for one.
fn Sketch.meetings(self, block: Int, path: [Step], templates: [Int]) -> List<Meeting> {
  var met = List<Meeting>()
  for at, keyed in @keys(block) {
    Keyed { kind: key, held, member, parts } = keyed
    roots = @members(block).filter(other => @parent(other) is none and @members(other).has(member))
    step = Step {
      key,
      currency: @stated(block, drawn => drawn.currency),
      settlement: @stated(block, drawn => drawn.settles_in()),
      within_others: @stated_within(block, skipped: at),
      parts,
      top_of: roots.map(root => file_of(root)),
    }

    match held {
      :amount(amount) => {
        last = Step {
          ..step,
          key: @blocks[amount].own_code() else key,
          within_amount: @stated_by_amounts(block, skipped: at),
        }

        currencies = candidates(path + [last])
        is_in_template = (key is :defaults and @has_amount_alias(amount))
          or templates.any(template => @is_lent_by(template, amount))
        met.push(Meeting { amount, currencies, path: path + [last], is_in_template })
      }
      :child(child) => met += @meetings(
        child,
        path + [step],
        if key is :defaults { templates + [child] } else { copy templates },
      )
      :linked(other) => met += @meetings(other, path + [step], templates)
    }
  }

  met
}

fn Sketch.has_amount_alias(self, amount: Int) -> Bool {
  numbers(0, block_count).any(block => @aliased_amount(block) == amount)
}

// Whether an alias leads to the amount through an anchor that's within the template.
fn Sketch.is_lent_by(self, template: Int, amount: Int) -> Bool {
  if @has_amount_alias(amount) { return @is_within(amount, template) }
  numbers(0, block_count)
    .filter_map(block => @aliased(block, :nested) else @aliased(block, :merged))
    .any(anchor => @is_within(amount, anchor) and @is_within(anchor, template))
}

data Meeting { amount: Int, currencies: List<Currency?>, path: List<Step>, is_in_template: Bool }

fn Block.settles_in(self) -> Currency? {
  if @settlement.0 { @settlement.1 } else { none }
}

// A code in the value goes with it through an alias, and counts as one in its key would.
fn Block.own_code(self) -> Kind? {
  if @is_code_in_value and @amount_key is :coded(_) { @amount_key } else { none }
}

// What each block's amount has to become, or none if it has to stay.
fn Sketch.minor_amounts(self, said: [Answer] = []) -> List<Int?> {
  var met_under = List.filled(block_count, List<Currency?>())
  var if_unused = List.filled(block_count, List<Currency?>())
  for file in 0..file_count {
    root = root_of(file)
    is_included = numbers(0, root)
      .any(block => (@included(block, :nested) else @included(block, :merged)) == root)
    for meeting in @meetings(root, [], []) {
      needs_none = meeting.currencies.is_empty() and (is_included or meeting.is_in_template)
      edit by_block = if needs_none { if_unused } else { met_under }
      by_block[meeting.amount].push_unique(meeting.currency(said))
    }
  }

  List.filled_by(block_count, block => {
    currencies = if met_under[block].is_empty() { if_unused[block] } else { met_under[block] }
    scaled(@blocks[block].figure, currencies)
  })
}

// With no file it's for everything, and with no currency it says `example`.
data Answer { file: Int?, at: List<Text>, currency: Currency? }

// A walk down from a file's top. Each turn picks a key, and may write `*` for it.
data DrawnAnswer { file: Pick, turns: [(u8, Bool)?; 2], currency: Currency? }

fn Sketch.answer(self, drawn: DrawnAnswer) -> Answer {
  var block = root_of(drawn.file % file_count), at = List<Text>()
  for turn in drawn.turns {
    (pick, is_star) = turn else break
    keys = @keys(block)
    key = keys[Int(pick) % keys.size]
    if is_star { at += key.parts.map(_ => "*") } else { at += key.parts }
    match key.held {
      :amount(_) => break
      :child(below) | :linked(below) => block = below
    }
  }

  Answer {
    file: if drawn.file < file_count { drawn.file } else { none },
    at,
    currency: drawn.currency,
  }
}

fn Sketch.answer_text(self, answer: Answer) -> Text {
  file = if answer.file is some(number) { @name(number) } else { "." }
  at = if answer.at.is_empty() { "" } else { " {answer.at.join(".")}" }
  "{file}{at} {answer.currency?.code else "example"}"
}

fn Answer.covers(self, path: [Step]) -> Bool {
  numbers(0, path.size).any(top => {
    parts = path[top..].flat_map(step => step.parts)
    path[top].top_of.any(file => @file is none or @file == file)
      and @at.size <= parts.size
      and numbers(0, @at.size).all(n => @at[n] == "*" or @at[n] == parts[n])
  })
}

// The currency of one use, if it's clear or the answers settle it.
fn Meeting.currency(self, said: [Answer]) -> Currency? {
  if only(@currencies) is some(clear) { return clear }
  beside = @path.filter(step => step.key is :expected).flat_map(step => step.within_others)
  given =
    said.filter(answer => answer.covers(@path)).map(answer => answer.currency else only(beside))
  agreed = only(given.filter(currency => currency is not none))
  if @currencies.is_empty() or @currencies.has(none) or @currencies.has(agreed) {
    agreed
  } else {
    none
  }
}

fn only(currencies: [Currency?]) -> Currency? {
  if Set.of(currencies).keys() is [one] { one } else { none }
}

fn scaled(figure: Figure, currencies: [Currency?]) -> Int? {
  [some(currency)] = currencies else return none
  if figure.places > currency.places { return none }
  figure.digits * Int(10).pow(currency.places - figure.places)
}

// Each key has its own number, so that only the currencies override one another. `amount` can't
// take another word, so it gets underscores.
fn key_text(kind: Kind, number: Int) -> Text {
  match kind {
    :plain => "n{number}_fee"
    :amount => "amount{"_".repeat(number)}"
    :settlement => "n{number}_settlement_fee"
    :defaults => "n{number}_default_fee"
    :expected => "n{number}_expected_fee"
    :coded(currency) => "n{number}_fee_{currency.name}"
    :negated(currency) => "n{number}_non_{currency.name}_fee"
  }
}

fn Sketch.name(self, file: Int) -> Text {
  "f{file}.{if @syntax[file] is :json { "json" } else { "yaml" }}"
}

// A block's keys and values, where `minor` has the amounts that are converted.
fn Sketch.entries(self, block: Int, minor: [Int?]) -> List<(Text, Text)> {
  drawn = @blocks[block]
  is_json = @syntax[file_of(block)] is :json
  quote = if is_json { "\"" } else { "" }
  var key = key_text(drawn.amount_key, block)
  var value = if minor[block] is some(count) { "{count}" } else { "{drawn.figure.text}" }
  if drawn.own_code() is some(:coded(currency)) {
    key = key_text(:plain, block)
    value = "{quote}{value} {currency.code}{quote}"
  }

  var entries: List<(Text, Text)> = [
    (key + suffix(minor[block]), if is_json { value } else { "&v{block} {value}" }),
    ("fee_percent", "2.9"),
    ("exchange_rate", "150"),
  ]
  if drawn.currency is some(own) { entries.push(("currency", "{quote}{own.code}{quote}")) }
  if @aliased_amount(block) is some(other) {
    entries.push(("n{block}_cost{suffix(minor[other])}", "*v{other}"))
  }

  if @aliased(block, :nested) is some(other) { entries.push(("again{block}", "*b{other}")) }
  if @aliased(block, :merged) is some(other) { entries.push(("<<", "*b{other}")) }
  if @included(block, :nested) is some(root) {
    entries.push(("file{block}", "!include {@name(file_of(root))}"))
  }

  if @included(block, :merged) is some(root) {
    entries.push(("include", "{quote}{@name(file_of(root))}{quote}"))
  }

  for child in @children(block) {
    entries.push((key_text(@blocks[child].key, block_count + child), @child_text(child, minor)))
  }

  if drawn.settles_in() is some(own) {
    entries.push(("settlement_currency", "{quote}{own.code}{quote}"))
  }

  entries
}

fn suffix(minor: Int?) -> Text {
  if minor is none { "" } else { "_minor" }
}

fn Sketch.text(self, block: Int, minor: [Int?]) -> Text {
  entries = @entries(block, minor)
  match @syntax[file_of(block)] {
    :indented => entries.map(((key, value)) => "{key}: {value}").join("\n")
    :braces => "\{{entries.map(((key, value)) => "{key}: {value}").join(", ")}}"
    :json => "\{{entries.map(((key, value)) => "\"{key}\": {value}").join(",\n")}}"
  }
}

fn Sketch.child_text(self, block: Int, minor: [Int?]) -> Text {
  text = @text(block, minor)
  indented = "\n{text}".replace("\n", "\n  ")
  match (@syntax[file_of(block)], @blocks[block].is_in_list) {
    (:indented, false) => "&b{block}{indented}"
    (:indented, true) => "\n- &b{block}{indented}"
    (:braces, false) => "&b{block} {text}"
    (:braces, true) => "[&b{block} {text}]"
    (:json, false) => text
    (:json, true) => "[{text}]"
  }
}

fn Sketch.texts(self, minor: [Int?]) -> List<Text> {
  List.filled_by(file_count, file => @text(root_of(file), minor))
}

// Returns the files after a run, and how many amounts it reports as left.
fn Sketch.convert(self, texts: [Text], said: [Answer]) -> (List<Text>, Int) {
  files = List.filled_by(file_count, file => (@name(file), texts[file]))
  ran = runs.run(files, said.map(answer => @answer_text(answer)))
  (ran.texts(), ran.lines.count(line => line.contains(" is left, ")))
}

fn expect_as_modeled(sketch: Sketch, said: [Answer], were_saved: [Bool]) {
  minor = sketch.minor_amounts(said)
  before = sketch.texts(List.filled(block_count, none))
  after = sketch.texts(minor)
  aliased = numbers(0, block_count).filter_map(block => sketch.aliased_amount(block))
  left = (numbers(0, block_count) + aliased).count(block => minor[block] is none)
  expect sketch.convert(before, said) == (after, left)

  partly = List.filled_by(file_count, at => if were_saved[at] { after[at] } else { before[at] })
  expect sketch.convert(partly, said) == (after, left)
}

test "nested files match a model that follows every path, whichever a run had saved" (
  sketch: Sketch,
  were_saved: [Bool; file_count],
) {
  expect_as_modeled(sketch, [], were_saved)
}

test "so they do with answers, which change nothing that's converted without them" (
  sketch: Sketch,
  drawn: [DrawnAnswer; 4],
  were_saved: [Bool; file_count],
) {
  said = drawn.map(each => sketch.answer(each))
  for count in [1, said.size] { expect_as_modeled(sketch, said[..count], were_saved) }
  minor = sketch.minor_amounts(said)
  for block, without in sketch.minor_amounts() { expect without is none or without == minor[block] }
}

test "--only gives the chosen files what the model does, and then has nothing more to do" (
  sketch: Sketch,
  drawn: [DrawnAnswer; 2],
  picks: [Pick; 2],
) {
  said = drawn.map(each => sketch.answer(each))
  written = said.map(answer => sketch.answer_text(answer))
  paths = picks.map(pick => sketch.name(pick % file_count))
  before = sketch.texts(List.filled(block_count, none))
  after = sketch.texts(sketch.minor_amounts(said))
  files = List.filled_by(file_count, at => (sketch.name(at), before[at]))
  expected = List.filled_by(file_count, at => {
    (sketch.name(at), if paths.has(sketch.name(at)) { after[at] } else { before[at] })
  })

  ran = runs.run(files, written, only: paths)
  expect ran.files == expected
  expect ran.lines == runs.run(files, written).lines.filter(line => paths.has(line.cut(':').0))
  expect runs.run(expected, written, only: paths).files == expected
}
