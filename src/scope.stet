// Works out which currency governs each key. The nearest statement of a currency wins, and
// statements that are equally near have to agree.
import ./names { Name }
import ./tree { Id, Tree }
import ./words { currency_details, results }

// A place that states a currency. There's no code if it can't be told which one is meant. It's
// overridden if its code was only found in a setting's `converted` entries. A comment has no node,
// so a code in one is `at` the value that it's about, and has the comment's offset in that file.
pub data Source { code: Text?, at: Id, is_overridden: Bool = false, comment_start: Int? = none }

pub fn Source.position(self, tree: Tree) -> Text {
  node = tree.nodes[@at]
  tree.files[node.file].position(@comment_start else node.start)
}

pub fn Source.may_be(self, code: Text) -> Bool { @code is none or @code == code }

// A statement such as `settlement_currency: EUR`, which is for keys that have its `words`.
pub data Qualified { words: List<Text>, sources: List<Source> }

// What one block says of currencies. `currency: USD` is plain.
pub data Statements { plain: List<Source> = [], qualified: List<Qualified> = [] }

pub fn Statements.add(edit self, words: [Text], sources: [Source]) {
  if words.is_empty() {
    @plain.extend(sources)
  } else if not sources.is_empty() {
    @qualified.push(Qualified { words, sources })
  }
}

pub fn Statements.has(self, words: [Text]) -> Bool {
  if words.is_empty() { not @plain.is_empty() } else { @qualified.any(each => each.words == words) }
}

pub fn Statements.sources(self) -> List<Source> {
  @plain + @qualified.flat_map(each => each.sources)
}

fn Statements.governs(self, name: Name) -> Bool {
  not @plain.is_empty() or @qualified.any(each => each.applies_to(name))
}

// Whether an entry such as `expected_currency` is about this result.
fn Statements.settles_result(self, name: Name) -> Bool {
  @qualified.any(each => each.applies_to(name) and each.words.any(word => results.has(word)))
}

// What's stated anywhere within the entries beside a key, and within one that's just `amount`.
pub data Nearby { in_others: List<Source> = [], in_amount: List<Source> = [] }

pub data Scope {
  sources: List<Source> = [],
  is_from_key: Bool = false,  // The block's own key named the currency, as in `USD: {…}`.
  qualified: List<Qualified> = [],
}

// If a key states a currency, returns the words that narrow it, which are none for `currency`.
pub fn qualifier(name: Name) -> List<Text>? {
  kept = name.words.filter(word => word is not "default" | "code" | "codes" | "iso")
  if kept.last() is not some("currency" | "currencies" | "ccy") { return none }
  kept[..kept.size - 1].map(word => singular(word))
}

// The same for a key that gives some detail of a currency, such as fee_currency_symbol.
pub fn detail_qualifier(name: Name) -> List<Text>? {
  last = try name.words.find_last_where(word => not currency_details.has(word))
  if name.words[last] is not "currency" | "ccy" { return none }
  qualifier(Name { ..name, words: name.words[..=last] })
}

// The same for a key whose value happens to be a code, as in `unit: EUR` or `to: EUR`.
pub fn implied_qualifier(name: Name) -> List<Text> {
  if is_unit(name) { [] } else { name.words.map(word => singular(word)) }
}

pub fn is_unit(name: Name) -> Bool {
  name.words is ["code" | "unit" | "cur" | "curr" | "denomination"]
}

fn singular(word: Str) -> Text { word.trim_suffix("s") }

fn Qualified.applies_to(self, name: Name) -> Bool {
  @words.all(wanted => name.words.any(word => singular(word) == wanted))
}

fn sources_for(qualified: [Qualified], name: Name) -> List<Source> {
  qualified.filter(each => each.applies_to(name)).flat_map(each => each.sources)
}

// The scope of a key's value, where `self` is the scope of the block that the key is in.
pub fn Scope.for_key(self, stated: Statements, name: Name, key: Id, nearby: Nearby) -> Scope {
  // A result with no currency of its own never has just one while its example states another.
  claim if name.is_result and name.codes.is_empty() and not stated.settles_result(name) {
    result.sources.is_empty() or has_codes_of(result.sources, nearby.in_others)
  }

  // Nor does an amount that takes its parent's, while the `amount` beside it states another.
  claim if name.codes.is_empty() and not stated.governs(name) {
    result.sources.is_empty() or has_codes_of(result.sources, nearby.in_amount)
  }

  qualified = @qualified + stated.qualified
  if not name.codes.is_empty() {
    sources = name.codes.map(code => Source { code, at: key })
    return Scope { sources, is_from_key: sources.size == 1, qualified }
  }

  var sources = @stated_for(stated, name, key)
  if name.has_ambiguous_code { sources.push(Source { code: none, at: key }) }
  var doubts = List<Source>()
  if name.is_result and not stated.settles_result(name) { doubts += nearby.in_others }
  if not nearby.in_amount.is_empty() and not stated.governs(name) { doubts += nearby.in_amount }
  Scope { sources: with_doubts(one_for_each_code(sources), doubts), qualified }
}

pub spec fn has_codes_of(sources: [Source], others: [Source]) -> Bool {
  every other in others {
    any source in sources { source.code == other.code }
  }
}

pub fn with_doubts(take sources: List<Source>, doubts: [Source]) -> List<Source> {
  // A doubt gives no amount a currency, and the one that would have governed stays first.
  claim result.first() == (old sources).first()
  claim result.is_empty() or (has_codes_of(result, old sources) and has_codes_of(result, doubts))

  // Stating the same currency again changes nothing.
  claim if result.first() is some(first) and doubts.all(doubt => doubt.code == first.code) {
    result == old sources
  }

  governing = sources.first() else return sources
  if doubts.all(doubt => doubt.code == governing.code) { return sources }
  others = (sources + doubts).filter(source => source.code != governing.code)
  [governing] + first_for_each_code(others)
}

fn Scope.stated_for(self, stated: Statements, name: Name, key: Id) -> List<Source> {
  own = sources_for(stated.qualified, name)
  if not own.is_empty() { return own }
  general = @general(stated) + sources_for(@qualified, name)

  // `amount` goes with `currency`. But settled_amount might go with settlement_currency.
  if stated.qualified.is_empty() or (name.words is ["amount"] and not stated.plain.is_empty()) {
    return general
  }

  possible = stated.qualified.flat_map(each => each.sources)
  if general.is_empty() { possible + [Source { code: none, at: key }] } else { general + possible }
}

fn Scope.general(self, stated: Statements) -> List<Source> {
  if stated.plain.is_empty() { return @sources }
  if @is_from_key { @sources + stated.plain } else { stated.plain }
}

// The sources for a value such as `12.50 EUR`, which only a code in its own key can contradict.
pub fn Scope.with_own(self, own: Source) -> List<Source> {
  if @is_from_key { one_for_each_code(@sources + [own]) } else { [own] }
}

// Keeps the place where each code is first stated, in the order that the files were read.
pub fn first_for_each_code(sources: [Source]) -> List<Source> {
  claim has_codes_of(result, sources)

  one_for_each_code(sources.sorted_by(source => Int(source.at)))
}

// Keeps the first source of each code, which stays overridden only if the others are too.
pub fn one_for_each_code(sources: [Source]) -> List<Source> {
  claim has_codes_of(result, sources)

  var kept = List<Source>()
  for source in sources {
    if kept.find_where(earlier => earlier.code == source.code) is some(at) {
      if not source.is_overridden { kept[at].is_overridden = false }
    } else {
      kept.push(source)
    }
  }

  kept
}
