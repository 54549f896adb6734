// What a key's name says about its value, and what the key is called once it's converted.
import ./ignoring { IgnoredKeys, Ignoring }
import ./key_parts { Parts }
import ./places { Table }
import ./tree { BadInput }
import ./words

pub type Meaning =
  | money        // fixed_fee
  | vague        // max
  | ratio        // fee_percent, exchange_rate
  | maybe_ratio  // flat_rate, fx_fee
  | counting     // timeout_seconds
  | unknown

// `words`, `codes` and `is_minor` are those of the key's `Parts`.
pub data Name {
  words: List<Text>,
  meaning: Meaning,  // Whether it's ignored or not. See `heeded_meaning`.
  ignored: Ignoring,
  is_given: Bool,  // With --amount.
  is_minor: Bool,
  codes: List<Text>,
  has_ambiguous_code: Bool,
  is_pair: Bool,
  is_template: Bool,
  is_result: Bool,
}

// The table, and the keys that the user has given a meaning.
pub data Vocabulary {
  table: Table,
  amounts: List<Parts> = [],
  ignored: IgnoredKeys = ignoring.no_keys,
}

// Takes the keys that were given with --amount and with --ignore.
pub fn vocabulary(table: Table, amounts: [Text], ignored: [Text]) -> Vocabulary {
  plain = Vocabulary { table }
  for key in amounts + ignored {
    if plain.name(key).words.is_empty() {
      fail BadInput { message: "`{key}` can't be named as a key" }
    }
  }

  for key in amounts {
    if plain.name(key).meaning is :ratio {
      fail BadInput { message: "{key} is a percentage or a rate, and those are never scaled" }
    }
  }

  Vocabulary {
    table,
    amounts: amounts.map(key => key_parts.read(key, table)),
    ignored: IgnoredKeys(ignored, table),
  }
}

pub fn Vocabulary.name(self, key: Str) -> Name {
  claim if words.has_minor_suffix(key) { result.is_minor }

  parts = key_parts.read(key, @table)
  Name {
    meaning: @meaning(parts),
    ignored: @ignored.apply_to(key, parts, @table),
    is_given: parts.is_among(@amounts),
    has_ambiguous_code: parts.has_ambiguous_code and not @is_given_as_word(parts),
    is_pair: parts.name_a_pair(@table),
    is_template: has_any(parts.words, words.template)
      or key.starts_with(".")
      or key.starts_with("x-"),
    is_result: has_any(parts.words, words.results),
    is_minor: parts.is_minor,
    words: take parts.words,
    codes: take parts.codes,
  }
}

// `--amount top` and `--amount top_up_fee` can only mean that top is a word. But price_php needs
// the option just to be money, and may still be in pesos.
fn Vocabulary.is_given_as_word(self, parts: Parts) -> Bool {
  parts.is_among(@amounts)
    and (parts.words.size == 1 or Vocabulary { table: @table }.meaning(parts) is :money)
}

fn Vocabulary.meaning(self, parts: Parts) -> Meaning {
  // Whatever is given with --amount, a percentage, a bare rate or an exchange rate isn't money.
  // The words are spelled out here, so that dropping one from a list breaks the proof.
  claim if result is :money | :vague and parts.words.last() is some(last) {
    last is not "percent" | "percentage" | "pct" | "bps"
      and if last is "rate" | "rates" {
        parts.words.size > 1 and not parts.words.has("exchange") and not parts.words.has("fx")
      }
  }

  // And a key that has such a word anywhere is only money if the user says so.
  claim if result is :money | :vague and not @amounts.any(given => given.words == parts.words) {
    every word in parts.words {
      word is not "percent" | "percentage" | "pct" | "bps" | "rate" | "rates" | "exchange" | "fx"
    }
  }

  name = parts.words
  if is_ratio(name) { return :ratio }
  if parts.is_among(@amounts) {
    // `--amount rates` lifts the doubt from the fees below it. `rates: {EUR: 0.92}` is still rates.
    is_just_a_rate = name is [word] and (words.exchange.has(word) or words.proportional.has(word))
    return if is_just_a_rate { :unknown } else { :money }
  }

  if has_any(name, words.percent)
      or has_any(name, words.exchange)
      or has_any(name, words.proportional) {
    return :maybe_ratio
  }

  if has_any(name, words.counting) {
    return if has_any(name, words.money) { :unknown } else { :counting }
  }

  head = name.last_where(word => not words.vague.has(word) and not words.trailing.has(word))
  if head is some(word) and words.money.has(word) { return :money }
  if name is [word] and words.vague.has(word) { :vague } else { :unknown }
}

fn is_ratio(name: [Text]) -> Bool {
  last = name.last() else return false
  words.percent.has(last)
    or (last == "points" and name.has("basis"))
    or (last is "rate" | "rates" and has_any(name, words.exchange))
    or (last == "rate" and has_any(name, words.rated))
}

fn has_any(name: [Text], listed: Set<Text>) -> Bool { name.any(word => listed.has(word)) }

pub spec fn Name.may_hold_amount(self) -> Bool {
  @meaning is :money | :vague and not @is_minor and not @ignored.as_key
}

// What a key means to the keys around it, which is nothing if it's ignored.
pub fn Name.heeded_meaning(self) -> Meaning? {
  if @ignored.as_key { none } else { @meaning }
}

pub fn Name.mentions_money(self) -> Bool { has_any(@words, words.money) }

// amount_minor is too, so that a second run sees what the first did.
pub fn Name.is_just_amount(self) -> Bool { @words is ["amount"] and @codes.is_empty() }

// Whether a number under this key is, or may be, an amount or a ratio. Ignoring it changes nothing.
pub fn Name.holds_quantity(self) -> Bool {
  @meaning is :money | :vague | :ratio
    or @is_minor
    or @words.last() is some("rate" | "rates")
    or (@mentions_money() and not has_any(@words, words.code_holders))
}

// bid_price is a price, but price_check_fee is a fee.
pub fn Name.is_price(self) -> Bool {
  @words.last_where(word => words.money.has(word)) is some(last) and is_price_word(last)
}

// Both of those do.
pub fn Name.mentions_price(self) -> Bool { @words.any(word => is_price_word(word)) }

fn is_price_word(word: Str) -> Bool { word is "price" | "prices" }

// These fees are often percentages, so only --amount settles that they're money.
pub fn Name.is_doubtful_fee(self) -> Bool {
  not @is_given and @words is ["variable", "fee"] | ["ad", "valorem", "fee"]
}

// Such as fixed_fee, which is money even among rates.
pub fn Name.is_fixed_amount(self) -> Bool {
  @meaning is :money and (@words.has("fixed") or @words.has("flat"))
}

// What's added to a key when its value is converted. It depends on the key alone, so that keys
// which matched before still match.
pub fn minor_suffix(key: Str) -> Str {
  if key == key.upper_ascii() { return "_MINOR" }
  if key.has('_') { return "_minor" }
  if key.has('-') { return "-minor" }
  if key.has(' ') { return " minor" }
  if key != key.lower_ascii() { "Minor" } else { "_minor" }
}

pub fn renamed(key: Str) -> Text {
  claim words.has_minor_suffix(result)

  key + minor_suffix(key)
}

// Any later run reads a renamed key as minor units, whatever its table and its options.
pub proof fn renamed_is_minor(key: Str, later: Vocabulary) {
  claim later.name(renamed(key)).is_minor
}

// It's still the same setting, so no two keys get the same name.
pub proof fn renamed_is_same_setting(key: Str) { claim setting_name(renamed(key)) == key }

// A key without that suffix, so that fee and fee_minor are known to be one setting.
pub fn setting_name(key: Str) -> Str {
  for suffix in ["_MINOR", "_minor", "-minor", " minor", "Minor"] {
    if key.strip_suffix(suffix) is some(before) { return before }
  }

  key
}
