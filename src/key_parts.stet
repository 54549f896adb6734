// Takes a key apart into its words, its currencies and its mark of minor units. Only the table
// bears on that, and not the options.
import ./places { Table }
import ./words

pub data Parts {
  words: List<Text>,  // In lower case, without the currency codes and the mark of minor units.
  codes: List<Text> = [],
  is_minor: Bool = false,
  has_ambiguous_code: Bool = false,  // One of the words is also a code of the table.
}

pub fn read(key: Str, table: Table) -> Parts {
  claim if words.has_minor_suffix(key) { result.is_minor }

  written = words.split(key)
  is_minor = written.any(word => words.minor.has(word.lower_ascii()))
  var rest = List<Text>(), codes = List<Text>(), has_ambiguous_code = false
  for at, word in written {
    lower = word.lower_ascii()
    code = word.upper_ascii()
    before = if at > 0 { written[at - 1].lower_ascii() } else { "" }
    if only_gives_unit(lower, before) { continue }

    // TOP stands out as a code by itself and in fee_TOP, but not in top_up_fee or TOP_UP_FEE.
    stands_out = word == code and (written.size == 1 or key != key.upper_ascii())
    if words.negations.has(before) and table.is_currency(code) {
      // A negated code is just a word, so it still tells non_usd_fee from non_eur_fee.
      rest.push(lower)
    } else if table.is_currency(code) and (stands_out or not words.ambiguous_codes.has(lower)) {
      codes.push(code)
    } else if table.joins_two_currencies(code) {
      codes += [code[..3], code[3..]]
    } else {
      if table.places.has(code) { has_ambiguous_code = true }
      rest.push(lower)
    }
  }

  Parts { words: rest, codes, is_minor, has_ambiguous_code }
}

// As the last three words of fee_in_minor_units do.
fn only_gives_unit(word: Str, before: Str) -> Bool {
  words.minor.has(word) or word == "in" or (before == "minor" and word is "unit" | "units")
}

// Whether an option's key matches this one. Its `limit` covers limit_usd, but its limit_usd doesn't
// cover `limit`.
pub fn Parts.is_among(self, given: [Parts]) -> Bool {
  given.any(each => {
    each.words == @words
      and (each.codes.is_empty() or each.codes == @codes)
      and (@is_minor or not each.is_minor)
  })
}

// The TRY of USD_TRY could be a word, but a key with nothing else in it is taken for a pair.
pub fn Parts.name_a_pair(self, table: Table) -> Bool {
  if @codes.any(code => code != @codes[0]) { return true }
  if @words is [word] and table.spells_listed_pair(word) { return true }
  rest = @words.filter(word => word != "to")
  not rest.is_empty()
    and @codes.size + rest.size == 2
    and rest.all(word => words.ambiguous_codes.has(word))
}
