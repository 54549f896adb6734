// The words that keys are made of, and the lists that give them a meaning.
part proofs/words

// Splits fixed_fee, fixed-fee, fixedFee and "Fixed fee" alike, and keeps each word's case.
pub fn split(key: Str) -> List<Text> {
  claim if has_minor_suffix(key) { result.last() is some("minor" | "Minor" | "MINOR") }

  var words = List<Text>(), word = ""
  chars = key.replace("%", " percent ").char_list()
  spec start = chars.size - 5  // Where the word "minor" begins, if the key has that suffix.
  proof suffix_survives(key, chars)
  for at, char in chars {
    invariant if has_minor_suffix(key) and at > start {
      word.bytes == key.bytes[key.size - 5..][..at - start]
    }

    if not word.is_empty() and starts_word(chars[at - 1], char, chars.get(at + 1) else ' ') {
      words.push(replace(edit word, ""))
    }

    if kind(char) is not :separator { word.push_char(char) }
  }

  if not word.is_empty() { words.push(word) }
  words
}

pub spec fn has_minor_suffix(key: [u8]) -> Bool {
  key.ends_with("_minor")
    or key.ends_with("-minor")
    or key.ends_with(" minor")
    or key.ends_with("Minor")
    or key.ends_with("_MINOR")
}

type Kind = capital | small | digit | separator

table kind(char: Char) -> Kind {
  'A'..='Z'                            => :capital
  'a'..='z' or '\u{80}'..='\u{10ffff}' => :small
  '0'..='9'                            => :digit
  else                                 => :separator
}

fn starts_word(before: Char, char: Char, after: Char) -> Bool {
  match (kind(before), kind(char)) {
    (:capital, :capital) => kind(after) is :small  // The F of USDFee.
    (:capital, :small) => false
    (last, next) => last != next
  }
}

fn set_of(text: Str) -> Set<Text> { Set.of(text.words().map(word => "{word}")) }

pub const money = set_of("""
  amount amounts fee fees price prices cost costs subtotal balance charge surcharge refund payout
  """)

// These are amounts in a block that's about money, and could be anything elsewhere.
pub const vague = set_of("fixed flat min minimum max maximum cap total net gross value")

// These may follow a word for money, as in amount_due, without changing what it is.
pub const trailing = set_of("due paid refunded captured received limit threshold")

pub const percent = set_of("""
  percent percents percentage percentages pct perc bps bp permille ratio ratios multiplier factor
  """)

pub const exchange = set_of("exchange fx forex conversion")

// A rate of one of these is never money, though a flat rate or a shipping rate may be.
pub const rated = set_of("fee tax vat interest discount commission interchange")

pub const proportional = set_of("rate rates markup margin spread basis")

pub const minor = set_of("minor cent cents pence subunits micros")

pub const counting = set_of("""
  count num number quantity qty id version weight retries attempts timeout days hours minutes
  seconds ms decimals digits places precision is has enabled
  """)

// Currency codes that are just as likely to be ordinary words, as in top_up_fee.
pub const ambiguous_codes = set_of("all top try cup pen mad bob gel mop rub sos php amd svc")

// A code straight after one of these isn't the key's currency, as in non_usd_fee.
pub const negations = set_of("non not except excluding")

// These may follow the word currency in a key that says which one is meant, as in currency_id.
pub const currency_details = set_of("id name symbol sign code iso num number numeric alpha 3 4217")

// With one of these, a key that mentions money may still hold a currency's code, as fee_unit does.
pub const code_holders = set_of("currency currencies ccy cur curr code unit denomination from to")

// The last word of a key whose value may say what its block's numbers are counted in.
pub const labels = set_of("type kind unit units mode method basis calculation format")

// These mark a key that holds what a test example should give.
pub const results = set_of("expected expect output result response")

// These mark a key whose values are there to be used elsewhere, through anchors.
pub const template =
  set_of("default defaults template templates shared common base anchors definitions")
