fn sample() -> Vocabulary {
  table = Table { places: Map.of_pairs([("USD", 2), ("TOP", 2)]) }
  Vocabulary {
    table,
    amounts: [
      Parts { words: ["chargeback"] },
      Parts { words: ["flat", "rate"] },
      Parts { words: ["tax", "percent"] },
    ],
    ignored: IgnoredKeys(["balance"], table),
  }
}

fn name(key: Str) -> Name { sample().name(key) }

test "a key is split into words, however it's spelled" {
  expect name(each("fixed_fee", "fixed-fee", "fixedFee", "Fixed fee", "FIXED_FEE")).words
    == ["fixed", "fee"]
}

test "the words give the meaning" {
  expect name(each("amount", "monthly_fee", "amount_due", "fee_cap", "unitPrice")).meaning == :money
  expect name(each("max", "fixed", "total")).meaning == :vague
  expect name(each("timeout_seconds", "version")).meaning == :counting
  expect name(each("fee_count", "days_before_fee", "coffee", "max_items", "")).meaning == :unknown
}

test "percentages and rates are told from money" {
  expect name(
    each("fee_percent", "fee %", "feeBps", "fee_basis_points", "fee_rate", "fx_rates")
  ).meaning == :ratio
  expect name(each("percentage_fee", "fx_fee", "shipping_rate", "markup_amount")).meaning
    == :maybe_ratio
}

test "the user can give a key a meaning, but can't make a percentage money" {
  expect name(each("chargeback", "chargeback_usd", "flatRate")).meaning == :money
  expect name("balance").ignored.as_key
  expect name("tax_percent").meaning == :ratio
}

test "an option covers just the keys that have all that its own key has" {
  (given_code, given_unit) = (each("", "_usd", "_jpy"), each("", "_cents"))
  (code, unit) = (each("", "_usd", "_jpy"), each("", "_cents"))
  given = "limit{given_code}{given_unit}"
  key = "limit{code}{unit}"
  meanings = (
    vocabulary(sample().table, [given], []).name(key).heeded_meaning(),
    vocabulary(sample().table, [], [given]).name(key).heeded_meaning(),
  )
  is_covered = code.contains(given_code) and unit.contains(given_unit)
  expect meanings == if is_covered { (:money, none) } else { (:unknown, :unknown) }
}

test "--ignore needs all of a label's words, and has to match a converted key's old name too" {
  (given, key, as_label, under_both_names) = each(
    ("amounts_in", "amountsIn", true, true),
    ("amounts", "amounts_in", false, true),
    ("amount", "amount_minor", false, true),
    ("amount_minor", "amount_minor", true, false),
    ("amount_cents", "amount_minor", false, false),
  )
  expect vocabulary(sample().table, [], [given]).name(key).ignored
    == Ignoring { as_key: true, as_label, under_both_names }
}

test "a key may name a currency" {
  expect name(each("fee_usd", "USDFee", "fee_in_usd"))
    is Name { meaning: :money, codes: ["USD"], .. }
  expect name("JPY").codes == ["JPY"]
  expect name(each("TOP", "fee_TOP")).codes == ["TOP"]
  expect name(each("top_up_fee", "TOP_UP_FEE")) is Name { codes: [], has_ambiguous_code: true, .. }
  expect name(each("all_fees", "php")) is Name { codes: [], has_ambiguous_code: false, .. }
}

test "a key has each of its codes, except one that comes straight after a negation" {
  negation = each("non", "not", "except", "excluding", "Non", "NOT")
  key = each("", "card_") + negation + each("_", "-", " ") + each("usd", "USD", "JPY", "top", "TOP")
  expect name(key + each("", "_fee", "_fee_minor"))
    is Name { codes: [], has_ambiguous_code: false, .. }
  expect name(each("eur_{key}", "{key}_fee_eur", "{key}_eur")).codes == ["EUR"]
}

test "a code counts if the word before it is no negation" {
  expect name(each("non_card_usd", "not_in_usd", "canon_usd", "usd_non_fee")).codes == ["USD"]
}

test "a pair keeps both of its codes after a negation, since it may hold a rate" {
  expect name("non_USDJPY").codes == ["USD", "JPY"]
}

test "an option tells one negated code from another" {
  given = vocabulary(sample().table, ["non_usd_limit"], [])
  expect given.name("nonUsdLimit").meaning == :money
  expect given.name("non_eur_limit").meaning == :unknown
}

test "--amount says that a key is money, or else that its code is a word, but never both" {
  word = each(words.ambiguous_codes.keys())
  (shape, is_plainly_money) = each(("price_X", false), ("X_deposit", false), ("X_fee", true))
  key = shape.replace("X", word)
  table = Table { places: Map.of_pairs([(word.upper_ascii(), 2)]) }
  expect vocabulary(table, [], []).name(key).has_ambiguous_code
  named = vocabulary(table, [key], []).name(key)
  expect named.meaning == :money
  expect named.has_ambiguous_code != is_plainly_money
}

test "a word that's given with --amount by itself is no code" {
  expect not vocabulary(sample().table, ["top"], []).name("top").has_ambiguous_code
}

test "minor units are recognized" {
  expect name(each("fee_minor", "feeCents", "fee_in_minor_units"))
    is Name { meaning: :money, is_minor: true, .. }
}

test "unit is dropped only from minor_units" {
  expect name("unit_fee_minor").words == ["unit", "fee"]
}

test "the suffix follows the key's style" {
  keys = ["fee", "fixed_fee", "fixed-fee", "fixedFee", "fixed fee", "FEE", "feeUSD"]
  expect keys.map(key => "{key}{minor_suffix(key)}").join(",")
    == "fee_minor,fixed_fee_minor,fixed-fee-minor,fixedFeeMinor,fixed fee minor,FEE_MINOR,feeUSDMinor"
}

test "a renamed key is known to be converted, and is still the same setting" (key: Text) {
  renamed = "{key}{minor_suffix(key)}"
  expect name(renamed).is_minor
  expect setting_name(renamed) == key
}

const key_pieces: List<Text> = [
  "fee", "Fee", "FEE", "TOP", "top", "usd", "USD", "unit", "_", "-", "1",
]

test "renaming a key doesn't change its meaning or its currency" (picks: List<u8>) {
  key = picks.first_items(5).map(pick => key_pieces[Int(pick) % key_pieces.size]).join("")
  before = name(key)
  if before.meaning is :money {
    expect name("{key}{minor_suffix(key)}") == Name { ..before, is_minor: true }
  }
}
