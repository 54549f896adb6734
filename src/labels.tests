import ./runs { outcome, run }

fn label(key: Str, value: Str) -> Unit {
  vocabulary = Vocabulary { table: Table { places: Map() } }
  name = vocabulary.name(key)
  Label { key, name, value }.unit(vocabulary)
}

test "a label gives its block a unit" {
  expect label(each("type", "fee_type", "unit"), each("percentage", "%", "exchange_rate")) == :ratio
  expect label("is_percent", "true") == :ratio
  expect label("type", "percent_plus_fixed") == :maybe_ratio
  expect label("pair", "EUR/USD") == :maybe_ratio
  expect label("name", "card_percent") == :maybe_ratio
  expect label("name", "percentage fee on a refund") == :major
  expect label("unit", "cents") == :minor
  expect label("in_minor_units", each("true", "1")) == :minor
  expect label(each("percent", "fee_minor"), "1") == :major
  expect label("type", each("fixed", "flat_rate")) == :major
  expect label(each("description", "is_percent"), "percent") == :ratio
  expect label(each("description", "is_percent"), "ten percent") == :major
}

// A block with this entry, and with amounts of every shape.
fn block_with(entry: Str) -> Text {
  """
    currency: USD
    plan:
      {entry}
      fee: 2
      fixed_fee: 3
      value: 4
      card: \{prices: [5]}
    """
}

const all_converted = "2=USD 3=USD 4=USD 5=USD"

fn report_beside(entry: Str) -> List<Text> { run([("a.yaml", block_with(entry))], []).lines }

const key_words: List<Text> = [
  "charge", "model", "amounts", "in", "is", "name", "rate", "days", "expected", "symbol", "x",
]

fn drawn_key(picks: [u8]) -> Text {
  picks.map(pick => "{key_words[Int(pick) % key_words.size]}").join("_")
}

test "one word for a percentage or minor units acts under any key as under `type`" (
  picks: [u8; 2],
  is_in_capitals: Bool,
  word_pick: u8,
) {
  listed = words.percent.keys() + words.minor.keys() + ["'%'"]
  word = listed[Int(word_pick) % listed.size]
  value = if is_in_capitals { word.upper_ascii() } else { word }
  entry = "{drawn_key(picks)}: {value}"
  expect outcome([block_with(entry)], []) == ""
  expect report_beside(entry) == report_beside("type: {value}")
}

test "a pair of the table's codes acts under any key as under `pair`" (picks: [u8; 2]) {
  pair = each("EURUSD", "usdjpy", "EUR/USD", "EUR / USD", "KWD-JPY", "eur_usd")
  entry = "{drawn_key(picks)}: {pair}"
  expect outcome([block_with(entry)], []) == "3=USD"
  expect report_beside(entry) == report_beside("pair: {pair}")
}

test "a flag acts the same as 1 and as true" {
  key = each(
    "amounts_in_cents",
    "pricesInMinorUnits",
    "ALL_VALUES_IN_PENCE",
    "fees_in_percent",
    "amount_is_cents",
    "in_cents",
  )
  expect outcome([block_with("{key}: 1")], []) == ""
  expect report_beside("{key}: {each("1", "'1'")}") == report_beside("{key}: true")
}

test "a flat rate is money, unless its label says minor units" {
  key = each("type", "name")
  expect outcome([block_with("{key}: flat_rate")], []) == all_converted
  expect report_beside("{key}: flat_rate_{each(words.minor.keys())}")
    == report_beside("type: cents")
}

test "prose, a list, a count of one cent and what only looks like a pair are no labels" {
  entry = each(
    "note: a minor change",
    "note: recent",
    "tags: [minor, urgent]",
    "amounts_in_cents: 0",
    "amount_in_cents: 1",
    "fees_minor: 1",
    "fees_in_store_minor: 1",
    "symbol: EURXYZ",
    "symbol: USDUSD",
    "note: EURUSD moved",
  )
  expect outcome([block_with(entry)], []) == all_converted
}

const marking_labels: List<(Text, Text)> = [
  ("type", "percent"),
  ("type", "percent_off"),
  ("unit", "'%'"),
  ("kind", "exchange_rate"),
  ("units", "[tax_rate]"),
  ("name", "wire_cost_cents"),
  ("charge_model", "percentage"),
  ("amounts_in", "cents"),
  ("amounts_in_cents", "1"),
  ("amount_in_cents", "true"),
  ("is_percent", "true"),
  ("in_percent", "true"),
  ("pair", "EUR/USD"),
  ("symbol", "EURUSD"),
]

// Every run of a label's words that --ignore accepts as a key.
fn keys_within(label: Str) -> List<Text> {
  written = words.split(label)
  var keys = List<Text>()
  for start in 0..written.size {
    for end in start + 1..=written.size { keys.push(written[start..end].join("_")) }
  }

  plain = Vocabulary { table: Table { places: Map() } }
  keys.filter(key => not plain.name(key).words.is_empty())
}

test "no answer and no --ignore switches a label off, except ignoring its own key" (
  picks: [u8; 3],
  is_answered: Bool,
) {
  (key, value) = each(marking_labels)
  entry = "{key}: {value}"
  others = keys_within(entry).filter(other => other != key) + ["unrelated"]
  ignored = picks.map(pick => "{others[Int(pick) % others.size]}")
  said: List<Text> = if is_answered { [". USD"] } else { [] }
  text = if is_answered {
    block_with(entry).trim_prefix("currency: USD")
  } else {
    block_with(entry)
  }

  ran = run([("a.yaml", text)], said, ignored)
  expect not ran.converted().contains("2=USD")
  expect ran == run([("a.yaml", text)], said)
  expect outcome([text], said, ignored + [key.upper_ascii()]) == all_converted
}
