import ./names { Vocabulary }
import ./nodes { somewhere }
import ./places { Table }

fn name(key: Str) -> Name {
  Vocabulary { table: Table { places: Map.of_pairs([("TOP", 2)]) } }.name(key)
}

// Goes down from the top. Each step has a block's statements, such as "currency=USD", and then the
// key to enter. Returns the codes that might govern the last key.
fn governing(steps: [Str]) -> Text {
  var scope = Scope {}
  for step in steps {
    var stated = Statements {}
    for word in step.words() {
      (key, some(code)) = word.cut('=') else {
        scope = scope.for_key(stated, name(word), somewhere(), Nearby {})
        continue
      }

      sources: List<Source> = [Source { code, at: somewhere() }]
      words = qualifier(name(key)) else panic("the test's key states a currency")
      if words.is_empty() {
        stated.plain += sources
      } else {
        stated.qualified.push(Qualified { words, sources })
      }
    }
  }

  scope.sources.map(source => source.code else "?").join(" ")
}

test "the keys that state a currency" {
  expect qualifier(name(each("currency", "currencyCode", "default_currency", "ccy"))) == []
  expect qualifier(name("fees_currency")) == ["fee"]
  expect qualifier(name(each("currency_symbol", "currency_conversion_fee", "code"))) is none
}

test "the nearest currency wins" {
  expect governing(["fee"]) == ""
  expect governing(["currency=USD card", "fee"]) == "USD"
  expect governing(["currency=USD card", "currency=JPY fee"]) == "JPY"
  expect governing(["currency=USD eur", "fee"]) == "EUR"
  expect governing(["currency=USD fee_eur"]) == "EUR"
  expect governing(["EUR", "card", "currency=USD fee"]) == "USD"
}

test "statements that are equally near have to agree" {
  expect governing(["EUR", "currency=USD fee"]) == "EUR USD"
  expect governing(["EUR", "currency=EUR fee"]) == "EUR"
  expect governing(["currency=USD ccy=EUR fee"]) == "USD EUR"
  expect governing(["usd_to_eur", "fee"]) == "USD EUR"
  expect governing(["usd_to_eur", "currency=USD fee"]) == "USD"
  expect governing(["currency=USD top", "fee"]) == "USD ?"
}

test "a qualified currency governs its own keys, and casts doubt on the others" {
  both = "currency=USD settlement_currency=EUR"
  expect governing(["{both} settlement_amount"]) == "EUR"
  expect governing(["{both} settlement", "amount"]) == "EUR"
  expect governing(["{both} amount"]) == "USD"
  expect governing(["{both} settled_amount"]) == "USD EUR"
  expect governing(["{both} case", "currency=USD fee"]) == "USD"
  expect governing(["{both} case", "currency=USD settlement_fee"]) == "USD EUR"
  expect governing(["target_currency=EUR amount"]) == "EUR ?"
}
