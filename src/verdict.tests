import ./nodes { somewhere }

// "?" stands for a currency that can't be told.
fn used_in(codes: Str, role: Role = :amount) -> Use {
  sources = codes.words()
    .map(code => Source { code: if code == "?" { none } else { code }, at: somewhere() })
  Use { key: somewhere(), role, sources }
}

fn minor(digits: Str, uses: [Use]) -> Text {
  table = Table { places: Map.of_pairs([("USD", 2), ("EUR", 2), ("JPY", 0)]) }
  convert(digits, uses, table).digits.utf8_lossy()
}

test "a value with one currency is converted" {
  expect minor("5", [used_in("USD"), used_in("USD")]) == "500"
  expect minor("5", [used_in("JPY")]) == "5"
}

test "each refusal has its reason" {
  expect minor("5", [used_in("")]) fails :no_currency
  expect minor("5", [used_in(each("USD EUR", "?"))]) fails :unclear(_)
  expect minor("5", [used_in("USD"), used_in("EUR")]) fails :shared(_)
  expect minor("5", [used_in("USD"), used_in("")]) fails :shared_without_currency(_)
  expect minor("5", [used_in("USD"), used_in("USD", :ratio)]) fails :not_an_amount(_)
  expect minor("5", [used_in("KWD")]) fails :not_in_table("KWD")
  expect minor("5.5", [used_in("JPY")]) fails :too_many_places("JPY", 0)
}

fn answered(codes: Str, answers: Str, role: Role = :amount) -> Use {
  var given = List<Given>()
  for code in answers.words() { given.push(Given { code, number: given.size, position: "" }) }
  Use { ..used_in(codes, role), given }
}

test "an answer settles a use with no currency, or an unclear one that may be in it" {
  use = answered(each("", "?", "JPY USD", "JPY ?"), each("USD", "USD USD"))
  expect minor("5", [use, used_in("USD")]) == "500"
  expect minor("5", [use, used_in("EUR")]) fails :shared([:answered(_), :stated(_)])
  expect minor("5", [use, used_in("")]) fails :shared_without_currency(:answered(_))
  expect minor("5", [answered("JPY EUR", "USD")]) fails :unclear(_)
  expect minor("5", [answered("", "USD", :ratio)]) fails :not_an_amount(_)
}

test "no answer overrides a clear currency" {
  expect minor("5", [answered(each("JPY", "JPY JPY"), each("USD", "USD EUR", "USD JPY"))]) == "5"
}

test "answers that disagree are each named once, whether they're candidates or not" {
  use = answered(each("", "?", "USD EUR", "KWD EUR"), "USD USD JPY USD")
  expect minor("5", [used_in("?"), use]) fails :answers_disagree([
    Given { number: 0, .. },
    Given { number: 2, .. },
  ])
}
