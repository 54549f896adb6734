import ./tree { Node, Tree }

fn somewhere() -> Id {
  var read = Tree {}
  file = read.add_file("a.yaml", "")
  read.add_node(Node { file, start: 0, end: 0, value: :list([]) })
}

// "?" stands for a currency that can't be told.
fn used_in(codes: Str, role: Role = :amount) -> Use {
  sources = codes.words()
    .map(code => Source { code: if code == "?" { none } else { code }, at: somewhere() })
  Use { key: somewhere(), role, sources }
}

fn minor(digits: Str, uses: [Use]) -> Text {
  table = Table { places: Map.of_pairs([("USD", 2), ("EUR", 2), ("JPY", 0)]) }
  convert(digits, uses, table).digits.utf8_lossy()
}

test "a value with one currency is converted" {
  expect minor("5", [used_in("USD"), used_in("USD")]) == "500"
  expect minor("5", [used_in("JPY")]) == "5"
}

test "each refusal has its reason" {
  expect minor("5", [used_in("")]) fails :no_currency
  expect minor("5", [used_in(each("USD EUR", "?"))]) fails :unclear(_)
  expect minor("5", [used_in("USD"), used_in("EUR")]) fails :shared(_)
  expect minor("5", [used_in("USD"), used_in("")]) fails :shared_without_currency(_)
  expect minor("5", [used_in("USD"), used_in("USD", :ratio)]) fails :not_an_amount(_)
  expect minor("5", [used_in("KWD")]) fails :not_in_table("KWD")
  expect minor("5.5", [used_in("JPY")]) fails :too_many_places("JPY", 0)
}
