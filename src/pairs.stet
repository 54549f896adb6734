// Finds the price of a pair of currencies, which is an exchange rate and not an amount.
part of trace

// What the keys down to a node show of pairs and prices.
type Quote {
  is_under_pair: Bool = false,  // One of them names two currencies, as USDJPY does.
  is_price: Bool = false,       // The nearest name for money, other than `amount`, is a price's.
  is_rate: Bool = false,        // The node is a pair's price, or is within one.
}

// The pair may also be inside its price, as in `prices: {EURUSD: {value: 1.08}}`.
fn Quote.for_key(self, name: Name, is_beside_pair: Bool) -> Quote {
  claim if name.is_price() and (@is_under_pair or is_beside_pair) { result.is_rate }
  claim if @is_rate { result.is_rate }

  is_under_pair = @is_under_pair or name.is_pair
  is_other_money = name.meaning is :money and not name.is_just_amount()
  is_price = name.is_price() or (@is_price and not is_other_money)
  holds_price = name.is_price() or (is_price and name.meaning is :money | :vague)
  is_rate = @is_rate or (holds_price and (is_under_pair or is_beside_pair))
  Quote { is_under_pair, is_price, is_rate }
}

const sides: List<(Text, Text)> = [("from", "to"), ("base", "quote"), ("source", "target")]

// Whether a block gives two different codes as the sides of an exchange. Ignored keys count too.
fn Tracer.has_pair(self, entries: [Entry]) -> Bool {
  sides.any(((one, other)) => {
    codes = @side_codes(entries, one)
    if codes.is_empty() { return false }
    other_codes = @side_codes(entries, other)
    not other_codes.is_empty() and Set.of(codes + other_codes).size > 1
  })
}

// The codes under a key such as `from` or from_currency.
fn Tracer.side_codes(self, entries: [Entry], side: Str) -> List<Text> {
  var codes = List<Text>()
  for entry in entries {
    name = name_of(@key_names, @tree, entry.key)
    if not name.words.any(word => word == side) { continue }
    if name.words.size == 1 {
      found = @tree.items(entry.value).filter(item => @may_be_code(entry.key, item))
      codes += found.map(item => @tree.text(item).upper_ascii())
    } else if scope.qualifier(name) is some([_]) {
      codes += @stated_by(entry, name, is_plain: false).filter_map(source => source.code)
    }
  }

  codes
}
