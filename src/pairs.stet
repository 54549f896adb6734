// Finds the price of a pair of currencies, which is an exchange rate and not an amount. The pair is
// either a key above the price (`Name.is_pair`), or two entries beside it (`has_both_sides`). A
// pair in a value, as in `symbol: EURUSD`, is a label, and labels.stet reads that.
part of trace

// What the keys down to a node show of pairs and prices. A number is sure to be a rate if `is_rate`
// is set. Any other one under a pair's key may still be, unless it's plainly a sum of money.
type Quote {
  is_under_pair: Bool = false,  // One of them names two currencies, as USDJPY does.
  is_price: Bool = false,       // The nearest name for money, other than `amount`, is a price's.
  is_plain_sum: Bool = false,   // The nearest name for money doesn't even mention a price.
  is_rate: Bool = false,        // The node is a pair's price, or is within one.
}

// Only its unclear currency keeps the rate in `USDJPY: {max: 150, fee: 1}` from being scaled.
fn Quote.takes_answers(self) -> Bool { not @is_under_pair or @is_plain_sum }

// The pair may also be inside its price, as in `prices: {EURUSD: {value: 1.08}}`.
fn Quote.for_key(self, name: Name, is_beside_pair: Bool, has_answers: Bool) -> Quote {
  claim if name.is_price() and (@is_under_pair or is_beside_pair) { result.is_rate }
  claim if @is_rate { result.is_rate }

  is_under_pair = @is_under_pair or name.is_pair
  meaning = name.heeded_meaning()
  is_other_money = meaning is some(:money) and not name.is_just_amount()
  is_price = name.is_price() or (@is_price and not is_other_money)
  holds_price = name.is_price() or (is_price and meaning is some(:money | :vague))
  is_rate = @is_rate or (holds_price and (is_under_pair or is_beside_pair))

  // With no answers it stays unset, so that ways which differ in no more than this are traced once.
  is_plain_sum = if has_answers and meaning is some(:money) {
    not name.mentions_price()
  } else {
    @is_plain_sum
  }

  Quote { is_under_pair, is_price, is_plain_sum, is_rate }
}

const sides: List<(Text, Text)> = [("from", "to"), ("base", "quote"), ("source", "target")]

// Whether a block gives two different codes as the sides of an exchange. Ignored keys count too.
fn Tracer.has_both_sides(self, entries: [Entry]) -> Bool {
  var by_side = Map<Text, List<Text>>()
  for entry in entries {
    name = name_of(@key_names, @tree, entry.key)
    side = name.words.first_where(word => is_side(word)) else continue
    for code in @side_codes(entry, name) { by_side.get_or_insert(side, []).push(code) }
  }

  sides.any(((one, other)) => {
    by_side.get(one) is some(codes)
      and by_side.get(other) is some(other_codes)
      and Set.of(codes + other_codes).size > 1
  })
}

fn is_side(word: Str) -> Bool { sides.any(((one, other)) => word == one or word == other) }

// The codes under a key such as `from` or from_currency.
fn Tracer.side_codes(self, entry: Entry, name: Name) -> List<Text> {
  if scope.qualifier(name) is some([_]) {
    return @stated_by(entry, name, is_plain: false).filter_map(source => source.code)
  }

  if name.words.size > 1 { return [] }
  @tree.items(entry.value).filter_map(item => @possible_code(entry.key, item))
}
