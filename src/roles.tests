import ./names { Vocabulary }
import ./places { Table }
import ./tree { Scalar }

fn vocabulary() -> Vocabulary { Vocabulary { table: Table { places: Map() } } }

fn role_of(key: Str, value: Str, around: Surroundings = Surroundings {}) -> Role {
  role(vocabulary().name(key), around, written.read(Scalar { text: value }, vocabulary().table))
}

const under_money = Parent { meaning: :money }

fn in_block(block: Neighbors) -> Surroundings { Surroundings { block } }

test "a number under a word for money is an amount" {
  expect role_of("fee", each("0.30", "5", "12.50 USD", "JPY 5")) == :amount
  expect role_of("fee", each("waived", "ch_123", "true", "not yet")) == :other
  expect role_of("fee", each("$12.50", "1,000", "1e3", "012", "$\{FEE}", "2.9% + 0.30"))
    == :unreadable
}

test "a vague key is an amount only in a block that's about money" {
  expect role_of("max", "5", in_block(Neighbors { parent: under_money })) == :amount
  expect role_of("fixed", "0.30", in_block(Neighbors { has_money: true })) == :amount
  expect role_of("max", "5", Surroundings { has_currency: true }) == :maybe_amount
  expect role_of("max", "5") == :other
  sum = each("total", "net", "gross")
  expect role_of(sum, "5", in_block(Neighbors { has_money: true, has_ratio: true })) == :amount
  expect role_of(sum, "5", in_block(Neighbors { has_ratio: true })) == :other
}

test "a limit beside a percentage may be a limit on the percentage" {
  block = Neighbors { has_money: true, has_ratio: true }
  around = Surroundings { block, has_currency: true }
  expect role_of("max", "3.5", around) == :maybe_amount
  in_fee = Surroundings { ..around, block: Neighbors { ..block, parent: under_money } }
  expect role_of("max", "3.5", in_fee) == :amount
  expect role_of("fixed", "0.30", in_block(Neighbors { has_ratio: true })) == :amount
}

test "an unknown key is reported if its number looks like money" {
  expect role_of("chargeback", "15", in_block(Neighbors { parent: under_money })) == :maybe_amount
  expect role_of("chargeback", "15.00", Surroundings { has_currency: true }) == :maybe_amount
  expect role_of("chargeback", "15 USD") == :maybe_amount
  expect role_of("port", "8080", Surroundings { has_currency: true }) == :other
  expect role_of("timeout", "2.5", Surroundings { has_currency: true }) == :other
}

test "percentages and rates are passed over, and doubtful ones are reported" {
  priced = Surroundings { has_currency: true, block: Neighbors { has_money: true } }
  expect role_of("fee", each("2.9%", "2.9 %"), priced) == :ratio
  expect role_of(each("fee_percent", "exchange_rate", "rate", "markup"), "1.08", priced) == :ratio
  expect role_of(each("fx_fee", "flat_rate"), "1.50", priced) == :maybe_ratio
  expect role_of("value", "1.08", Surroundings { ..priced, named_unit: :ratio }) == :ratio
  expect role_of(each("amount", "fixed_fee"), "1.08", Surroundings { named_unit: :ratio })
    == :maybe_ratio
  expect role_of("fee", "1.08", Surroundings { named_unit: :maybe_ratio }) == :maybe_ratio
  expect role_of("fixed_fee", "0.30", Surroundings { named_unit: :maybe_ratio }) == :amount
}

test "what the user has set aside is passed over" {
  expect role_of("fee", "0.30", Surroundings { named_unit: :ignored }) == :ignored
}

test "minor units are passed over" {
  expect role_of(each("fee_minor", "fee_cents"), "30") == :minor
  expect role_of("fee", "30", Surroundings { named_unit: :minor }) == :maybe_minor
  expect role_of("fee_minor", "0.30") == :split_minor
}
