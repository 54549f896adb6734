// Tries tables that have codes such as 400, which an amount may happen to equal.
import ./runs { run }

const with_400 = "\{USD: 2, JPY: 0, 392: 0, 400: 3}"
const without_400 = "\{USD: 2, JPY: 0, 392: 0}"

const entries: List<Text> = [
  "amount: 400",
  "amount: '400'",
  "amount: \{value: 400}",
  "amount: \{USD: 400}",
  "amount_minor: 400",
  "fee: 400",
  "fees: [1, 400]",
  "max: 400",
  "deposit: 400",
  "price_in_local_currency: 400",
  "fee_per_item: 400",
  "fx_fee: 400",
  "flat_rate: 400",
  "fee_bps: 400",
  "USD: 400",
  "wire_fee: 1.50",
  "currency: 392",
  "currency: \{USD: x, min_amount: 400}",
]

fn entry(pick: u8) -> Text { entries[Int(pick) % entries.size] }

test "it makes no difference that an amount is also a code of the table" (
  picks: [u8; 3],
  is_answered: Bool,
  is_ignored: Bool,
) {
  (one, other, third) = (entry(picks[0]), entry(picks[1]), entry(picks[2]))
  case = each("{one}, {other}, {third}", "input: \{{one}, {other}}, expected: \{{third}}")
  files: List<(Text, Text)> = [("a.yaml", "currency: USD\ncase: \{{case}}")]
  said: List<Text> = if is_answered { [". example"] } else { [] }
  ignored: List<Text> = if is_ignored { ["amount", "max"] } else { [] }
  amounts: List<Text> = ["deposit", "price_in_local_currency"]
  ran = run(files, said, ignored, amounts: amounts, listed: with_400)
  expect ran == run(files, said, ignored, amounts: amounts, listed: without_400)
  expect run(ran.files, said, ignored, amounts: amounts, listed: with_400).files == ran.files
}

test "a numeric code still states a currency under a key that holds no amount" {
  entry =
    each("currency: 392", "currency: \{code: 392}", "fee_currency: 392", "unit: 392", "to: 392")
  text = "currency: USD\njapan: \{{entry}, to_fee: 400}"
  expect run([("a.yaml", text)], [], listed: with_400).converted() == "400=392"
}

test "two amounts are no pair" {
  text = "currency: USD\nfrom: 392\nto: 400\nprice: 392400"
  expect run([("a.yaml", text)], [], amounts: ["from", "to"], listed: with_400).converted()
    == "392=USD 400=USD 392400=USD"
}
