// The labels and pairs that hold a number back.
import server/scenarios { write_file }
import ../main { as_minor, as_ratio, as_unclear, convert, expect_report, with_answers, with_tool }

test "a label is read under any key that isn't ignored" with scenarios {
  with_tool(() => {
    write_file(
      "d/a.yaml",
      """
        currency: USD
        card: \{charge_model: percentage, fee: 2.9}
        wire: \{amounts_in: cents, fee: 30}
        ach: \{amounts_in_cents: 1, fee: 80}
        spot: \{symbol: EURUSD, price: 1.08}
        check: \{charge_model: standard, fee: 2.90}
        late: \{severity: minor, fee: 5.00}
        setup: \{note: a minor change, fee: 9.00}

        """,
    )
    expect_report("{convert} --ignore severity", 1, [
      "a.yaml:2: fee: 2.9 {as_ratio}",
      "a.yaml:3: fee: 30 {as_minor}",
      "a.yaml:4: fee: 80 {as_minor}",
      "a.yaml:5: price: 1.08 {as_ratio}",
      "a.yaml:6: fee: 2.90 -> fee_minor: 290, in USD (a.yaml:1)",
      "a.yaml:7: fee: 5.00 -> fee_minor: 500, in USD (a.yaml:1)",
      "a.yaml:8: fee: 9.00 -> fee_minor: 900, in USD (a.yaml:1)",
      "Converted 3 amounts in 1 file, leaving 4 to look at.",
    ])
  })
}

test "--ignore doesn't switch off a label whose value is the ignored word" with scenarios {
  with_tool(() => {
    write_file(
      "d/a.yaml",
      """
        currency: USD
        percent_off: 12.5
        coupon: \{type: percent_off, amount: 10}
        fees: [\{name: wire_fee_cents, value: 30}]
        spot: \{type: exchange_rate, price: 1.08}
        voucher: \{type: fixed, amount: 10}

        """,
    )
    expect_report("{convert} --ignore percent_off --ignore wire_fee --ignore exchange_rate", 1, [
      "a.yaml:3: amount: 10 {as_ratio}",
      "a.yaml:4: value: 30 {as_minor}",
      "a.yaml:5: price: 1.08 {as_ratio}",
      "a.yaml:6: amount: 10 -> amount_minor: 1000, in USD (a.yaml:1)",
      "Converted 1 amount in 1 file, leaving 3 to look at.",
    ])
  })
}

test "a pair's price is left, whatever its currency or answers" with scenarios {
  with_tool(() => {
    write_file(
      "d/a.yaml",
      """
        currency: USD
        EURUSD: \{price: 1.08, currency: USD, fee: 0.50}
        USDJPY: \{price: \{amount: 150.25}}
        a: \{from: USD, to: JPY, price: 150}
        b: \{base: EUR, quote: USD, price: 1.08}
        c: \{source_currency: USD, target_currency: JPY, price: 150}

        """,
    )
    write_file("ans.yaml", "- \{file: ., currency: USD}\n")
    expect_report(with_answers, 1, [
      "a.yaml:2: price: 1.08 {as_ratio}",
      "a.yaml:2: fee: 0.50 -> fee_minor: 50, in USD (a.yaml:2)",
      "a.yaml:3: amount: 150.25 {as_ratio}",
      "a.yaml:4: price: 150 {as_ratio}",
      "a.yaml:5: price: 1.08 {as_ratio}",
      "a.yaml:6: price: 150 {as_ratio}",
      "Converted 1 amount in 1 file, leaving 5 to look at.",
    ])
  })
}

test "a pair in a key or a label holds back its prices, and no answer settles what may be one"
    with scenarios {
  with_tool(() => {
    write_file(
      "d/a.yaml",
      """
        currency: USD
        USDJPY:
          max: 150
          price_check_fee: 5
          fee: \{max: 2.50}
        GBPUSD: \{price: 1.27, currency: USD}
        USD_TRY: \{bid_price: 34.10}
        spot: \{symbol: eur/usd, fee: 1.00, fixed_fee: 0.25}

        """,
    )
    write_file("ans.yaml", "- \{file: ., currency: USD}\n")
    expect_report(with_answers, 1, [
      "a.yaml:3: max: 150 {as_unclear} USD (a.yaml:2) or JPY (a.yaml:2)",
      "a.yaml:4: price_check_fee: 5 {as_unclear} USD (a.yaml:2) or JPY (a.yaml:2)",
      "a.yaml:5: max: 2.50 -> max_minor: 250, in USD (ans.yaml:1)",
      "a.yaml:6: price: 1.27 {as_ratio}",
      "a.yaml:7: bid_price: 34.10 {as_ratio}",
      "a.yaml:8: fee: 1.00 {as_ratio}",
      "a.yaml:8: fixed_fee: 0.25 -> fixed_fee_minor: 25, in USD (a.yaml:1)",
      "Converted 2 amounts in 1 file, leaving 5 to look at.",
    ])
  })
}
