// Which currency governs an amount.
import server/scenarios { read_file, run_command, write_file }
import ../main { as_minor, as_unclear, convert, expect_report, with_tool }

test "non_usd_fee isn't in dollars" with scenarios {
  with_tool(() => {
    write_file(
      "d/a.yaml",
      "currency: JPY\nnon_usd_fee: 50\nnon_usd:\n  fee: 60\nexceptKWD: \{fee: 70}\nfee_eur: 0.50\n",
    )
    write_file("d/fees.yaml", "non_usd_fee: 50\n")
    expect_report(convert, 1, [
      "a.yaml:2: non_usd_fee: 50 -> non_usd_fee_minor: 50, in JPY (a.yaml:1)",
      "a.yaml:4: fee: 60 -> fee_minor: 60, in JPY (a.yaml:1)",
      "a.yaml:5: fee: 70 -> fee_minor: 70, in JPY (a.yaml:1)",
      "a.yaml:6: fee_eur: 0.50 -> fee_eur_minor: 50, in EUR (a.yaml:6)",
      "fees.yaml:1: non_usd_fee: 50 is left, because no currency governs it",
      "Converted 4 amounts in 1 file, leaving 1 to look at.",
    ])
  })
}

test "--amount doesn't settle the currency of price_php" with scenarios {
  with_tool(() => {
    write_file("t.yaml", "JPY: 0\nPHP: 2")
    write_file("d/fees.yaml", "currency: JPY\nprice_php: 500")
    expect run_command("{convert} --amount price_php").exit_code == 1
    expect read_file("d/fees.yaml") == "currency: JPY\nprice_php: 500"
  })
}

test "svc_fee isn't taken to be in Salvadoran colones" with scenarios {
  with_tool(() => {
    write_file("t.yaml", "JPY: 0\nSVC: 2")
    write_file("d/fees.yaml", "currency: JPY\nsvc_fee: 500")
    expect run_command(convert).exit_code == 1
    expect run_command("{convert} --amount svc_fee").exit_code == 0
    expect read_file("d/fees.yaml") == "currency: JPY\nsvc_fee_minor: 500"
  })
}

test "an amount isn't taken for a numeric code" with scenarios {
  with_tool(() => {
    write_file("t.yaml", "USD: 2\nJOD: 3\nJPY: 0\n840: 2\n400: 3\n392: 0\n")
    write_file(
      "d/a.yaml",
      """
        currency: USD
        amount: 400
        fee: 1.50
        order: \{price: 392}
        tokyo: \{currency: 392, amount: 400}

        """,
    )
    expect_report(convert, 0, [
      "a.yaml:2: amount: 400 -> amount_minor: 40000, in USD (a.yaml:1)",
      "a.yaml:3: fee: 1.50 -> fee_minor: 150, in USD (a.yaml:1)",
      "a.yaml:4: price: 392 -> price_minor: 39200, in USD (a.yaml:1)",
      "a.yaml:5: amount: 400 -> amount_minor: 400, in 392 (a.yaml:5)",
      "Converted 4 amounts in 1 file, leaving 0 to look at.",
    ])
  })
}

test "a result is left if the rest of its example states another currency" with scenarios {
  with_tool(() => {
    write_file(
      "d/fees.yaml",
      "currency: USD\ntokyo:\n  settings: !include jp.yaml\n  expected_fee: 15\n",
    )
    write_file("d/jp.yaml", "currency: JPY\nfixed_fee: 10\n")
    write_file(
      "d/pay.json",
      """
        \{"currency": "USD",
         "request": \{"body": \{"amount": 1.250, "currency": "KWD"}},
         "response": \{"lines": [\{"amount": 0.05}]}}
        """,
    )
    expect_report(convert, 1, [
      "fees.yaml:4: expected_fee: 15 {as_unclear} USD (fees.yaml:1) or JPY (jp.yaml:1)",
      "jp.yaml:2: fixed_fee: 10 -> fixed_fee_minor: 10, in JPY (jp.yaml:1)",
      "pay.json:2: amount: 1.250 -> amount_minor: 1250, in KWD (pay.json:2)",
      "pay.json:3: amount: 0.05 {as_unclear} USD (pay.json:1) or KWD (pay.json:2)",
      "Converted 2 amounts in 2 files, leaving 2 to look at.",
    ])
  })
}

test "an example casts no doubt on a result's own currency, or on another block" with scenarios {
  with_tool(() => {
    write_file(
      "d/a.yaml",
      """
        currency: USD
        cases:
          - input: \{amount: 500, currency: JPY}
            expected: \{fee: 0.15, currency: USD}
          - input: \{amount: 700, currency: JPY}
            expected_currency: EUR
            expected_fee: 0.20
          - input: \{amount: 5.00, currency: USD}
            expected: \{fee: 0.45}
        countries:
          us: \{fee: 0.30}
          jp: \{fee: 40, currency: JPY}
        """,
    )
    write_file("d/fees.yaml", "input: \{amount: 500, currency: JPY}\nexpected: \{fee: 15}\n")
    expect_report(convert, 1, [
      "a.yaml:3: amount: 500 -> amount_minor: 500, in JPY (a.yaml:3)",
      "a.yaml:4: fee: 0.15 -> fee_minor: 15, in USD (a.yaml:4)",
      "a.yaml:5: amount: 700 -> amount_minor: 700, in JPY (a.yaml:5)",
      "a.yaml:7: expected_fee: 0.20 -> expected_fee_minor: 20, in EUR (a.yaml:6)",
      "a.yaml:8: amount: 5.00 -> amount_minor: 500, in USD (a.yaml:8)",
      "a.yaml:9: fee: 0.45 -> fee_minor: 45, in USD (a.yaml:1)",
      "a.yaml:11: fee: 0.30 -> fee_minor: 30, in USD (a.yaml:1)",
      "a.yaml:12: fee: 40 -> fee_minor: 40, in JPY (a.yaml:12)",
      "fees.yaml:1: amount: 500 -> amount_minor: 500, in JPY (fees.yaml:1)",
      "fees.yaml:2: fee: 15 is left, because no currency governs it",
      "Converted 9 amounts in 2 files, leaving 1 to look at.",
    ])
  })
}

test "a fee is left beside an amount in another currency, on every run" with scenarios {
  with_tool(() => {
    write_file(
      "d/fees.yaml",
      """
        currency: USD
        cases:
          - input: \{amount: 500, currency: JPY}
            expected: \{fee: 15}
          - input: \{amount: 5.00}
            expected: \{fee: 0.45}
          - amount: 600 JPY
            fee: 18
          - amount: \{value: 1.250, currency: KWD}
            fee: 0.05
        """,
    )
    expect_report(convert, 1, [
      "fees.yaml:3: amount: 500 -> amount_minor: 500, in JPY (fees.yaml:3)",
      "fees.yaml:4: fee: 15 {as_unclear} USD (fees.yaml:1) or JPY (fees.yaml:3)",
      "fees.yaml:5: amount: 5.00 -> amount_minor: 500, in USD (fees.yaml:1)",
      "fees.yaml:6: fee: 0.45 -> fee_minor: 45, in USD (fees.yaml:1)",
      "fees.yaml:7: amount: 600 JPY -> amount_minor: 600 JPY, in JPY (fees.yaml:7)",
      "fees.yaml:8: fee: 18 {as_unclear} USD (fees.yaml:1) or JPY (fees.yaml:7)",
      "fees.yaml:9: value: 1.250 -> value_minor: 1250, in KWD (fees.yaml:9)",
      "fees.yaml:10: fee: 0.05 {as_unclear} USD (fees.yaml:1) or KWD (fees.yaml:9)",
      "Converted 5 amounts in 1 file, leaving 3 to look at.",
    ])
  })
}

test "renaming an amount doesn't hide its currency from a second run" with scenarios {
  with_tool(() => {
    (entries, options) = each(
      ("amount: 600 JPY", " --ignore amount_cents"),
      ("<<: \{amount_minor: 600 JPY}, amount: 5 USD", ""),
    )
    write_file("d/fees.yaml", "currency: USD\ncase: \{{entries}, fee: 18}")
    expect run_command(convert + options).exit_code == 1
    expect_report(convert + options, 1, [
      "fees.yaml:2: fee: 18 {as_unclear} USD (fees.yaml:1) or JPY (fees.yaml:2)",
      "Converted 0 amounts in 0 files, leaving 1 to look at.",
    ])
  })
}

test "an ignored input casts doubt, and a heading covers the include right below it"
    with scenarios {
  with_tool(() => {
    write_file(
      "d/a.yaml",
      """
        currency: USD
        case:
          input: \{amount: 500, currency: JPY}
          expected: \{fee: 15}
        ---
        # in cents
        include: x.yaml
        currency: USD
        """,
    )
    write_file("d/b.yaml", "# in cents\ninclude: y.yaml\ncurrency: USD\n")
    write_file("d/fees.yaml", "# in cents\n\ninclude: z.yaml\ncurrency: USD\n")
    write_file("d/x.yaml", "fee: 30\n")
    write_file("d/y.yaml", "fee: 40\n")
    write_file("d/z.yaml", "fee: 0.50\n")
    expect_report("{convert} --ignore input", 1, [
      "a.yaml:4: fee: 15 {as_unclear} USD (a.yaml:1) or JPY (a.yaml:3)",
      "x.yaml:1: fee: 30 {as_minor}",
      "y.yaml:1: fee: 40 {as_minor}",
      "z.yaml:1: fee: 0.50 -> fee_minor: 50, in USD (fees.yaml:4)",
      "Converted 1 amount in 1 file, leaving 3 to look at.",
    ])
  })
}

test "a currency may be qualified, hinted at, implied or numeric" with scenarios {
  with_tool(() => {
    write_file("t.yaml", "USD: 2\nEUR: 2\nJPY: 0\nKWD: 3\nTOP: 2\n")
    write_file(
      "d/a.yaml",
      """
        currency: USD
        payout:
          currency: USD
          settlement_currency: KWD
          amount: 10.00
          settlement_amount: 3.070
          fee: 0.25
        tokyo: \{currency_symbol: ¥, fee: 40}
        osaka: \{unit: jpy, fee: 40}
        wallet: \{top_up_fee: 1.00}
        kyoto: \{settlement_currency: 392, settlement_fee: 40}

        """,
    )
    expect_report(convert, 1, [
      "a.yaml:5: amount: 10.00 -> amount_minor: 1000, in USD (a.yaml:3)",
      "a.yaml:6: settlement_amount: 3.070 -> settlement_amount_minor: 3070, in KWD (a.yaml:4)",
      "a.yaml:7: fee: 0.25 {as_unclear} USD (a.yaml:3) or KWD (a.yaml:4)",
      "a.yaml:8: fee: 40 {as_unclear} an unknown currency (a.yaml:8)",
      "a.yaml:9: fee: 40 -> fee_minor: 40, in JPY (a.yaml:9)",
      "a.yaml:10: top_up_fee: 1.00 {as_unclear} USD (a.yaml:1) or an unknown currency (a.yaml:10)",
      "a.yaml:11: settlement_fee: 40 is left, because 392 isn't in the table",
      "Converted 3 amounts in 1 file, leaving 4 to look at.",
    ])
  })
}
