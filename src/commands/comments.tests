// The comments that hold a number back.
import server/scenarios { read_file, write_file }
import ../main { as_minor, as_ratio, as_unclear, convert, expect_report, with_tool }

test "a percentage in a comment holds its number back, on every run" with scenarios {
  with_tool(() => {
    marked = """
      currency: USD
      platform_fee: 0.05  # 5%
      card_fee: 2.50  # Visa takes 2.5%
      partner_fee: 2.9  # this is a percentage
      """
    write_file("d/fees.yaml", "{marked}\ndispute_fee: 15.00\n")
    expect_report(convert, 1, [
      "fees.yaml:2: platform_fee: 0.05 {as_ratio}",
      "fees.yaml:3: card_fee: 2.50 {as_ratio}",
      "fees.yaml:4: partner_fee: 2.9 {as_ratio}",
      "fees.yaml:5: dispute_fee: 15.00 -> dispute_fee_minor: 1500, in USD (fees.yaml:1)",
      "Converted 1 amount in 1 file, leaving 3 to look at.",
    ])
    expect read_file("d/fees.yaml") == "{marked}\ndispute_fee_minor: 1500\n"
  })
}

test "a percentage above a line is about that line alone" with scenarios {
  with_tool(() => {
    write_file(
      "d/fees.yaml",
      """
        currency: EUR
        # Percent of the amount,
        # as agreed in May
        fee: 1.4
        setup_fee: 9.00

        # percentages used to be here

        price: 5.00
        # Cards: a percentage and a fixed part
        card:
          percent: 1.5
          fixed: 0.25
        """,
    )
    expect_report(convert, 1, [
      "fees.yaml:4: fee: 1.4 {as_ratio}",
      "fees.yaml:5: setup_fee: 9.00 -> setup_fee_minor: 900, in EUR (fees.yaml:1)",
      "fees.yaml:9: price: 5.00 -> price_minor: 500, in EUR (fees.yaml:1)",
      "fees.yaml:13: fixed: 0.25 -> fixed_minor: 25, in EUR (fees.yaml:1)",
      "Converted 3 amounts in 1 file, leaving 1 to look at.",
    ])
  })
}

test "minor units above a parent cover all that's below it" with scenarios {
  with_tool(() => {
    write_file(
      "d/fees.yaml",
      """
        currency: USD
        fee: 30  # amount in cents
        # These were moved to minor units last year
        legacy:
          card:
            fee: 25
        ach:
          fee: 25
        """,
    )
    expect_report(convert, 1, [
      "fees.yaml:2: fee: 30 {as_minor}",
      "fees.yaml:6: fee: 25 {as_minor}",
      "fees.yaml:8: fee: 25 -> fee_minor: 2500, in USD (fees.yaml:1)",
      "Converted 1 amount in 1 file, leaving 2 to look at.",
    ])
  })
}

test "a heading marks its file's amounts as minor units, but not as percentages" with scenarios {
  with_tool(() => {
    write_file(
      "d/fees.yaml",
      "# Fees for the US\n# All amounts in cents\n\ncurrency: USD\nfee: 30\nrefund_fee_minor: 100\n",
    )
    write_file(
      "d/old.yaml",
      "# Fees for Europe, with their percentages\n\ncurrency: EUR\nfee: 30\n",
    )
    expect_report(convert, 1, [
      "fees.yaml:5: fee: 30 {as_minor}",
      "old.yaml:4: fee: 30 -> fee_minor: 3000, in EUR (old.yaml:3)",
      "Converted 1 amount in 1 file, leaving 1 to look at.",
    ])
  })
}

test "a later document's heading marks that document's amounts" with scenarios {
  with_tool(() => {
    write_file(
      "d/fees.yaml",
      """
        currency: USD
        fee: 0.30
        ---
        # All amounts in cents
        currency: USD
        fee: 30
        ---
        currency: USD
        fee: 0.40

        # Stored as minor units
        ---
        currency: EUR
        card: \{fee: 25}
        """,
    )
    expect_report(convert, 1, [
      "fees.yaml:2: fee: 0.30 -> fee_minor: 30, in USD (fees.yaml:1)",
      "fees.yaml:6: fee: 30 {as_minor}",
      "fees.yaml:9: fee: 0.40 -> fee_minor: 40, in USD (fees.yaml:8)",
      "fees.yaml:14: fee: 25 {as_minor}",
      "Converted 2 amounts in 1 file, leaving 2 to look at.",
    ])
  })
}

test "a comment about other figures holds nothing back" with scenarios {
  with_tool(() => {
    write_file(
      "d/fees.yaml",
      """
        currency: USD
        fee: 0.66  # 2.9% + 30 cents
        fixed_fee: 0.30  # 30 cents
        price: 4.00  # a recent change
        # up 10% since May
        setup_fee: 11.00
        """,
    )
    expect_report(convert, 0, [
      "fees.yaml:2: fee: 0.66 -> fee_minor: 66, in USD (fees.yaml:1)",
      "fees.yaml:3: fixed_fee: 0.30 -> fixed_fee_minor: 30, in USD (fees.yaml:1)",
      "fees.yaml:4: price: 4.00 -> price_minor: 400, in USD (fees.yaml:1)",
      "fees.yaml:6: setup_fee: 11.00 -> setup_fee_minor: 1100, in USD (fees.yaml:1)",
      "Converted 4 amounts in 1 file, leaving 0 to look at.",
    ])
  })
}

test "JSON's comments mark numbers too" with scenarios {
  with_tool(() => {
    write_file("d/fees.yaml", "")
    write_file(
      "d/case.json",
      """
        \{
          "currency": "USD",
          "price": 1.08,  // the EUR exchange rate
          /* we charge 100 bps */
          "fee": "0.01",
          "amount": "12.50"
        }
        """,
    )
    expect_report(convert, 1, [
      "case.json:3: price: 1.08 {as_ratio}",
      "case.json:5: fee: 0.01 {as_ratio}",
      "case.json:6: amount: 12.50 -> amount_minor: 1250, in USD (case.json:2)",
      "Converted 1 amount in 1 file, leaving 2 to look at.",
    ])
  })
}

test "an amount under the key `value` is reported if only a comment holds it back" with scenarios {
  with_tool(() => {
    fee = each("fee:\n  value: 2.9  # percent", "fee:  # percent\n  value: 2.9")
    write_file("d/fees.yaml", "currency: USD\n{fee}\ncost: \{type: percent, value: 1.5}  # 1.5%\n")
    expect_report(convert, 1, [
      "fees.yaml:3: value: 2.9 {as_ratio}",
      "Converted 0 amounts in 0 files, leaving 1 to look at.",
    ])
  })
}

test "a code in the comment after an amount makes another currency unclear" with scenarios {
  with_tool(() => {
    write_file(
      "d/a.yaml",
      """
        currency: USD
        wire_fee: 500  # JPY
        card_fee: 0.25  # in EUR
        ach_fee: 0.80  # USD
        late_fee: 5.00  # same as the EUR plan

        """,
    )
    expect_report(convert, 1, [
      "a.yaml:2: wire_fee: 500 {as_unclear} USD (a.yaml:1) or JPY (a.yaml:2)",
      "a.yaml:3: card_fee: 0.25 {as_unclear} USD (a.yaml:1) or EUR (a.yaml:3)",
      "a.yaml:4: ach_fee: 0.80 -> ach_fee_minor: 80, in USD (a.yaml:1)",
      "a.yaml:5: late_fee: 5.00 -> late_fee_minor: 500, in USD (a.yaml:1)",
      "Converted 2 amounts in 1 file, leaving 2 to look at.",
    ])
  })
}

test "a doubtful first word holds a flat fee back from its own line, but not from above"
    with scenarios {
  with_tool(() => {
    write_file(
      "d/a.yaml",
      """
        currency: USD
        fee: 1.5  # markup
        flat_fee: 2  # markup
        cards:  # in percent
          fixed_fee: 0.30
        wires:  # rates
          fee: 2
          fixed_fee: 0.30
        checks:  # some are a percentage
          fee: 3

        """,
    )
    expect_report(convert, 1, [
      "a.yaml:2: fee: 1.5 {as_ratio}",
      "a.yaml:3: flat_fee: 2 {as_ratio}",
      "a.yaml:5: fixed_fee: 0.30 {as_ratio}",
      "a.yaml:7: fee: 2 {as_ratio}",
      "a.yaml:8: fixed_fee: 0.30 -> fixed_fee_minor: 30, in USD (a.yaml:1)",
      "a.yaml:10: fee: 3 -> fee_minor: 300, in USD (a.yaml:1)",
      "Converted 2 amounts in 1 file, leaving 4 to look at.",
    ])
  })
}
