// Which keys hold money, and what --amount and --ignore change.
import server/scenarios { read_file, run_command, write_file }
import ../main { as_doubtful, as_minor, convert, expect_report, refused, with_tool }

test "--amount and --ignore settle the keys that are in doubt" with scenarios {
  with_tool(() => {
    write_file("d/fees.yaml", "currency: USD\nchargeback: 15.00\nscore: 0.5\nlegacy: \{fee: 1}\n")
    expect run_command("{convert} --amount chargeback --ignore score --ignore legacy").exit_code
      == 0
    expect read_file("d/fees.yaml")
      == "currency: USD\nchargeback_minor: 1500\nscore: 0.5\nlegacy: \{fee: 1}\n"
    expect run_command("{convert} --amount fx_rate")
      == refused("fx_rate is a percentage or a rate, and those are never scaled")
    expect run_command("{convert} --ignore USD") == refused("`USD` can't be named as a key")
  })
}

test "--amount limit_usd doesn't make every limit money" with scenarios {
  with_tool(() => {
    write_file("d/fees.yaml", "currency: USD\nlimit_usd: 100\npage: \{limit: 20}")
    expect run_command("{convert} --amount limit_usd").exit_code == 0
    expect read_file("d/fees.yaml") == "currency: USD\nlimit_usd_minor: 10000\npage: \{limit: 20}"
  })
}

test "--amount can lift the doubt from a block called rates, but scales no rate" with scenarios {
  with_tool(() => {
    write_file("d/fees.yaml", "currency: USD\ncard: \{rates: \{fee: 1}}\nrates: \{EUR: 0.92}\n")
    expect run_command("{convert} --amount rates").exit_code == 1
    expect read_file("d/fees.yaml")
      == "currency: USD\ncard: \{rates: \{fee_minor: 100}}\nrates: \{EUR: 0.92}\n"
  })
}

test "a name that only looks like money is reported, unless it's given with --amount"
    with scenarios {
  with_tool(() => {
    write_file(
      "d/a.yaml",
      """
        currency: USD
        variable_fee: 2.9
        fixed_fee: 0.30
        ad_valorem_fee: 1.2
        auto_refund: 1
        auto_payout: 250.00
        auto_renew_fee: 1
        amount: \{type: number, minimum: 0.50}

        """,
    )
    expect_report("{convert} --amount auto_renew_fee", 1, [
      "a.yaml:2: variable_fee: 2.9 {as_doubtful}",
      "a.yaml:3: fixed_fee: 0.30 -> fixed_fee_minor: 30, in USD (a.yaml:1)",
      "a.yaml:4: ad_valorem_fee: 1.2 {as_doubtful}",
      "a.yaml:5: auto_refund: 1 {as_doubtful}",
      "a.yaml:6: auto_payout: 250.00 -> auto_payout_minor: 25000, in USD (a.yaml:1)",
      "a.yaml:7: auto_renew_fee: 1 -> auto_renew_fee_minor: 100, in USD (a.yaml:1)",
      "a.yaml:8: minimum: 0.50 {as_doubtful}",
      "Converted 3 amounts in 1 file, leaving 4 to look at.",
    ])
  })
}

test "the options match keys and folders by their words, and leave another key's label on"
    with scenarios {
  with_tool(() => {
    write_file(
      "d/a.yaml",
      """
        currency: USD
        chargeback: 15
        chargeback_eur: 12.50
        testFee: 1.00
        legacy: \{card: \{fee: 0.30}}
        wire: \{amounts_in: cents, fee: 30}

        """,
    )
    write_file("d/legacy/b.yaml", "currency: USD\nfee: 0.30\n")
    options = "--ignore amounts --ignore legacy --ignore test_fee --amount chargeback"
    expect_report("{convert} {options}", 1, [
      "a.yaml:2: chargeback: 15 -> chargeback_minor: 1500, in USD (a.yaml:1)",
      "a.yaml:3: chargeback_eur: 12.50 -> chargeback_eur_minor: 1250, in EUR (a.yaml:3)",
      "a.yaml:6: fee: 30 {as_minor}",
      "Converted 2 amounts in 1 file, leaving 1 to look at.",
    ])
  })
}
