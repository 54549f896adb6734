// What --answers settles.
import server/scenarios { read_file, run_command, write_file }
import ../main {
  as_ratio, as_unclear, convert, expect_report, fees, printed, refused, with_answers, with_tool,
}

test "answers settle a file or a place in it, and serve a second run" with scenarios {
  with_tool(() => {
    write_file(
      "ans.yaml",
      """
        - \{file: jp.yaml, currency: JPY}
        - \{file: eu.yaml, at: card, currency: EUR}
        - file: eu.yaml
          at: sepa_fee
          currency: EUR
        """,
    )
    write_file(
      "d/eu.yaml",
      """
        currency: EUR
        settlement_currency: USD
        card: \{percent: 1.5, fixed_fee: 0.25}
        sepa_fee: 0.35
        wire_fee: 8.00
        """,
    )
    write_file(
      "d/jp.yaml",
      """
        konbini_fee: 120
        fee_percent: 3.6
        wire_fee_usd: 15.00
        refund_fee: 0.50
        card_fee: 4  # 4%
        """,
    )
    expect_report(with_answers, 1, [
      "eu.yaml:3: fixed_fee: 0.25 -> fixed_fee_minor: 25, in EUR (ans.yaml:2)",
      "eu.yaml:4: sepa_fee: 0.35 -> sepa_fee_minor: 35, in EUR (ans.yaml:3)",
      "eu.yaml:5: wire_fee: 8.00 {as_unclear} EUR (eu.yaml:1) or USD (eu.yaml:2)",
      "jp.yaml:1: konbini_fee: 120 -> konbini_fee_minor: 120, in JPY (ans.yaml:1)",
      "jp.yaml:3: wire_fee_usd: 15.00 -> wire_fee_usd_minor: 1500, in USD (jp.yaml:3)",
      "jp.yaml:4: refund_fee: 0.50 is left, because JPY has 0 decimal places",
      "jp.yaml:5: card_fee: 4 {as_ratio}",
      "Converted 4 amounts in 2 files, leaving 3 to look at.",
    ])
    expect read_file("d/jp.yaml") == """
      konbini_fee_minor: 120
      fee_percent: 3.6
      wire_fee_usd_minor: 1500
      refund_fee: 0.50
      card_fee: 4  # 4%
      """
  })
}

test "a faulty answer stops the run before anything changes" with scenarios {
  with_tool(() => {
    write_file("d/fees.yaml", fees)
    expect run_command(with_answers) == refused("ans.yaml: no such file or folder")
    unread = "matches nothing that's being read. Give its path from inside the folder."
    (fields, problem) = each(
      ("file: a.yaml, at: crad.fee, currency: USD", "`crad.fee` matches nothing in a.yaml"),
      ("file: fees.yaml, at: card, currency: USD", "`card` matches nothing in fees.yaml"),
      ("file: a.yaml, currency: CHF", "CHF isn't in the table"),
      ("file: d/a.yaml, at: card, currency: USD", "`d/a.yaml` {unread}"),
      ("file: old, currency: USD", "`old` {unread}"),
    )
    for name in ["d/a.yaml", "d/old/a.yaml"] { write_file(name, "card: \{fee: 0.30}\n") }
    write_file("ans.yaml", "- \{file: a.yaml, at: card, currency: USD}\n- \{{fields}}\n")
    expect run_command("{with_answers} --exclude old") == refused("ans.yaml:2: {problem}")
    expect read_file("d/a.yaml") == "card: \{fee: 0.30}\n"
    expect read_file("d/fees.yaml") == fees
  })
}

test "answers inside the folder aren't settings, however their path is typed" with scenarios {
  with_tool(() => {
    write_file("d/fees.yaml", fees)
    typed = each("d/ans.yaml", "./d/ans.yaml", "d/../d/ans.yaml")
    command = "{convert} --answers {typed}"
    write_file("d/ans.yaml", "- \{file: ans.yaml, currency: USD}")
    expect run_command(command).stderr.contains("{typed}:1: `ans.yaml` matches nothing")

    write_file("d/ans.yaml", "- \{file: ., currency: USD}")
    write_file("d/fees.yaml", "include: ans")
    expect run_command(command) == refused("fees.yaml:1: ans isn't one of the files being read")

    write_file("d/fees.yaml", "fee: 1")
    expect_report(command, 0, [
      "fees.yaml:1: fee: 1 -> fee_minor: 100, in USD ({typed}:1)",
      "Converted 1 amount in 1 file, leaving 0 to look at.",
    ])
    expect read_file("d/ans.yaml") == "- \{file: ., currency: USD}"
  })
}

test "answers follow includes, and a shared amount still needs one currency" with scenarios {
  with_tool(() => {
    write_file(
      "ans.yaml",
      """
        - \{file: ec.yaml, currency: USD}
        - \{file: jp.yaml, currency: JPY}
        - \{file: parts/wire.yaml, currency: EUR}
        """,
    )
    write_file("d/ec.yaml", "card: !include parts/card.yaml\n")
    write_file("d/jp.yaml", "include: parts/common.yaml\nkonbini_fee: 120\n")
    write_file(
      "d/us.yaml",
      """
        currency: USD
        include: parts/common.yaml
        card: !include parts/card.yaml
        wire: !include parts/wire.yaml
        """,
    )
    write_file("d/parts/card.yaml", "fixed_fee: 0.30\n")
    write_file("d/parts/common.yaml", "dispute_fee: 15\n")
    write_file("d/parts/wire.yaml", "fee: 8.00\n")
    expect_report(with_answers, 1, [
      "jp.yaml:2: konbini_fee: 120 -> konbini_fee_minor: 120, in JPY (ans.yaml:2)",
      "parts/card.yaml:1: fixed_fee: 0.30 -> fixed_fee_minor: 30, in USD (ans.yaml:1)",
      "parts/common.yaml:1: dispute_fee: 15 is left, because it's shared under JPY (ans.yaml:2) and USD (us.yaml:1)",
      "parts/wire.yaml:1: fee: 8.00 -> fee_minor: 800, in USD (us.yaml:1)",
      "Converted 3 amounts in 3 files, leaving 1 to look at.",
    ])
  })
}

test "`example` gives a result the one currency that's stated beside it" with scenarios {
  with_tool(() => {
    write_file(
      "ans.yaml",
      """
        - \{file: tests, at: cases.*.expected, currency: example}
        - \{file: tests/fees.yaml, at: cases.2.expected, currency: EUR}
        - \{file: tests/pay.json, currency: example}
        """,
    )
    write_file(
      "d/tests/fees.yaml",
      """
        currency: USD
        cases:
          - input: \{amount: 500, currency: JPY}
            expected: \{fee: 18}
          - input: \{amount: 5.00}
            expected: \{fee: 0.45}
          - input: \{payer: \{currency: JPY}, payee: \{currency: EUR}}
            expected: \{fee: 2}
          - input: \{payer: \{currency: JPY}, payee: \{currency: EUR}}
            expected: \{fee: 3}
        """,
    )
    write_file(
      "d/tests/pay.json",
      """
        \{"request": \{"body": \{"amount": 1.250, "currency": "KWD"}},
         "response": \{"status": 200, "body": \{"fee": 0.05}},
         "setup_fee": 1.00}
        """,
    )
    expect_report(with_answers, 1, [
      "tests/fees.yaml:3: amount: 500 -> amount_minor: 500, in JPY (tests/fees.yaml:3)",
      "tests/fees.yaml:4: fee: 18 -> fee_minor: 18, in JPY (ans.yaml:1)",
      "tests/fees.yaml:5: amount: 5.00 -> amount_minor: 500, in USD (tests/fees.yaml:1)",
      "tests/fees.yaml:6: fee: 0.45 -> fee_minor: 45, in USD (tests/fees.yaml:1)",
      "tests/fees.yaml:8: fee: 2 -> fee_minor: 200, in EUR (ans.yaml:2)",
      "tests/fees.yaml:10: fee: 3 {as_unclear} USD (tests/fees.yaml:1) or JPY (tests/fees.yaml:9) or EUR (tests/fees.yaml:9)",
      "tests/pay.json:1: amount: 1.250 -> amount_minor: 1250, in KWD (tests/pay.json:1)",
      "tests/pay.json:2: fee: 0.05 -> fee_minor: 50, in KWD (ans.yaml:3)",
      "tests/pay.json:3: setup_fee: 1.00 is left, because no currency governs it",
      "Converted 7 amounts in 2 files, leaving 2 to look at.",
    ])
  })
}

test "answers that disagree, or name no candidate, settle nothing" with scenarios {
  with_tool(() => {
    write_file(
      "ans.yaml",
      """
        - \{file: ., currency: USD}
        - \{file: a.yaml, at: tokyo, currency: JPY}
        """,
    )
    write_file("d/a.yaml", "boston: \{fee: 0.30}\ntokyo: \{fee: 40}\n")
    write_file("d/b.yaml", "currency: $\{CURRENCY}\nfee: 1.50\n")
    write_file("d/c.yaml", "currency: EUR\nsettlement_currency: KWD\nfee: 2.00\n")
    expect run_command("{with_answers} --dry-run") == printed(1, [
      "a.yaml:1: fee: 0.30 -> fee_minor: 30, in USD (ans.yaml:1)",
      "a.yaml:2: fee: 40 is left, because its answers disagree: USD (ans.yaml:1) or JPY (ans.yaml:2)",
      "b.yaml:2: fee: 1.50 -> fee_minor: 150, in USD (ans.yaml:1)",
      "c.yaml:3: fee: 2.00 {as_unclear} EUR (c.yaml:1) or KWD (c.yaml:2)",
      "Would convert 2 amounts in 2 files, leaving 2 to look at.",
    ])
  })
}

test "a converted amount isn't a numeric code to a second run's answers" with scenarios {
  with_tool(() => {
    write_file("t.yaml", "USD: 2\n392: 0")
    write_file(
      "ans.yaml",
      "- \{file: ., at: input, currency: USD}\n- \{file: ., currency: example}",
    )
    write_file("d/a.yaml", "input: \{amount: 3.92}\nexpected: \{fee: 1}")
    for _ in 0..2 {
      expect run_command(with_answers).exit_code == 1
      expect read_file("d/a.yaml") == "input: \{amount_minor: 392}\nexpected: \{fee: 1}"
    }
  })
}
