// What --only chooses.
import server/scenarios { read_file, run_command, write_file }
import ../main {
  convert, converted_fees, dollar_fees, expect_report, fees, printed, refused, with_answers,
  with_tool, yen_fees,
}

test "--only converts, reports and counts just the chosen files" with scenarios {
  with_tool(() => {
    write_file("d/jp.yaml", yen_fees)
    write_file("d/us.yaml", dollar_fees)
    expect_report("{convert} --only jp.yaml", 0, [
      "jp.yaml:2: konbini_fee: 120 -> konbini_fee_minor: 120, in JPY (jp.yaml:1)",
      "Converted 1 amount in 1 file, leaving 0 to look at.",
    ])
    expect read_file("d/jp.yaml") == "currency: JPY\nkonbini_fee_minor: 120\nfee_percent: 3.6\n"
    expect read_file("d/us.yaml") == dollar_fees

    expect_report("{convert} --only .", 1, [
      "us.yaml:2: fixed_fee: 0.30 -> fixed_fee_minor: 30, in USD (us.yaml:1)",
      "us.yaml:3: wire_fee: 8.005 is left, because USD has 2 decimal places",
      "Converted 1 amount in 1 file, leaving 1 to look at.",
    ])
    expect read_file("d/us.yaml") == "currency: USD\nfixed_fee_minor: 30\nwire_fee: 8.005\n"
  })
}

test "--only takes files and folders by whole names, and they may overlap" with scenarios {
  with_tool(() => {
    files: List<(Text, Text)> = [
      ("d/eu/de.yaml", "currency: EUR\nsepa_fee: 0.35\n"),
      ("d/eu/fr/card.yaml", "fee: 0.25\n"),
      ("d/europe/nl.yaml", "currency: EUR\nideal_fee: 0.29\n"),
      ("d/kw.json", `{"currency": "KWD", "fee": 0.1}`),
    ]
    for (name, text) in files { write_file(name, text) }
    only = "--only kw.json --only ./eu/ --only eu/de.yaml"
    expect run_command("{convert} {only} --dry-run") == printed(1, [
      "eu/de.yaml:2: sepa_fee: 0.35 -> sepa_fee_minor: 35, in EUR (eu/de.yaml:1)",
      "eu/fr/card.yaml:1: fee: 0.25 is left, because no currency governs it",
      "kw.json:1: fee: 0.1 -> fee_minor: 100, in KWD (kw.json:1)",
      "Would convert 2 amounts in 2 files, leaving 1 to look at.",
    ])
    for (name, text) in files { expect read_file(name) == text }
  })
}

test "a chosen file gets its currency from files that aren't" with scenarios {
  with_tool(() => {
    us = "include: parts/dollars.yaml\nwire_fee: 8.00\ncard: !include parts/card.yaml\n"
    write_file("d/us.yaml", us)
    write_file("d/parts/dollars.yaml", "currency: USD\n")
    write_file("d/parts/card.yaml", "fixed_fee: 0.30\n")
    expect_report("{convert} --only us.yaml", 0, [
      "us.yaml:2: wire_fee: 8.00 -> wire_fee_minor: 800, in USD (parts/dollars.yaml:1)",
      "Converted 1 amount in 1 file, leaving 0 to look at.",
    ])
    expect read_file("d/parts/card.yaml") == "fixed_fee: 0.30\n"
    expect_report("{convert} --only parts", 0, [
      "parts/card.yaml:1: fixed_fee: 0.30 -> fixed_fee_minor: 30, in USD (parts/dollars.yaml:1)",
      "Converted 1 amount in 1 file, leaving 0 to look at.",
    ])
    expect read_file("d/us.yaml") == us.replace("fee: 8.00", "fee_minor: 800")
    expect read_file("d/parts/card.yaml") == "fixed_fee_minor: 30\n"
  })
}

test "answers may be for files that aren't chosen" with scenarios {
  with_tool(() => {
    write_file(
      "ans.yaml",
      "- \{file: ec.yaml, at: card, currency: USD}\n- \{file: jp.yaml, currency: JPY}\n",
    )
    write_file("d/ec.yaml", "card: \{fee: 0.30}\n")
    write_file("d/jp.yaml", "konbini_fee: 120\n")
    expect_report("{with_answers} --only jp.yaml", 0, [
      "jp.yaml:1: konbini_fee: 120 -> konbini_fee_minor: 120, in JPY (ans.yaml:2)",
      "Converted 1 amount in 1 file, leaving 0 to look at.",
    ])
    expect read_file("d/ec.yaml") == "card: \{fee: 0.30}\n"
    expect read_file("d/jp.yaml") == "konbini_fee_minor: 120\n"
  })
}

test "--only refuses a path that matches nothing being read" with scenarios {
  with_tool(() => {
    write_file("d/jp.yaml", yen_fees)
    for name in ["d/us.yaml", "d/.old/a.yaml", "d/docs/a.txt"] { write_file(name, dollar_fees) }
    write_file("d/ans.yaml", "[]")
    path = each("us.yaml", ".old", "docs", "ans.yaml", "jp", "d/jp.yaml", "..", "/", "*", "")
    expect run_command(
      "{convert} --only jp.yaml --only={path} --exclude us.yaml --answers d/ans.yaml"
    )
      == refused(
        "--only {path} matches nothing that's being read. Give its path from inside the folder."
      )
    expect read_file("d/jp.yaml") == yen_fees
  })
}

test "bad input in a file that isn't chosen still stops the run" with scenarios {
  with_tool(() => {
    write_file("d/jp.yaml", yen_fees)
    write_file("d/us.yaml", "currency: USD\ninclude: gone.yaml\n")
    expect run_command("{convert} --only jp.yaml")
      == refused("us.yaml:2: gone.yaml isn't one of the files being read")
    expect read_file("d/jp.yaml") == yen_fees
  })
}

test "keys that override one another wait until all of their files are chosen" with scenarios {
  with_tool(() => {
    write_file("d/fees.yaml", fees)
    write_file("d/jp.yaml", "include: fees.yaml\ncurrency: JPY\nfee: 40\ncost: 5\n")
    write_file("d/kw.yaml", "include: fees.yaml\ncurrency: KWD\nfee: 0.1\n")
    tied = "is left, because it has to change together with"
    expect_report("{convert} --only jp.yaml", 1, [
      "jp.yaml:3: fee: 40 {tied} fee (fees.yaml:2), which stays",
      "jp.yaml:4: cost: 5 -> cost_minor: 5, in JPY (jp.yaml:2)",
      "Converted 1 amount in 1 file, leaving 1 to look at.",
    ])
    expect_report("{convert} --only jp.yaml --only fees.yaml", 1, [
      "fees.yaml:2: fee: 0.30 {tied} fee (kw.yaml:3), which stays",
      "jp.yaml:3: fee: 40 {tied} fee (kw.yaml:3), which stays",
      "Converted 0 amounts in 0 files, leaving 2 to look at.",
    ])
    expect read_file("d/fees.yaml") == fees

    expect run_command("{convert} --only jp.yaml --only fees.yaml --only kw.yaml").exit_code == 0
    expect read_file("d/fees.yaml") == converted_fees
    expect read_file("d/jp.yaml")
      == "include: fees.yaml\ncurrency: JPY\nfee_minor: 40\ncost_minor: 5\n"
    expect read_file("d/kw.yaml") == "include: fees.yaml\ncurrency: KWD\nfee_minor: 100\n"
  })
}

test "--only leaves a key that overrides one whose include comes through <<" with scenarios {
  with_tool(() => {
    write_file("d/base.yaml", "card: \{fee: 1.00}\n")
    write_file(
      "d/m.yaml",
      """
        us: &us \{include: base.yaml, currency: USD}
        vip: \{<<: *us, card: \{fee: 0.50}}

        """,
    )
    expect_report("{convert} --only m.yaml", 1, [
      "m.yaml:2: fee: 0.50 is left, because it has to change together with fee (base.yaml:1), which stays",
      "Converted 0 amounts in 0 files, leaving 1 to look at.",
    ])
  })
}
