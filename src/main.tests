// Runs the real main on a simulated machine.
import sim
import server/scenarios {
  CommandResult, check_all_or_nothing, check_concurrent, main_host, read_file, run_command,
  write_file,
}

const convert = "d --table t.yaml"
const with_answers = "{convert} --answers ans.yaml"

const fees = "currency: USD\nfee: 0.30\n"
const converted_fees = "currency: USD\nfee_minor: 30\n"
const yen_fees = "currency: JPY\nkonbini_fee: 120\nfee_percent: 3.6\n"
const dollar_fees = "currency: USD\nfixed_fee: 0.30\nwire_fee: 8.005\n"

const as_ratio = "is left, because it may be a percentage or a rate"
const as_minor = "is left, because it may be in minor units already"
const as_unclear = "is left, because its currency is unclear:"

const as_doubtful =
  "is left, because it may be an amount, so name its key with --amount or --ignore"

// Runs a test's commands on a machine that has a table. The test fills the folder d.
fn with_tool(scene: fn()) {
  table = "USD: 2\nEUR: 2\nJPY: 0\nKWD: 3\n"
  scenarios.run(main, autostart: false, files: [("t.yaml", table)], scene)
}

fn printed(exit_code: u8, lines: [Text]) -> CommandResult {
  CommandResult { exit_code, stdout: lines.join("\n") + "\n" }
}

fn refused(message: Str) -> CommandResult {
  CommandResult { exit_code: 2, stderr: "minor-units: {message}\n" }
}

// Expects a run to print these lines, and to change nothing on the disk but the amounts that they
// report as converted. A second run has to report the same ones as left, and change nothing.
fn expect_report(command: Str, exit_code: u8, lines: [Text]) {
  var expected = all_files()
  for line in lines { make_reported_change(line, edit expected) }
  expect run_command(command) == printed(exit_code, lines)
  expect all_files() == expected

  left = lines.filter(line => line.contains(" is left, "))
  summary = "Converted 0 amounts in 0 files, leaving {left.size} to look at."
  expect run_command(command) == printed(exit_code, left + [summary])
  expect all_files() == expected
}

fn all_files() -> Map<Text, Text> {
  main_host().edit_disk(disk => {
    Map.of_pairs(disk.files.map((name, bytes) => (name, bytes.utf8_lossy())))
  })
}

// Carries out a line such as "a.yaml:2: fee: 0.30 -> fee_minor: 30, in USD (a.yaml:1)".
fn make_reported_change(reported: Str, edit files: Map<Text, Text>) {
  (before, some(after)) = reported.cut_text(", in ").0.cut_text(" -> ") else return
  [file, number, key, value] = fields(before) else panic("a conversion begins with its place")
  [new_key, new_value] = fields(after) else panic("a conversion has a new key and value")
  var lines = files["d/{file}"].split('\n').map(line => "{line}")
  edit line = lines[(number.to_int() else panic("a place has a line's number")) - 1]
  for joint in [": ", `: "`, `": `, `": "`] {
    line = line.replace(key + joint + value, new_key + joint + new_value)
  }

  files["d/{file}"] = lines.join("\n")
}

fn fields(text: Str) -> List<Text> { text.split(':').map(field => "{field.trim()}") }

test "a folder is converted in place, and only once" with scenarios {
  with_tool(() => {
    write_file("d/fees.yaml", fees)
    write_file("d/cases/a.json", `{"amount": 500, "currency": "JPY"}`)
    expect_report(convert, 0, [
      "cases/a.json:1: amount: 500 -> amount_minor: 500, in JPY (cases/a.json:1)",
      "fees.yaml:2: fee: 0.30 -> fee_minor: 30, in USD (fees.yaml:1)",
      "Converted 2 amounts in 2 files, leaving 0 to look at.",
    ])
    expect read_file("d/fees.yaml") == converted_fees
    expect read_file("d/cases/a.json") == `{"amount_minor": 500, "currency": "JPY"}`
  })
}

test "a dry run changes nothing" with scenarios {
  with_tool(() => {
    write_file("d/fees.yaml", fees)
    expect run_command("{convert} -n").stdout
      .ends_with("Would convert 1 amount in 1 file, leaving 0 to look at.\n")
    expect read_file("d/fees.yaml") == fees
  })
}

test "an amount that's left gives exit code 1, and the others are converted" with scenarios {
  with_tool(() => {
    write_file("d/fees.yaml", "{fees}cost: 0.305\n")
    expect run_command(convert).exit_code == 1
    expect read_file("d/fees.yaml") == "{converted_fees}cost: 0.305\n"
  })
}

test "--amount and --ignore settle the keys that are in doubt" with scenarios {
  with_tool(() => {
    write_file("d/fees.yaml", "currency: USD\nchargeback: 15.00\nscore: 0.5\nlegacy: \{fee: 1}\n")
    expect run_command("{convert} --amount chargeback --ignore score --ignore legacy").exit_code
      == 0
    expect read_file("d/fees.yaml")
      == "currency: USD\nchargeback_minor: 1500\nscore: 0.5\nlegacy: \{fee: 1}\n"
    expect run_command("{convert} --amount fx_rate")
      == refused("fx_rate is a percentage or a rate, and those are never scaled")
    expect run_command("{convert} --ignore USD") == refused("`USD` can't be named as a key")
  })
}

test "--amount limit_usd doesn't make every limit money" with scenarios {
  with_tool(() => {
    write_file("d/fees.yaml", "currency: USD\nlimit_usd: 100\npage: \{limit: 20}")
    expect run_command("{convert} --amount limit_usd").exit_code == 0
    expect read_file("d/fees.yaml") == "currency: USD\nlimit_usd_minor: 10000\npage: \{limit: 20}"
  })
}

test "--amount doesn't settle the currency of price_php" with scenarios {
  with_tool(() => {
    write_file("t.yaml", "JPY: 0\nPHP: 2")
    write_file("d/fees.yaml", "currency: JPY\nprice_php: 500")
    expect run_command("{convert} --amount price_php").exit_code == 1
    expect read_file("d/fees.yaml") == "currency: JPY\nprice_php: 500"
  })
}

test "svc_fee isn't taken to be in Salvadoran colones" with scenarios {
  with_tool(() => {
    write_file("t.yaml", "JPY: 0\nSVC: 2")
    write_file("d/fees.yaml", "currency: JPY\nsvc_fee: 500")
    expect run_command(convert).exit_code == 1
    expect run_command("{convert} --amount svc_fee").exit_code == 0
    expect read_file("d/fees.yaml") == "currency: JPY\nsvc_fee_minor: 500"
  })
}

test "--amount can lift the doubt from a block called rates, but scales no rate" with scenarios {
  with_tool(() => {
    write_file("d/fees.yaml", "currency: USD\ncard: \{rates: \{fee: 1}}\nrates: \{EUR: 0.92}\n")
    expect run_command("{convert} --amount rates").exit_code == 1
    expect read_file("d/fees.yaml")
      == "currency: USD\ncard: \{rates: \{fee_minor: 100}}\nrates: \{EUR: 0.92}\n"
  })
}

test "hidden, excluded and other files are passed over, but a table among them is unharmed"
    with scenarios {
  with_tool(() => {
    write_file("d/fees.yaml", fees)
    for name in ["d/.git/a.yaml", "d/old/a.yaml", "d/a.txt"] { write_file(name, "[") }
    write_file("d/fees/table.yaml", "USD: 2")
    expect run_command("d -t d/fees/table.yaml --exclude old/").exit_code == 0
    expect read_file("d/fees/table.yaml") == "USD: 2"
    expect read_file("d/fees.yaml") == converted_fees
  })
}

test "a path to exclude has to be one below the folder" with scenarios {
  with_tool(() => {
    write_file("d/fees.yaml", fees)
    expect run_command("{convert} --exclude d/fees.yaml")
      == refused("--exclude d/fees.yaml matches nothing. Give its path from inside the folder.")
    expect read_file("d/fees.yaml") == fees
  })
}

test "however a path to exclude is spelled, it's obeyed or refused" with scenarios {
  with_tool(() => {
    write_file("d/fees.yaml", fees)
    write_file("d/old/a.yaml", fees)
    start = each("", "./", "d/", "/", "../d/")
    path = each("old", "old/", "old/a.yaml", "old//", "Old", "old/a", "old/*", "a.yaml", ".", "")
    is_understood = start is "" | "./" and path is "old" | "old/" | "old/a.yaml"
    expect run_command("{convert} --exclude={start}{path}").exit_code
      == if is_understood { 0 } else { 2 }
    expect read_file("d/old/a.yaml") == fees
    expect read_file("d/fees.yaml") == if is_understood { converted_fees } else { fees }
  })
}

test "what's hidden or excluded already may be excluded again" with scenarios {
  with_tool(() => {
    write_file("d/fees.yaml", fees)
    for name in ["d/.git/a.yaml", "d/old/a.yaml"] { write_file(name, "[") }
    again = each("old", "old/a.yaml", ".git", ".git/a.yaml")
    expect run_command("{convert} --exclude old --exclude {again}").exit_code == 0
  })
}

test "an include of an excluded file stops the run, even with no extension" with scenarios {
  with_tool(() => {
    write_file("d/fees.yaml", "currency: USD\njapan: \{include: yen, fee: 50}")
    write_file("d/yen.yaml", "currency: JPY")
    expect run_command("{convert} --exclude yen.yaml")
      == refused("fees.yaml:2: yen isn't one of the files being read")
  })
}

test "an include's currency comes from the file that it names, or nothing changes" with scenarios {
  with_tool(() => {
    write_file("d/fees.yaml", fees)
    file = "yen.{each("yaml", "yml", "json")}"
    text = "currency: USD\njapan: \{include: {each("yen", "[yen]", "./yen", file)}, fee: 50}"
    write_file("d/shop/a.yaml", text)
    write_file("d/shop/{file}", `{"currency": "JPY"}`)
    has_namesake = each(false, true) and file != "yen.yaml"
    if has_namesake { write_file("d/shop/yen.yaml", "currency: KWD") }

    expect run_command("{convert} --exclude shop/{file}").exit_code == 2
    expect read_file("d/shop/a.yaml") == text
    is_clear = not has_namesake or text.contains(file)
    expect run_command(convert).exit_code == if is_clear { 0 } else { 2 }
    expect read_file("d/shop/a.yaml")
      == if is_clear { text.replace("fee", "fee_minor") } else { text }
  })
}

test "bad input stops the run before anything changes" with scenarios {
  with_tool(() => {
    write_file("d/fees.yaml", fees)
    expect run_command("d -t x") == refused("x: no such file or folder")
    expect run_command("x -t t.yaml") == refused("x: no such file or folder")
    expect run_command("d/fees.yaml -t t.yaml")
      == refused("name a whole folder, so that every use of a shared amount is seen")
    write_file("d/z.json", "[1,\n")
    expect run_command(convert) == refused("z.json:2: expected a value")
    expect read_file("d/fees.yaml") == fees
  })
}

test "two runs at once act as if one ran after the other" with scenarios {
  with_tool(() => {
    write_file("d/fees.yaml", fees)
    write_file("d/more.yaml", fees)
    check_concurrent(convert, each(convert, "{convert} -n"))
  })
}

test "a file that's edited during the run isn't overwritten" with scenarios {
  with_tool(() => {
    var outcomes = List<Text>()
    for operation in 1..=100 {
      write_file("d/fees.yaml", fees)
      (ran, edited) = sim.pause_at_file_operation(
        operation,
        1m,
        () => run_command(convert),
        _ => write_file("d/fees.yaml", "currency: USD\nfee: 0.45\n"),
      )
      if edited is none { break }
      outcomes.push("{ran.exit_code} {(read_file("d/fees.yaml") else "").lines()[1]}")
    }

    // The edit comes before the file is read, while the run decides, during the save that follows
    // its last look at the file, or after that. The third is the gap that README.md names.
    outcomes.dedup()
    expect outcomes == ["0 fee_minor: 45", "3 fee: 0.45", "0 fee_minor: 30", "0 fee: 0.45"]
  })
}

test "whatever fails, a file is the old one or the new one" with scenarios {
  with_tool(() => {
    write_file("d/fees.yaml", fees)
    check_all_or_nothing(convert)
  })
}

test "after any failure, running it again finishes the job" with scenarios {
  with_tool(() => {
    write_file("d/fees.yaml", fees)
    write_file("d/jp.yaml", "include: fees.yaml\ncurrency: JPY\nfee: 40\n")
    write_file("d/kw.yaml", "include: fees.yaml\ncurrency: KWD\nfee: 0.1\n")
    simulate(() => _ = run_command(convert))
    expect run_command(convert).exit_code == 0
    expect read_file("d/fees.yaml") == converted_fees
    expect read_file("d/jp.yaml") == "include: fees.yaml\ncurrency: JPY\nfee_minor: 40\n"
    expect read_file("d/kw.yaml") == "include: fees.yaml\ncurrency: KWD\nfee_minor: 100\n"
  })
}

test "a percentage in a comment holds its number back, on every run" with scenarios {
  with_tool(() => {
    marked = """
      currency: USD
      platform_fee: 0.05  # 5%
      card_fee: 2.50  # Visa takes 2.5%
      partner_fee: 2.9  # this is a percentage
      """
    write_file("d/fees.yaml", "{marked}\ndispute_fee: 15.00\n")
    expect_report(convert, 1, [
      "fees.yaml:2: platform_fee: 0.05 {as_ratio}",
      "fees.yaml:3: card_fee: 2.50 {as_ratio}",
      "fees.yaml:4: partner_fee: 2.9 {as_ratio}",
      "fees.yaml:5: dispute_fee: 15.00 -> dispute_fee_minor: 1500, in USD (fees.yaml:1)",
      "Converted 1 amount in 1 file, leaving 3 to look at.",
    ])
    expect read_file("d/fees.yaml") == "{marked}\ndispute_fee_minor: 1500\n"
  })
}

test "a percentage above a line is about that line alone" with scenarios {
  with_tool(() => {
    write_file(
      "d/fees.yaml",
      """
        currency: EUR
        # Percent of the amount,
        # as agreed in May
        fee: 1.4
        setup_fee: 9.00

        # percentages used to be here

        price: 5.00
        # Cards: a percentage and a fixed part
        card:
          percent: 1.5
          fixed: 0.25
        """,
    )
    expect_report(convert, 1, [
      "fees.yaml:4: fee: 1.4 {as_ratio}",
      "fees.yaml:5: setup_fee: 9.00 -> setup_fee_minor: 900, in EUR (fees.yaml:1)",
      "fees.yaml:9: price: 5.00 -> price_minor: 500, in EUR (fees.yaml:1)",
      "fees.yaml:13: fixed: 0.25 -> fixed_minor: 25, in EUR (fees.yaml:1)",
      "Converted 3 amounts in 1 file, leaving 1 to look at.",
    ])
  })
}

test "minor units above a parent cover all that's below it" with scenarios {
  with_tool(() => {
    write_file(
      "d/fees.yaml",
      """
        currency: USD
        fee: 30  # amount in cents
        # These were moved to minor units last year
        legacy:
          card:
            fee: 25
        ach:
          fee: 25
        """,
    )
    expect_report(convert, 1, [
      "fees.yaml:2: fee: 30 {as_minor}",
      "fees.yaml:6: fee: 25 {as_minor}",
      "fees.yaml:8: fee: 25 -> fee_minor: 2500, in USD (fees.yaml:1)",
      "Converted 1 amount in 1 file, leaving 2 to look at.",
    ])
  })
}

test "a heading marks its file's amounts as minor units, but not as percentages" with scenarios {
  with_tool(() => {
    write_file(
      "d/fees.yaml",
      "# Fees for the US\n# All amounts in cents\n\ncurrency: USD\nfee: 30\nrefund_fee_minor: 100\n",
    )
    write_file(
      "d/old.yaml",
      "# Fees for Europe, with their percentages\n\ncurrency: EUR\nfee: 30\n",
    )
    expect_report(convert, 1, [
      "fees.yaml:5: fee: 30 {as_minor}",
      "old.yaml:4: fee: 30 -> fee_minor: 3000, in EUR (old.yaml:3)",
      "Converted 1 amount in 1 file, leaving 1 to look at.",
    ])
  })
}

test "a comment about other figures holds nothing back" with scenarios {
  with_tool(() => {
    write_file(
      "d/fees.yaml",
      """
        currency: USD
        fee: 0.66  # 2.9% + 30 cents
        fixed_fee: 0.30  # 30 cents
        price: 4.00  # a recent change
        # up 10% since May
        setup_fee: 11.00
        """,
    )
    expect_report(convert, 0, [
      "fees.yaml:2: fee: 0.66 -> fee_minor: 66, in USD (fees.yaml:1)",
      "fees.yaml:3: fixed_fee: 0.30 -> fixed_fee_minor: 30, in USD (fees.yaml:1)",
      "fees.yaml:4: price: 4.00 -> price_minor: 400, in USD (fees.yaml:1)",
      "fees.yaml:6: setup_fee: 11.00 -> setup_fee_minor: 1100, in USD (fees.yaml:1)",
      "Converted 4 amounts in 1 file, leaving 0 to look at.",
    ])
  })
}

test "JSON's comments mark numbers too" with scenarios {
  with_tool(() => {
    write_file("d/fees.yaml", "")
    write_file(
      "d/case.json",
      """
        \{
          "currency": "USD",
          "price": 1.08,  // the EUR exchange rate
          /* we charge 100 bps */
          "fee": "0.01",
          "amount": "12.50"
        }
        """,
    )
    expect_report(convert, 1, [
      "case.json:3: price: 1.08 {as_ratio}",
      "case.json:5: fee: 0.01 {as_ratio}",
      "case.json:6: amount: 12.50 -> amount_minor: 1250, in USD (case.json:2)",
      "Converted 1 amount in 1 file, leaving 2 to look at.",
    ])
  })
}

test "an amount under the key `value` is reported if only a comment holds it back" with scenarios {
  with_tool(() => {
    fee = each("fee:\n  value: 2.9  # percent", "fee:  # percent\n  value: 2.9")
    write_file("d/fees.yaml", "currency: USD\n{fee}\ncost: \{type: percent, value: 1.5}  # 1.5%\n")
    expect_report(convert, 1, [
      "fees.yaml:3: value: 2.9 {as_ratio}",
      "Converted 0 amounts in 0 files, leaving 1 to look at.",
    ])
  })
}

test "non_usd_fee isn't in dollars" with scenarios {
  with_tool(() => {
    write_file(
      "d/a.yaml",
      "currency: JPY\nnon_usd_fee: 50\nnon_usd:\n  fee: 60\nexceptKWD: \{fee: 70}\nfee_eur: 0.50\n",
    )
    write_file("d/fees.yaml", "non_usd_fee: 50\n")
    expect_report(convert, 1, [
      "a.yaml:2: non_usd_fee: 50 -> non_usd_fee_minor: 50, in JPY (a.yaml:1)",
      "a.yaml:4: fee: 60 -> fee_minor: 60, in JPY (a.yaml:1)",
      "a.yaml:5: fee: 70 -> fee_minor: 70, in JPY (a.yaml:1)",
      "a.yaml:6: fee_eur: 0.50 -> fee_eur_minor: 50, in EUR (a.yaml:6)",
      "fees.yaml:1: non_usd_fee: 50 is left, because no currency governs it",
      "Converted 4 amounts in 1 file, leaving 1 to look at.",
    ])
  })
}

test "a later document's heading marks that document's amounts" with scenarios {
  with_tool(() => {
    write_file(
      "d/fees.yaml",
      """
        currency: USD
        fee: 0.30
        ---
        # All amounts in cents
        currency: USD
        fee: 30
        ---
        currency: USD
        fee: 0.40

        # Stored as minor units
        ---
        currency: EUR
        card: \{fee: 25}
        """,
    )
    expect_report(convert, 1, [
      "fees.yaml:2: fee: 0.30 -> fee_minor: 30, in USD (fees.yaml:1)",
      "fees.yaml:6: fee: 30 {as_minor}",
      "fees.yaml:9: fee: 0.40 -> fee_minor: 40, in USD (fees.yaml:8)",
      "fees.yaml:14: fee: 25 {as_minor}",
      "Converted 2 amounts in 1 file, leaving 2 to look at.",
    ])
  })
}

test "a result is left if the rest of its example states another currency" with scenarios {
  with_tool(() => {
    write_file(
      "d/fees.yaml",
      "currency: USD\ntokyo:\n  settings: !include jp.yaml\n  expected_fee: 15\n",
    )
    write_file("d/jp.yaml", "currency: JPY\nfixed_fee: 10\n")
    write_file(
      "d/pay.json",
      """
        \{"currency": "USD",
         "request": \{"body": \{"amount": 1.250, "currency": "KWD"}},
         "response": \{"lines": [\{"amount": 0.05}]}}
        """,
    )
    expect_report(convert, 1, [
      "fees.yaml:4: expected_fee: 15 {as_unclear} USD (fees.yaml:1) or JPY (jp.yaml:1)",
      "jp.yaml:2: fixed_fee: 10 -> fixed_fee_minor: 10, in JPY (jp.yaml:1)",
      "pay.json:2: amount: 1.250 -> amount_minor: 1250, in KWD (pay.json:2)",
      "pay.json:3: amount: 0.05 {as_unclear} USD (pay.json:1) or KWD (pay.json:2)",
      "Converted 2 amounts in 2 files, leaving 2 to look at.",
    ])
  })
}

test "an example casts no doubt on a result's own currency, or on another block" with scenarios {
  with_tool(() => {
    write_file(
      "d/a.yaml",
      """
        currency: USD
        cases:
          - input: \{amount: 500, currency: JPY}
            expected: \{fee: 0.15, currency: USD}
          - input: \{amount: 700, currency: JPY}
            expected_currency: EUR
            expected_fee: 0.20
          - input: \{amount: 5.00, currency: USD}
            expected: \{fee: 0.45}
        countries:
          us: \{fee: 0.30}
          jp: \{fee: 40, currency: JPY}
        """,
    )
    write_file("d/fees.yaml", "input: \{amount: 500, currency: JPY}\nexpected: \{fee: 15}\n")
    expect_report(convert, 1, [
      "a.yaml:3: amount: 500 -> amount_minor: 500, in JPY (a.yaml:3)",
      "a.yaml:4: fee: 0.15 -> fee_minor: 15, in USD (a.yaml:4)",
      "a.yaml:5: amount: 700 -> amount_minor: 700, in JPY (a.yaml:5)",
      "a.yaml:7: expected_fee: 0.20 -> expected_fee_minor: 20, in EUR (a.yaml:6)",
      "a.yaml:8: amount: 5.00 -> amount_minor: 500, in USD (a.yaml:8)",
      "a.yaml:9: fee: 0.45 -> fee_minor: 45, in USD (a.yaml:1)",
      "a.yaml:11: fee: 0.30 -> fee_minor: 30, in USD (a.yaml:1)",
      "a.yaml:12: fee: 40 -> fee_minor: 40, in JPY (a.yaml:12)",
      "fees.yaml:1: amount: 500 -> amount_minor: 500, in JPY (fees.yaml:1)",
      "fees.yaml:2: fee: 15 is left, because no currency governs it",
      "Converted 9 amounts in 2 files, leaving 1 to look at.",
    ])
  })
}

test "a fee is left beside an amount in another currency, on every run" with scenarios {
  with_tool(() => {
    write_file(
      "d/fees.yaml",
      """
        currency: USD
        cases:
          - input: \{amount: 500, currency: JPY}
            expected: \{fee: 15}
          - input: \{amount: 5.00}
            expected: \{fee: 0.45}
          - amount: 600 JPY
            fee: 18
          - amount: \{value: 1.250, currency: KWD}
            fee: 0.05
        """,
    )
    expect_report(convert, 1, [
      "fees.yaml:3: amount: 500 -> amount_minor: 500, in JPY (fees.yaml:3)",
      "fees.yaml:4: fee: 15 {as_unclear} USD (fees.yaml:1) or JPY (fees.yaml:3)",
      "fees.yaml:5: amount: 5.00 -> amount_minor: 500, in USD (fees.yaml:1)",
      "fees.yaml:6: fee: 0.45 -> fee_minor: 45, in USD (fees.yaml:1)",
      "fees.yaml:7: amount: 600 JPY -> amount_minor: 600 JPY, in JPY (fees.yaml:7)",
      "fees.yaml:8: fee: 18 {as_unclear} USD (fees.yaml:1) or JPY (fees.yaml:7)",
      "fees.yaml:9: value: 1.250 -> value_minor: 1250, in KWD (fees.yaml:9)",
      "fees.yaml:10: fee: 0.05 {as_unclear} USD (fees.yaml:1) or KWD (fees.yaml:9)",
      "Converted 5 amounts in 1 file, leaving 3 to look at.",
    ])
  })
}

test "renaming an amount doesn't hide its currency from a second run" with scenarios {
  with_tool(() => {
    (entries, options) = each(
      ("amount: 600 JPY", " --ignore amount_cents"),
      ("<<: \{amount_minor: 600 JPY}, amount: 5 USD", ""),
    )
    write_file("d/fees.yaml", "currency: USD\ncase: \{{entries}, fee: 18}")
    expect run_command(convert + options).exit_code == 1
    expect_report(convert + options, 1, [
      "fees.yaml:2: fee: 18 {as_unclear} USD (fees.yaml:1) or JPY (fees.yaml:2)",
      "Converted 0 amounts in 0 files, leaving 1 to look at.",
    ])
  })
}

test "an ignored input casts doubt, and a heading covers the include right below it"
    with scenarios {
  with_tool(() => {
    write_file(
      "d/a.yaml",
      """
        currency: USD
        case:
          input: \{amount: 500, currency: JPY}
          expected: \{fee: 15}
        ---
        # in cents
        include: x.yaml
        currency: USD
        """,
    )
    write_file("d/b.yaml", "# in cents\ninclude: y.yaml\ncurrency: USD\n")
    write_file("d/fees.yaml", "# in cents\n\ninclude: z.yaml\ncurrency: USD\n")
    write_file("d/x.yaml", "fee: 30\n")
    write_file("d/y.yaml", "fee: 40\n")
    write_file("d/z.yaml", "fee: 0.50\n")
    expect_report("{convert} --ignore input", 1, [
      "a.yaml:4: fee: 15 {as_unclear} USD (a.yaml:1) or JPY (a.yaml:3)",
      "x.yaml:1: fee: 30 {as_minor}",
      "y.yaml:1: fee: 40 {as_minor}",
      "z.yaml:1: fee: 0.50 -> fee_minor: 50, in USD (fees.yaml:4)",
      "Converted 1 amount in 1 file, leaving 3 to look at.",
    ])
  })
}

test "answers settle a file or a place in it, and serve a second run" with scenarios {
  with_tool(() => {
    write_file(
      "ans.yaml",
      """
        - \{file: jp.yaml, currency: JPY}
        - \{file: eu.yaml, at: card, currency: EUR}
        - file: eu.yaml
          at: sepa_fee
          currency: EUR
        """,
    )
    write_file(
      "d/eu.yaml",
      """
        currency: EUR
        settlement_currency: USD
        card: \{percent: 1.5, fixed_fee: 0.25}
        sepa_fee: 0.35
        wire_fee: 8.00
        """,
    )
    write_file(
      "d/jp.yaml",
      """
        konbini_fee: 120
        fee_percent: 3.6
        wire_fee_usd: 15.00
        refund_fee: 0.50
        card_fee: 4  # 4%
        """,
    )
    expect_report(with_answers, 1, [
      "eu.yaml:3: fixed_fee: 0.25 -> fixed_fee_minor: 25, in EUR (ans.yaml:2)",
      "eu.yaml:4: sepa_fee: 0.35 -> sepa_fee_minor: 35, in EUR (ans.yaml:3)",
      "eu.yaml:5: wire_fee: 8.00 {as_unclear} EUR (eu.yaml:1) or USD (eu.yaml:2)",
      "jp.yaml:1: konbini_fee: 120 -> konbini_fee_minor: 120, in JPY (ans.yaml:1)",
      "jp.yaml:3: wire_fee_usd: 15.00 -> wire_fee_usd_minor: 1500, in USD (jp.yaml:3)",
      "jp.yaml:4: refund_fee: 0.50 is left, because JPY has 0 decimal places",
      "jp.yaml:5: card_fee: 4 {as_ratio}",
      "Converted 4 amounts in 2 files, leaving 3 to look at.",
    ])
    expect read_file("d/jp.yaml") == """
      konbini_fee_minor: 120
      fee_percent: 3.6
      wire_fee_usd_minor: 1500
      refund_fee: 0.50
      card_fee: 4  # 4%
      """
  })
}

test "a faulty answer stops the run before anything changes" with scenarios {
  with_tool(() => {
    write_file("d/fees.yaml", fees)
    expect run_command(with_answers) == refused("ans.yaml: no such file or folder")
    unread = "matches nothing that's being read. Give its path from inside the folder."
    (fields, problem) = each(
      ("file: a.yaml, at: crad.fee, currency: USD", "`crad.fee` matches nothing in a.yaml"),
      ("file: fees.yaml, at: card, currency: USD", "`card` matches nothing in fees.yaml"),
      ("file: a.yaml, currency: CHF", "CHF isn't in the table"),
      ("file: d/a.yaml, at: card, currency: USD", "`d/a.yaml` {unread}"),
      ("file: old, currency: USD", "`old` {unread}"),
    )
    for name in ["d/a.yaml", "d/old/a.yaml"] { write_file(name, "card: \{fee: 0.30}\n") }
    write_file("ans.yaml", "- \{file: a.yaml, at: card, currency: USD}\n- \{{fields}}\n")
    expect run_command("{with_answers} --exclude old") == refused("ans.yaml:2: {problem}")
    expect read_file("d/a.yaml") == "card: \{fee: 0.30}\n"
    expect read_file("d/fees.yaml") == fees
  })
}

test "answers inside the folder aren't settings, however their path is typed" with scenarios {
  with_tool(() => {
    write_file("d/fees.yaml", fees)
    typed = each("d/ans.yaml", "./d/ans.yaml", "d/../d/ans.yaml")
    command = "{convert} --answers {typed}"
    write_file("d/ans.yaml", "- \{file: ans.yaml, currency: USD}")
    expect run_command(command).stderr.contains("{typed}:1: `ans.yaml` matches nothing")

    write_file("d/ans.yaml", "- \{file: ., currency: USD}")
    write_file("d/fees.yaml", "include: ans")
    expect run_command(command) == refused("fees.yaml:1: ans isn't one of the files being read")

    write_file("d/fees.yaml", "fee: 1")
    expect_report(command, 0, [
      "fees.yaml:1: fee: 1 -> fee_minor: 100, in USD ({typed}:1)",
      "Converted 1 amount in 1 file, leaving 0 to look at.",
    ])
    expect read_file("d/ans.yaml") == "- \{file: ., currency: USD}"
  })
}

test "answers follow includes, and a shared amount still needs one currency" with scenarios {
  with_tool(() => {
    write_file(
      "ans.yaml",
      """
        - \{file: ec.yaml, currency: USD}
        - \{file: jp.yaml, currency: JPY}
        - \{file: parts/wire.yaml, currency: EUR}
        """,
    )
    write_file("d/ec.yaml", "card: !include parts/card.yaml\n")
    write_file("d/jp.yaml", "include: parts/common.yaml\nkonbini_fee: 120\n")
    write_file(
      "d/us.yaml",
      """
        currency: USD
        include: parts/common.yaml
        card: !include parts/card.yaml
        wire: !include parts/wire.yaml
        """,
    )
    write_file("d/parts/card.yaml", "fixed_fee: 0.30\n")
    write_file("d/parts/common.yaml", "dispute_fee: 15\n")
    write_file("d/parts/wire.yaml", "fee: 8.00\n")
    expect_report(with_answers, 1, [
      "jp.yaml:2: konbini_fee: 120 -> konbini_fee_minor: 120, in JPY (ans.yaml:2)",
      "parts/card.yaml:1: fixed_fee: 0.30 -> fixed_fee_minor: 30, in USD (ans.yaml:1)",
      "parts/common.yaml:1: dispute_fee: 15 is left, because it's shared under JPY (ans.yaml:2) and USD (us.yaml:1)",
      "parts/wire.yaml:1: fee: 8.00 -> fee_minor: 800, in USD (us.yaml:1)",
      "Converted 3 amounts in 3 files, leaving 1 to look at.",
    ])
  })
}

test "`example` gives a result the one currency that's stated beside it" with scenarios {
  with_tool(() => {
    write_file(
      "ans.yaml",
      """
        - \{file: tests, at: cases.*.expected, currency: example}
        - \{file: tests/fees.yaml, at: cases.2.expected, currency: EUR}
        - \{file: tests/pay.json, currency: example}
        """,
    )
    write_file(
      "d/tests/fees.yaml",
      """
        currency: USD
        cases:
          - input: \{amount: 500, currency: JPY}
            expected: \{fee: 18}
          - input: \{amount: 5.00}
            expected: \{fee: 0.45}
          - input: \{payer: \{currency: JPY}, payee: \{currency: EUR}}
            expected: \{fee: 2}
          - input: \{payer: \{currency: JPY}, payee: \{currency: EUR}}
            expected: \{fee: 3}
        """,
    )
    write_file(
      "d/tests/pay.json",
      """
        \{"request": \{"body": \{"amount": 1.250, "currency": "KWD"}},
         "response": \{"status": 200, "body": \{"fee": 0.05}},
         "setup_fee": 1.00}
        """,
    )
    expect_report(with_answers, 1, [
      "tests/fees.yaml:3: amount: 500 -> amount_minor: 500, in JPY (tests/fees.yaml:3)",
      "tests/fees.yaml:4: fee: 18 -> fee_minor: 18, in JPY (ans.yaml:1)",
      "tests/fees.yaml:5: amount: 5.00 -> amount_minor: 500, in USD (tests/fees.yaml:1)",
      "tests/fees.yaml:6: fee: 0.45 -> fee_minor: 45, in USD (tests/fees.yaml:1)",
      "tests/fees.yaml:8: fee: 2 -> fee_minor: 200, in EUR (ans.yaml:2)",
      "tests/fees.yaml:10: fee: 3 {as_unclear} USD (tests/fees.yaml:1) or JPY (tests/fees.yaml:9) or EUR (tests/fees.yaml:9)",
      "tests/pay.json:1: amount: 1.250 -> amount_minor: 1250, in KWD (tests/pay.json:1)",
      "tests/pay.json:2: fee: 0.05 -> fee_minor: 50, in KWD (ans.yaml:3)",
      "tests/pay.json:3: setup_fee: 1.00 is left, because no currency governs it",
      "Converted 7 amounts in 2 files, leaving 2 to look at.",
    ])
  })
}

test "answers that disagree, or name no candidate, settle nothing" with scenarios {
  with_tool(() => {
    write_file(
      "ans.yaml",
      """
        - \{file: ., currency: USD}
        - \{file: a.yaml, at: tokyo, currency: JPY}
        """,
    )
    write_file("d/a.yaml", "boston: \{fee: 0.30}\ntokyo: \{fee: 40}\n")
    write_file("d/b.yaml", "currency: $\{CURRENCY}\nfee: 1.50\n")
    write_file("d/c.yaml", "currency: EUR\nsettlement_currency: KWD\nfee: 2.00\n")
    expect run_command("{with_answers} --dry-run") == printed(1, [
      "a.yaml:1: fee: 0.30 -> fee_minor: 30, in USD (ans.yaml:1)",
      "a.yaml:2: fee: 40 is left, because its answers disagree: USD (ans.yaml:1) or JPY (ans.yaml:2)",
      "b.yaml:2: fee: 1.50 -> fee_minor: 150, in USD (ans.yaml:1)",
      "c.yaml:3: fee: 2.00 {as_unclear} EUR (c.yaml:1) or KWD (c.yaml:2)",
      "Would convert 2 amounts in 2 files, leaving 2 to look at.",
    ])
  })
}

test "a converted amount isn't a numeric code to a second run's answers" with scenarios {
  with_tool(() => {
    write_file("t.yaml", "USD: 2\n392: 0")
    write_file(
      "ans.yaml",
      "- \{file: ., at: input, currency: USD}\n- \{file: ., currency: example}",
    )
    write_file("d/a.yaml", "input: \{amount: 3.92}\nexpected: \{fee: 1}")
    for _ in 0..2 {
      expect run_command(with_answers).exit_code == 1
      expect read_file("d/a.yaml") == "input: \{amount_minor: 392}\nexpected: \{fee: 1}"
    }
  })
}

test "--only converts, reports and counts just the chosen files" with scenarios {
  with_tool(() => {
    write_file("d/jp.yaml", yen_fees)
    write_file("d/us.yaml", dollar_fees)
    expect_report("{convert} --only jp.yaml", 0, [
      "jp.yaml:2: konbini_fee: 120 -> konbini_fee_minor: 120, in JPY (jp.yaml:1)",
      "Converted 1 amount in 1 file, leaving 0 to look at.",
    ])
    expect read_file("d/jp.yaml") == "currency: JPY\nkonbini_fee_minor: 120\nfee_percent: 3.6\n"
    expect read_file("d/us.yaml") == dollar_fees

    expect_report("{convert} --only .", 1, [
      "us.yaml:2: fixed_fee: 0.30 -> fixed_fee_minor: 30, in USD (us.yaml:1)",
      "us.yaml:3: wire_fee: 8.005 is left, because USD has 2 decimal places",
      "Converted 1 amount in 1 file, leaving 1 to look at.",
    ])
    expect read_file("d/us.yaml") == "currency: USD\nfixed_fee_minor: 30\nwire_fee: 8.005\n"
  })
}

test "--only takes files and folders by whole names, and they may overlap" with scenarios {
  with_tool(() => {
    files: List<(Text, Text)> = [
      ("d/eu/de.yaml", "currency: EUR\nsepa_fee: 0.35\n"),
      ("d/eu/fr/card.yaml", "fee: 0.25\n"),
      ("d/europe/nl.yaml", "currency: EUR\nideal_fee: 0.29\n"),
      ("d/kw.json", `{"currency": "KWD", "fee": 0.1}`),
    ]
    for (name, text) in files { write_file(name, text) }
    only = "--only kw.json --only ./eu/ --only eu/de.yaml"
    expect run_command("{convert} {only} --dry-run") == printed(1, [
      "eu/de.yaml:2: sepa_fee: 0.35 -> sepa_fee_minor: 35, in EUR (eu/de.yaml:1)",
      "eu/fr/card.yaml:1: fee: 0.25 is left, because no currency governs it",
      "kw.json:1: fee: 0.1 -> fee_minor: 100, in KWD (kw.json:1)",
      "Would convert 2 amounts in 2 files, leaving 1 to look at.",
    ])
    for (name, text) in files { expect read_file(name) == text }
  })
}

test "a chosen file gets its currency from files that aren't" with scenarios {
  with_tool(() => {
    us = "include: parts/dollars.yaml\nwire_fee: 8.00\ncard: !include parts/card.yaml\n"
    write_file("d/us.yaml", us)
    write_file("d/parts/dollars.yaml", "currency: USD\n")
    write_file("d/parts/card.yaml", "fixed_fee: 0.30\n")
    expect_report("{convert} --only us.yaml", 0, [
      "us.yaml:2: wire_fee: 8.00 -> wire_fee_minor: 800, in USD (parts/dollars.yaml:1)",
      "Converted 1 amount in 1 file, leaving 0 to look at.",
    ])
    expect read_file("d/parts/card.yaml") == "fixed_fee: 0.30\n"
    expect_report("{convert} --only parts", 0, [
      "parts/card.yaml:1: fixed_fee: 0.30 -> fixed_fee_minor: 30, in USD (parts/dollars.yaml:1)",
      "Converted 1 amount in 1 file, leaving 0 to look at.",
    ])
    expect read_file("d/us.yaml") == us.replace("fee: 8.00", "fee_minor: 800")
    expect read_file("d/parts/card.yaml") == "fixed_fee_minor: 30\n"
  })
}

test "answers may be for files that aren't chosen" with scenarios {
  with_tool(() => {
    write_file(
      "ans.yaml",
      "- \{file: ec.yaml, at: card, currency: USD}\n- \{file: jp.yaml, currency: JPY}\n",
    )
    write_file("d/ec.yaml", "card: \{fee: 0.30}\n")
    write_file("d/jp.yaml", "konbini_fee: 120\n")
    expect_report("{with_answers} --only jp.yaml", 0, [
      "jp.yaml:1: konbini_fee: 120 -> konbini_fee_minor: 120, in JPY (ans.yaml:2)",
      "Converted 1 amount in 1 file, leaving 0 to look at.",
    ])
    expect read_file("d/ec.yaml") == "card: \{fee: 0.30}\n"
    expect read_file("d/jp.yaml") == "konbini_fee_minor: 120\n"
  })
}

test "--only refuses a path that matches nothing being read" with scenarios {
  with_tool(() => {
    write_file("d/jp.yaml", yen_fees)
    for name in ["d/us.yaml", "d/.old/a.yaml", "d/docs/a.txt"] { write_file(name, dollar_fees) }
    write_file("d/ans.yaml", "[]")
    path = each("us.yaml", ".old", "docs", "ans.yaml", "jp", "d/jp.yaml", "..", "/", "*", "")
    expect run_command(
      "{convert} --only jp.yaml --only={path} --exclude us.yaml --answers d/ans.yaml"
    )
      == refused(
        "--only {path} matches nothing that's being read. Give its path from inside the folder."
      )
    expect read_file("d/jp.yaml") == yen_fees
  })
}

test "bad input in a file that isn't chosen still stops the run" with scenarios {
  with_tool(() => {
    write_file("d/jp.yaml", yen_fees)
    write_file("d/us.yaml", "currency: USD\ninclude: gone.yaml\n")
    expect run_command("{convert} --only jp.yaml")
      == refused("us.yaml:2: gone.yaml isn't one of the files being read")
    expect read_file("d/jp.yaml") == yen_fees
  })
}

test "keys that override one another wait until all of their files are chosen" with scenarios {
  with_tool(() => {
    write_file("d/fees.yaml", fees)
    write_file("d/jp.yaml", "include: fees.yaml\ncurrency: JPY\nfee: 40\ncost: 5\n")
    write_file("d/kw.yaml", "include: fees.yaml\ncurrency: KWD\nfee: 0.1\n")
    tied = "is left, because it has to change together with"
    expect_report("{convert} --only jp.yaml", 1, [
      "jp.yaml:3: fee: 40 {tied} fee (fees.yaml:2), which stays",
      "jp.yaml:4: cost: 5 -> cost_minor: 5, in JPY (jp.yaml:2)",
      "Converted 1 amount in 1 file, leaving 1 to look at.",
    ])
    expect_report("{convert} --only jp.yaml --only fees.yaml", 1, [
      "fees.yaml:2: fee: 0.30 {tied} fee (kw.yaml:3), which stays",
      "jp.yaml:3: fee: 40 {tied} fee (kw.yaml:3), which stays",
      "Converted 0 amounts in 0 files, leaving 2 to look at.",
    ])
    expect read_file("d/fees.yaml") == fees

    expect run_command("{convert} --only jp.yaml --only fees.yaml --only kw.yaml").exit_code == 0
    expect read_file("d/fees.yaml") == converted_fees
    expect read_file("d/jp.yaml")
      == "include: fees.yaml\ncurrency: JPY\nfee_minor: 40\ncost_minor: 5\n"
    expect read_file("d/kw.yaml") == "include: fees.yaml\ncurrency: KWD\nfee_minor: 100\n"
  })
}

test "two runs with --only at once act as if one ran after the other" with scenarios {
  with_tool(() => {
    write_file("d/fees.yaml", fees)
    write_file("d/jp.yaml", "include: fees.yaml\ncurrency: JPY\nfee: 40\ncost: 5\n")
    check_concurrent("{convert} --only jp.yaml", "{convert} --only {each("fees.yaml", ".")}")
  })
}

test "whatever fails, a file that isn't chosen stays, and the next run finishes" with scenarios {
  with_tool(() => {
    write_file("d/fees.yaml", fees)
    write_file("d/jp.yaml", "include: fees.yaml\ncurrency: JPY\nfee: 40\n")
    write_file("d/us.yaml", dollar_fees)
    command = "{convert} --only fees.yaml --only jp.yaml"
    simulate(() => _ = run_command(command))
    expect run_command(command).exit_code == 0
    expect read_file("d/fees.yaml") == converted_fees
    expect read_file("d/jp.yaml") == "include: fees.yaml\ncurrency: JPY\nfee_minor: 40\n"
    expect read_file("d/us.yaml") == dollar_fees
  })
}

test "a label is read under any key that isn't ignored" with scenarios {
  with_tool(() => {
    write_file(
      "d/a.yaml",
      """
        currency: USD
        card: \{charge_model: percentage, fee: 2.9}
        wire: \{amounts_in: cents, fee: 30}
        ach: \{amounts_in_cents: 1, fee: 80}
        spot: \{symbol: EURUSD, price: 1.08}
        check: \{charge_model: standard, fee: 2.90}
        late: \{severity: minor, fee: 5.00}
        setup: \{note: a minor change, fee: 9.00}

        """,
    )
    expect_report("{convert} --ignore severity", 1, [
      "a.yaml:2: fee: 2.9 {as_ratio}",
      "a.yaml:3: fee: 30 {as_minor}",
      "a.yaml:4: fee: 80 {as_minor}",
      "a.yaml:5: price: 1.08 {as_ratio}",
      "a.yaml:6: fee: 2.90 -> fee_minor: 290, in USD (a.yaml:1)",
      "a.yaml:7: fee: 5.00 -> fee_minor: 500, in USD (a.yaml:1)",
      "a.yaml:8: fee: 9.00 -> fee_minor: 900, in USD (a.yaml:1)",
      "Converted 3 amounts in 1 file, leaving 4 to look at.",
    ])
  })
}

test "--ignore doesn't switch off a label whose value is the ignored word" with scenarios {
  with_tool(() => {
    write_file(
      "d/a.yaml",
      """
        currency: USD
        percent_off: 12.5
        coupon: \{type: percent_off, amount: 10}
        fees: [\{name: wire_fee_cents, value: 30}]
        spot: \{type: exchange_rate, price: 1.08}
        voucher: \{type: fixed, amount: 10}

        """,
    )
    expect_report("{convert} --ignore percent_off --ignore wire_fee --ignore exchange_rate", 1, [
      "a.yaml:3: amount: 10 {as_ratio}",
      "a.yaml:4: value: 30 {as_minor}",
      "a.yaml:5: price: 1.08 {as_ratio}",
      "a.yaml:6: amount: 10 -> amount_minor: 1000, in USD (a.yaml:1)",
      "Converted 1 amount in 1 file, leaving 3 to look at.",
    ])
  })
}

test "a pair's price is left, whatever its currency or answers" with scenarios {
  with_tool(() => {
    write_file(
      "d/a.yaml",
      """
        currency: USD
        EURUSD: \{price: 1.08, currency: USD, fee: 0.50}
        USDJPY: \{price: \{amount: 150.25}}
        a: \{from: USD, to: JPY, price: 150}
        b: \{base: EUR, quote: USD, price: 1.08}
        c: \{source_currency: USD, target_currency: JPY, price: 150}

        """,
    )
    write_file("ans.yaml", "- \{file: ., currency: USD}\n")
    expect_report(with_answers, 1, [
      "a.yaml:2: price: 1.08 {as_ratio}",
      "a.yaml:2: fee: 0.50 -> fee_minor: 50, in USD (a.yaml:2)",
      "a.yaml:3: amount: 150.25 {as_ratio}",
      "a.yaml:4: price: 150 {as_ratio}",
      "a.yaml:5: price: 1.08 {as_ratio}",
      "a.yaml:6: price: 150 {as_ratio}",
      "Converted 1 amount in 1 file, leaving 5 to look at.",
    ])
  })
}

test "a fee is shared by a market whose include comes through <<" with scenarios {
  with_tool(() => {
    write_file("d/base.yaml", "card: \{fee: 1.00}\n")
    write_file(
      "d/m.yaml",
      """
        us: &us \{include: base.yaml, currency: USD}
        jp: \{<<: *us, currency: JPY, card: \{percent: 3.6}}

        """,
    )
    expect_report(convert, 1, [
      "base.yaml:1: fee: 1.00 is left, because it's shared under USD (m.yaml:1) and JPY (m.yaml:2)",
      "Converted 0 amounts in 0 files, leaving 1 to look at.",
    ])
  })
}

test "--only leaves a key that overrides one whose include comes through <<" with scenarios {
  with_tool(() => {
    write_file("d/base.yaml", "card: \{fee: 1.00}\n")
    write_file(
      "d/m.yaml",
      """
        us: &us \{include: base.yaml, currency: USD}
        vip: \{<<: *us, card: \{fee: 0.50}}

        """,
    )
    expect_report("{convert} --only m.yaml", 1, [
      "m.yaml:2: fee: 0.50 is left, because it has to change together with fee (base.yaml:1), which stays",
      "Converted 0 amounts in 0 files, leaving 1 to look at.",
    ])
  })
}

test "an amount isn't taken for a numeric code" with scenarios {
  with_tool(() => {
    write_file("t.yaml", "USD: 2\nJOD: 3\nJPY: 0\n840: 2\n400: 3\n392: 0\n")
    write_file(
      "d/a.yaml",
      """
        currency: USD
        amount: 400
        fee: 1.50
        order: \{price: 392}
        tokyo: \{currency: 392, amount: 400}

        """,
    )
    expect_report(convert, 0, [
      "a.yaml:2: amount: 400 -> amount_minor: 40000, in USD (a.yaml:1)",
      "a.yaml:3: fee: 1.50 -> fee_minor: 150, in USD (a.yaml:1)",
      "a.yaml:4: price: 392 -> price_minor: 39200, in USD (a.yaml:1)",
      "a.yaml:5: amount: 400 -> amount_minor: 400, in 392 (a.yaml:5)",
      "Converted 4 amounts in 1 file, leaving 0 to look at.",
    ])
  })
}

test "a code in the comment after an amount makes another currency unclear" with scenarios {
  with_tool(() => {
    write_file(
      "d/a.yaml",
      """
        currency: USD
        wire_fee: 500  # JPY
        card_fee: 0.25  # in EUR
        ach_fee: 0.80  # USD
        late_fee: 5.00  # same as the EUR plan

        """,
    )
    expect_report(convert, 1, [
      "a.yaml:2: wire_fee: 500 {as_unclear} USD (a.yaml:1) or JPY (a.yaml:2)",
      "a.yaml:3: card_fee: 0.25 {as_unclear} USD (a.yaml:1) or EUR (a.yaml:3)",
      "a.yaml:4: ach_fee: 0.80 -> ach_fee_minor: 80, in USD (a.yaml:1)",
      "a.yaml:5: late_fee: 5.00 -> late_fee_minor: 500, in USD (a.yaml:1)",
      "Converted 2 amounts in 1 file, leaving 2 to look at.",
    ])
  })
}

test "a name that only looks like money is reported, unless it's given with --amount"
    with scenarios {
  with_tool(() => {
    write_file(
      "d/a.yaml",
      """
        currency: USD
        variable_fee: 2.9
        fixed_fee: 0.30
        ad_valorem_fee: 1.2
        auto_refund: 1
        auto_payout: 250.00
        auto_renew_fee: 1
        amount: \{type: number, minimum: 0.50}

        """,
    )
    expect_report("{convert} --amount auto_renew_fee", 1, [
      "a.yaml:2: variable_fee: 2.9 {as_doubtful}",
      "a.yaml:3: fixed_fee: 0.30 -> fixed_fee_minor: 30, in USD (a.yaml:1)",
      "a.yaml:4: ad_valorem_fee: 1.2 {as_doubtful}",
      "a.yaml:5: auto_refund: 1 {as_doubtful}",
      "a.yaml:6: auto_payout: 250.00 -> auto_payout_minor: 25000, in USD (a.yaml:1)",
      "a.yaml:7: auto_renew_fee: 1 -> auto_renew_fee_minor: 100, in USD (a.yaml:1)",
      "a.yaml:8: minimum: 0.50 {as_doubtful}",
      "Converted 3 amounts in 1 file, leaving 4 to look at.",
    ])
  })
}
