// Runs the real main on a simulated machine. The tests in commands/ use these helpers too, and have
// a file for each subject.
import server/scenarios { CommandResult, main_host, read_file, run_command, write_file }

pub const convert = "d --table t.yaml"
pub const with_answers = "{convert} --answers ans.yaml"

pub const fees = "currency: USD\nfee: 0.30\n"
pub const converted_fees = "currency: USD\nfee_minor: 30\n"
pub const yen_fees = "currency: JPY\nkonbini_fee: 120\nfee_percent: 3.6\n"
pub const dollar_fees = "currency: USD\nfixed_fee: 0.30\nwire_fee: 8.005\n"

pub const as_ratio = "is left, because it may be a percentage or a rate"
pub const as_minor = "is left, because it may be in minor units already"
pub const as_unclear = "is left, because its currency is unclear:"

pub const as_doubtful =
  "is left, because it may be an amount, so name its key with --amount or --ignore"

// Runs a test's commands on a machine that has a table. The test fills the folder d.
pub fn with_tool(scene: fn()) {
  table = "USD: 2\nEUR: 2\nJPY: 0\nKWD: 3\n"
  scenarios.run(main, autostart: false, files: [("t.yaml", table)], scene)
}

pub fn printed(exit_code: u8, lines: [Text]) -> CommandResult {
  CommandResult { exit_code, stdout: lines.join("\n") + "\n" }
}

pub fn refused(message: Str) -> CommandResult {
  CommandResult { exit_code: 2, stderr: "minor-units: {message}\n" }
}

// Expects a run to print these lines, and to change nothing on the disk but the amounts that they
// report as converted. A second run has to report the same ones as left, and change nothing.
pub fn expect_report(command: Str, exit_code: u8, lines: [Text]) {
  var expected = all_files()
  for line in lines { make_reported_change(line, edit expected) }
  expect run_command(command) == printed(exit_code, lines)
  expect all_files() == expected

  left = lines.filter(line => line.contains(" is left, "))
  summary = "Converted 0 amounts in 0 files, leaving {left.size} to look at."
  expect run_command(command) == printed(exit_code, left + [summary])
  expect all_files() == expected
}

fn all_files() -> Map<Text, Text> {
  main_host().edit_disk(disk => {
    Map.of_pairs(disk.files.map((name, bytes) => (name, bytes.utf8_lossy())))
  })
}

// Carries out a line such as "a.yaml:2: fee: 0.30 -> fee_minor: 30, in USD (a.yaml:1)".
fn make_reported_change(reported: Str, edit files: Map<Text, Text>) {
  (before, some(after)) = reported.cut_text(", in ").0.cut_text(" -> ") else return
  [file, number, key, value] = fields(before) else panic("a conversion begins with its place")
  [new_key, new_value] = fields(after) else panic("a conversion has a new key and value")
  var lines = files["d/{file}"].split('\n').map(line => "{line}")
  edit line = lines[(number.to_int() else panic("a place has a line's number")) - 1]
  for joint in [": ", `: "`, `": `, `": "`] {
    line = line.replace(key + joint + value, new_key + joint + new_value)
  }

  files["d/{file}"] = lines.join("\n")
}

fn fields(text: Str) -> List<Text> { text.split(':').map(field => "{field.trim()}") }

test "a folder is converted in place, and only once" with scenarios {
  with_tool(() => {
    write_file("d/fees.yaml", fees)
    write_file("d/cases/a.json", `{"amount": 500, "currency": "JPY"}`)
    expect_report(convert, 0, [
      "cases/a.json:1: amount: 500 -> amount_minor: 500, in JPY (cases/a.json:1)",
      "fees.yaml:2: fee: 0.30 -> fee_minor: 30, in USD (fees.yaml:1)",
      "Converted 2 amounts in 2 files, leaving 0 to look at.",
    ])
    expect read_file("d/fees.yaml") == converted_fees
    expect read_file("d/cases/a.json") == `{"amount_minor": 500, "currency": "JPY"}`
  })
}

test "a dry run changes nothing" with scenarios {
  with_tool(() => {
    write_file("d/fees.yaml", fees)
    expect run_command("{convert} -n").stdout
      .ends_with("Would convert 1 amount in 1 file, leaving 0 to look at.\n")
    expect read_file("d/fees.yaml") == fees
  })
}

test "an amount that's left gives exit code 1, and the others are converted" with scenarios {
  with_tool(() => {
    write_file("d/fees.yaml", "{fees}cost: 0.305\n")
    expect run_command(convert).exit_code == 1
    expect read_file("d/fees.yaml") == "{converted_fees}cost: 0.305\n"
  })
}

test "a number is converted however it's written, or else left with its reason" with scenarios {
  with_tool(() => {
    write_file(
      "d/a.yaml",
      """
        currency: USD
        fixedFee: "0.30"
        setup-cost: -5
        MIN_BALANCE: 123456789012345678901.23
        late_fee: null
        wire_fee: 12.500
        big_fee: 1,000
        swiss_fee: 2.00 CHF
        old: \{fee: 1.00, fee_minor: 100}
        half_fee_minor: 0.5

        """,
    )
    expect_report(convert, 1, [
      "a.yaml:2: fixedFee: 0.30 -> fixedFeeMinor: 30, in USD (a.yaml:1)",
      "a.yaml:3: setup-cost: -5 -> setup-cost-minor: -500, in USD (a.yaml:1)",
      "a.yaml:4: MIN_BALANCE: 123456789012345678901.23 -> MIN_BALANCE_MINOR: 12345678901234567890123, in USD (a.yaml:1)",
      "a.yaml:6: wire_fee: 12.500 is left, because USD has 2 decimal places",
      "a.yaml:7: big_fee: 1,000 is left, because it isn't a plain decimal",
      "a.yaml:8: swiss_fee: 2.00 CHF is left, because CHF isn't in the table",
      "a.yaml:9: fee: 1.00 is left, because fee_minor is there already",
      "a.yaml:10: half_fee_minor: 0.5 is left, because its key says minor units, but it has a decimal point",
      "Converted 3 amounts in 1 file, leaving 5 to look at.",
    ])
  })
}

test "a key changes with all of its values, and a value with all of its keys" with scenarios {
  with_tool(() => {
    write_file(
      "d/a.yaml",
      """
        defaults: &std \{fixed_fee: 0.30}
        us: \{<<: *std, currency: USD}
        wire_fee: \{USD: 8.00, JPY: 900, KWD: 2.5}
        eu:
          currency: EUR
          fees: [1.00, 2.005]
          fee: &a 2.9
          fee_percent: *a

        """,
    )
    expect run_command(convert) == printed(1, [
      "a.yaml:1: fixed_fee: 0.30 -> fixed_fee_minor: 30, in USD (a.yaml:2)",
      "a.yaml:3: wire_fee: 8.00 -> wire_fee_minor: 800, in USD (a.yaml:3)",
      "a.yaml:3: wire_fee: 900 -> wire_fee_minor: 900, in JPY (a.yaml:3)",
      "a.yaml:3: wire_fee: 2.5 -> wire_fee_minor: 2500, in KWD (a.yaml:3)",
      "a.yaml:6: fees: 1.00 is left, because it has to change together with 2.005 (a.yaml:6), which stays",
      "a.yaml:6: fees: 2.005 is left, because EUR has 2 decimal places",
      "a.yaml:7: fee: 2.9 is left, because it's shared with fee_percent (a.yaml:8), where it may not be an amount",
      "Converted 4 amounts in 1 file, leaving 3 to look at.",
    ])
    expect read_file("d/a.yaml") == """
      defaults: &std \{fixed_fee_minor: 30}
      us: \{<<: *std, currency: USD}
      wire_fee_minor: \{USD: 800, JPY: 900, KWD: 2500}
      eu:
        currency: EUR
        fees: [1.00, 2.005]
        fee: &a 2.9
        fee_percent: *a

      """
  })
}
