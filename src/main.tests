// These tests run the real main on a simulated machine.
import server/scenarios {
  CommandResult, check_all_or_nothing, check_concurrent, read_file, run_command, write_file,
}

const convert = "d --table t.yaml"
const fees = "currency: USD\nfee: 0.30\n"
const converted_fees = "currency: USD\nfee_minor: 30\n"

// Runs a test's commands on a machine that has a table, and one file in the folder d.
fn with_tool(scene: fn()) {
  scenarios.run(
    main,
    autostart: false,
    files: [("t.yaml", "USD: 2\nEUR: 2\nJPY: 0\nKWD: 3\n"), ("d/fees.yaml", fees)],
    scene,
  )
}

fn refused(message: Str) -> CommandResult {
  CommandResult { exit_code: 2, stderr: "minor-units: {message}\n" }
}

test "a folder is converted in place, and only once" with scenarios {
  with_tool(() => {
    write_file("d/cases/a.json", `{"amount": 500, "currency": "JPY"}`)
    expect run_command(convert) == CommandResult {
      stdout: """
        cases/a.json:1: amount: 500 -> amount_minor: 500, in JPY (cases/a.json:1)
        fees.yaml:2: fee: 0.30 -> fee_minor: 30, in USD (fees.yaml:1)
        Converted 2 amounts in 2 files, leaving 0 to look at.

        """,
    }

    expect run_command(convert)
      == CommandResult { stdout: "Converted 0 amounts in 0 files, leaving 0 to look at.\n" }
    expect read_file("d/fees.yaml") == converted_fees
    expect read_file("d/cases/a.json") == `{"amount_minor": 500, "currency": "JPY"}`
  })
}

test "a dry run changes nothing" with scenarios {
  with_tool(() => {
    expect run_command("{convert} -n").stdout
      .ends_with("Would convert 1 amount in 1 file, leaving 0 to look at.\n")
    expect read_file("d/fees.yaml") == fees
  })
}

test "an amount that's left gives exit code 1, and the others are converted" with scenarios {
  with_tool(() => {
    write_file("d/fees.yaml", "{fees}cost: 0.305\n")
    expect run_command(convert).exit_code == 1
    expect read_file("d/fees.yaml") == "{converted_fees}cost: 0.305\n"
  })
}

test "--amount and --ignore settle the keys that are in doubt" with scenarios {
  with_tool(() => {
    write_file("d/fees.yaml", "currency: USD\nchargeback: 15.00\nscore: 0.5\nlegacy: \{fee: 1}\n")
    expect run_command("{convert} --amount chargeback --ignore score --ignore legacy").exit_code
      == 0
    expect read_file("d/fees.yaml")
      == "currency: USD\nchargeback_minor: 1500\nscore: 0.5\nlegacy: \{fee: 1}\n"
    expect run_command("{convert} --amount fx_rate")
      == refused("fx_rate is a percentage or a rate, and those are never scaled")
    expect run_command("{convert} --ignore USD") == refused("`USD` can't be named as a key")
  })
}

test "--amount can lift the doubt from a block called rates, but scales no rate" with scenarios {
  with_tool(() => {
    write_file("d/fees.yaml", "currency: USD\ncard: \{rates: \{fee: 1}}\nrates: \{EUR: 0.92}\n")
    expect run_command("{convert} --amount rates").exit_code == 1
    expect read_file("d/fees.yaml")
      == "currency: USD\ncard: \{rates: \{fee_minor: 100}}\nrates: \{EUR: 0.92}\n"
  })
}

test "hidden, excluded and other files are passed over, but a table among them is unharmed"
    with scenarios {
  with_tool(() => {
    for name in ["d/.git/a.yaml", "d/old/a.yaml", "d/a.txt"] { write_file(name, "[") }
    write_file("d/fees/table.yaml", "USD: 2")
    expect run_command("d -t d/fees/table.yaml --exclude old/").exit_code == 0
    expect read_file("d/fees/table.yaml") == "USD: 2"
    expect read_file("d/fees.yaml") == converted_fees
  })
}

test "bad input stops the run before anything changes" with scenarios {
  with_tool(() => {
    expect run_command("d -t x") == refused("x: no such file or folder")
    expect run_command("x -t t.yaml") == refused("x: no such file or folder")
    expect run_command("d/fees.yaml -t t.yaml")
      == refused("name a whole folder, so that every use of a shared amount is seen")
    write_file("d/z.json", "[1,\n")
    expect run_command(convert) == refused("z.json:2: expected a value")
    expect read_file("d/fees.yaml") == fees
  })
}

test "two runs at once act as if one ran after the other" with scenarios {
  with_tool(() => {
    write_file("d/more.yaml", fees)
    check_concurrent(convert, each(convert, "{convert} -n"))
  })
}

test "whatever fails, a file is the old one or the new one" with scenarios {
  with_tool(() => check_all_or_nothing(convert))
}

test "after any failure, running it again finishes the job" with scenarios {
  with_tool(() => {
    write_file("d/jp.yaml", "include: fees.yaml\ncurrency: JPY\nfee: 40\n")
    write_file("d/kw.yaml", "include: fees.yaml\ncurrency: KWD\nfee: 0.1\n")
    simulate(() => _ = run_command(convert))
    expect run_command(convert).exit_code == 0
    expect read_file("d/fees.yaml") == converted_fees
    expect read_file("d/jp.yaml") == "include: fees.yaml\ncurrency: JPY\nfee_minor: 40\n"
    expect read_file("d/kw.yaml") == "include: fees.yaml\ncurrency: KWD\nfee_minor: 100\n"
  })
}
