// Runs that overlap, are cut short or meet an edit.
import sim
import server/scenarios {
  check_all_or_nothing, check_concurrent, read_file, run_command, write_file,
}
import ../main { convert, converted_fees, dollar_fees, fees, with_tool }

test "two runs at once act as if one ran after the other" with scenarios {
  with_tool(() => {
    write_file("d/fees.yaml", fees)
    write_file("d/more.yaml", fees)
    check_concurrent(convert, each(convert, "{convert} -n"))
  })
}

test "a file that's edited during the run isn't overwritten" with scenarios {
  with_tool(() => {
    var outcomes = List<Text>()
    for operation in 1..=100 {
      write_file("d/fees.yaml", fees)
      (ran, edited) = sim.pause_at_file_operation(
        operation,
        1m,
        () => run_command(convert),
        _ => write_file("d/fees.yaml", "currency: USD\nfee: 0.45\n"),
      )
      if edited is none { break }
      outcomes.push("{ran.exit_code} {(read_file("d/fees.yaml") else "").lines()[1]}")
    }

    // The edit comes before the file is read, while the run decides, during the save that follows
    // its last look at the file, or after that. The third is the gap that README.md names.
    outcomes.dedup()
    expect outcomes == ["0 fee_minor: 45", "3 fee: 0.45", "0 fee_minor: 30", "0 fee: 0.45"]
  })
}

test "whatever fails, a file is the old one or the new one" with scenarios {
  with_tool(() => {
    write_file("d/fees.yaml", fees)
    check_all_or_nothing(convert)
  })
}

test "after any failure, running it again finishes the job" with scenarios {
  with_tool(() => {
    write_file("d/fees.yaml", fees)
    write_file("d/jp.yaml", "include: fees.yaml\ncurrency: JPY\nfee: 40\n")
    write_file("d/kw.yaml", "include: fees.yaml\ncurrency: KWD\nfee: 0.1\n")
    simulate(() => _ = run_command(convert))
    expect run_command(convert).exit_code == 0
    expect read_file("d/fees.yaml") == converted_fees
    expect read_file("d/jp.yaml") == "include: fees.yaml\ncurrency: JPY\nfee_minor: 40\n"
    expect read_file("d/kw.yaml") == "include: fees.yaml\ncurrency: KWD\nfee_minor: 100\n"
  })
}

test "two runs with --only at once act as if one ran after the other" with scenarios {
  with_tool(() => {
    write_file("d/fees.yaml", fees)
    write_file("d/jp.yaml", "include: fees.yaml\ncurrency: JPY\nfee: 40\ncost: 5\n")
    check_concurrent("{convert} --only jp.yaml", "{convert} --only {each("fees.yaml", ".")}")
  })
}

test "whatever fails, a file that isn't chosen stays, and the next run finishes" with scenarios {
  with_tool(() => {
    write_file("d/fees.yaml", fees)
    write_file("d/jp.yaml", "include: fees.yaml\ncurrency: JPY\nfee: 40\n")
    write_file("d/us.yaml", dollar_fees)
    command = "{convert} --only fees.yaml --only jp.yaml"
    simulate(() => _ = run_command(command))
    expect run_command(command).exit_code == 0
    expect read_file("d/fees.yaml") == converted_fees
    expect read_file("d/jp.yaml") == "include: fees.yaml\ncurrency: JPY\nfee_minor: 40\n"
    expect read_file("d/us.yaml") == dollar_fees
  })
}
