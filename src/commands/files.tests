// Which files are read, and what stops a run.
import server/scenarios { read_file, run_command, write_file }
import ../main { convert, converted_fees, expect_report, fees, refused, with_tool }

test "hidden, excluded and other files are passed over, but a table among them is unharmed"
    with scenarios {
  with_tool(() => {
    write_file("d/fees.yaml", fees)
    for name in ["d/.git/a.yaml", "d/old/a.yaml", "d/a.txt"] { write_file(name, "[") }
    write_file("d/fees/table.yaml", "USD: 2")
    expect run_command("d -t d/fees/table.yaml --exclude old/").exit_code == 0
    expect read_file("d/fees/table.yaml") == "USD: 2"
    expect read_file("d/fees.yaml") == converted_fees
  })
}

test "a path to exclude has to be one below the folder" with scenarios {
  with_tool(() => {
    write_file("d/fees.yaml", fees)
    expect run_command("{convert} --exclude d/fees.yaml")
      == refused("--exclude d/fees.yaml matches nothing. Give its path from inside the folder.")
    expect read_file("d/fees.yaml") == fees
  })
}

test "however a path to exclude is spelled, it's obeyed or refused" with scenarios {
  with_tool(() => {
    write_file("d/fees.yaml", fees)
    write_file("d/old/a.yaml", fees)
    start = each("", "./", "d/", "/", "../d/")
    path = each("old", "old/", "old/a.yaml", "old//", "Old", "old/a", "old/*", "a.yaml", ".", "")
    is_understood = start is "" | "./" and path is "old" | "old/" | "old/a.yaml"
    expect run_command("{convert} --exclude={start}{path}").exit_code
      == if is_understood { 0 } else { 2 }
    expect read_file("d/old/a.yaml") == fees
    expect read_file("d/fees.yaml") == if is_understood { converted_fees } else { fees }
  })
}

test "what's hidden or excluded already may be excluded again" with scenarios {
  with_tool(() => {
    write_file("d/fees.yaml", fees)
    for name in ["d/.git/a.yaml", "d/old/a.yaml"] { write_file(name, "[") }
    again = each("old", "old/a.yaml", ".git", ".git/a.yaml")
    expect run_command("{convert} --exclude old --exclude {again}").exit_code == 0
  })
}

test "an include of an excluded file stops the run, even with no extension" with scenarios {
  with_tool(() => {
    write_file("d/fees.yaml", "currency: USD\njapan: \{include: yen, fee: 50}")
    write_file("d/yen.yaml", "currency: JPY")
    expect run_command("{convert} --exclude yen.yaml")
      == refused("fees.yaml:2: yen isn't one of the files being read")
  })
}

test "an include's currency comes from the file that it names, or nothing changes" with scenarios {
  with_tool(() => {
    write_file("d/fees.yaml", fees)
    file = "yen.{each("yaml", "yml", "json")}"
    text = "currency: USD\njapan: \{include: {each("yen", "[yen]", "./yen", file)}, fee: 50}"
    write_file("d/shop/a.yaml", text)
    write_file("d/shop/{file}", `{"currency": "JPY"}`)
    has_namesake = each(false, true) and file != "yen.yaml"
    if has_namesake { write_file("d/shop/yen.yaml", "currency: KWD") }

    expect run_command("{convert} --exclude shop/{file}").exit_code == 2
    expect read_file("d/shop/a.yaml") == text
    is_clear = not has_namesake or text.contains(file)
    expect run_command(convert).exit_code == if is_clear { 0 } else { 2 }
    expect read_file("d/shop/a.yaml")
      == if is_clear { text.replace("fee", "fee_minor") } else { text }
  })
}

test "bad input stops the run before anything changes" with scenarios {
  with_tool(() => {
    write_file("d/fees.yaml", fees)
    expect run_command("d -t x") == refused("x: no such file or folder")
    expect run_command("x -t t.yaml") == refused("x: no such file or folder")
    expect run_command("d/fees.yaml -t t.yaml")
      == refused("name a whole folder, so that every use of a shared amount is seen")
    write_file("d/z.json", "[1,\n")
    expect run_command(convert) == refused("z.json:2: expected a value")
    expect read_file("d/fees.yaml") == fees
  })
}

test "a fee is shared by a market whose include comes through <<" with scenarios {
  with_tool(() => {
    write_file("d/base.yaml", "card: \{fee: 1.00}\n")
    write_file(
      "d/m.yaml",
      """
        us: &us \{include: base.yaml, currency: USD}
        jp: \{<<: *us, currency: JPY, card: \{percent: 3.6}}

        """,
    )
    expect_report(convert, 1, [
      "base.yaml:1: fee: 1.00 is left, because it's shared under USD (m.yaml:1) and JPY (m.yaml:2)",
      "Converted 0 amounts in 0 files, leaving 1 to look at.",
    ])
  })
}

test "a circle of includes stops the run" with scenarios {
  with_tool(() => {
    text = "{fees}include: b.yaml\n"
    write_file("d/a.yaml", text)
    write_file("d/b.yaml", "card: !include a.yaml\n")
    expect run_command(convert) == refused("b.yaml:1: a.yaml ends up including itself")
    expect read_file("d/a.yaml") == text
    expect read_file("d/b.yaml") == "card: !include a.yaml\n"
  })
}
