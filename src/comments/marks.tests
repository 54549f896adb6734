fn unit(comment: Str, number: Str = "7") -> Unit {
  read(comment).unit_for(:number(written.Number { digits: number }))
}

test "every known word is a mark, anywhere and in either case" {
  for word in words.percent { expect unit("# it's a {word.upper_ascii()}, mind") == :ratio }
  for word in words.minor { expect unit("# in “{word}”—not dollars") == :minor }
  expect unit(each("(%)", "PerCent", "the EUR Exchange  Rate", "exchange-rates", "in basis points"))
    == :ratio
  expect unit("# the exchange\n  # rate") == :ratio
}

test "a mark is a whole word" {
  expect read(each("", "recent", "reCent", "percentile", "minority", "centésimo")).is_empty()
  expect read(each("our flat rate", "in exchange for a rate", "exchange rated")).is_empty()
}

test "a mark after a figure is about that figure, by value and without sign" {
  expect unit(
    each("5%", "5.0 %", "5\u{a0}%", "-05 pct", "a,5%"),
    each("5", "-5.00", "0.05", "+.050"),
  ) == :ratio
  expect unit("5%", each("50", "0.5", "500", "0.0005", "0")) == :major
  expect unit(each("25 bps", "25bp", "25 basis points"), each("25", "0.0025")) == :ratio
  expect unit(each("25 bps", "25 factor", "25 exchange rate", "25 cents"), "0.25") == :major
  expect unit(".5%", each("0.5", "0.005")) == :ratio
  expect unit("0%", "0.00") == :ratio
  expect unit("1{"0".repeat(50)} cents", "1{"0".repeat(50)}.0") == :minor
}

test "each mark has its own figure" {
  expect unit("2.9% + 30 cents", "0.66") == :major
  expect unit("2.9% + 30 cents", "0.029") == :ratio
  expect unit("2.9%,30 cents", "30") == :minor
  expect unit("5%, as a percentage") == :ratio
}

test "a comma in a figure is read both ways" {
  expect unit("2,9%", "2.9") == :ratio
  expect unit("1,250 cents", "1250") == :minor
  expect unit(each("1,250 cents", "1,250,000 cents"), "12.50") == :major
}

test "a mark with no figure straight before it is about any number" {
  expect unit(each("in 2024. Percent", "in 2024, percent", "tier2 percent", "1.2.3%", "5 - pct"))
    == :ratio
  expect unit("# since 2024\n# percent of it") == :ratio
}

test "only a space joins a figure to its mark" {
  gap = Char(u8(each(0..128)))
  expect unit("2024{gap} percent") == if gap is ' ' | '\t' | '0'..='9' { :major } else { :ratio }
}

test "no text makes it panic" (comment: Text) { _ = unit(comment) }
