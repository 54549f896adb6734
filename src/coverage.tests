import ./runs { outcome, run }

test "`file` is a file or a folder, by whole names" {
  files: List<(Text, Text)> = [
    ("eu.yaml", "fee: 1"),
    ("eu/a.yaml", "fee: 2"),
    ("eu/de/a.yaml", "fee: 3\n---\nfee: 4"),
    ("europe/a.yaml", "fee: 5"),
  ]
  (file, expected) = each(
    (".", "1=USD 2=USD 3=USD 4=USD 5=USD"),
    ("./", "1=USD 2=USD 3=USD 4=USD 5=USD"),
    ("eu", "2=USD 3=USD 4=USD"),
    ("./eu/de/", "3=USD 4=USD"),
    ("eu.yaml", "1=USD"),
  )
  expect run(files, ["{file} USD"]).converted() == expected
  expect run(files, ["{each("''", "/", "e", "de", "a.yaml", "..", "'*'")} USD"]) fails _
}

test "`at` is a path of exact keys and items from the top" {
  text = "a: \{fee: 1, b: [\{fee: 2}, \{fees: [3]}]}\nb: \{0: \{fee: 4}}\nb.c: \{fee: \{all: 5}}"
  (at, expected) = each(
    ("a", "1=USD 2=USD 3=USD"),
    ("a.fee", "1=USD"),
    ("a.b.1", "3=USD"),
    ("a.b.1.fees.0", "3=USD"),
    ("a.*.*.fee", "2=USD"),
    ("b", "4=USD"),
    ("b.0", "4=USD"),
    ("b.c.fee.all", "5=USD"),
    ("*.fee", "1=USD 5=USD"),
  )
  expect outcome([text], ["a.yaml {at} USD"]) == expected
  wrong = each("", "A", "fee", "a.", "a.b.2", "a.b.01", "a.fee.*", "a.fee_minor", "a.f*")
  expect outcome([text], ["a.yaml {wrong} USD"]) fails _
}

test "an answer with nothing to settle is fine" {
  text = "name: x\nfee: null\nunitPriceMinor: [5]\ncost: 1 JPY\nnone: \{}"
  at = each("name", "fee", "unitPrice.0", "unitPriceMinor", "cost", "none")
  expect outcome([text, "other: x"], [". {at} USD"]) == "1=JPY"
}

test "an answer covers what's included, aliased or merged below its place" {
  link = each("*t", "\{<<: *t}", "!include b", "\{include: b}", "\{<<: !include b}")
  number = if link.has('*') { 1 } else { 2 }
  texts: List<Text> = ["defaults: &t \{card: \{fee: 1}}\nus: {link}", "card: \{fee: 2}"]
  expect outcome(texts, ["a.yaml {each("us", "us.card", "us.*.fee")} USD"]) == "{number}=USD"
}

test "each use of a shared amount needs its own answer" {
  files: List<(Text, Text)> = [("a.yaml", "us: &a \{fee: 1}\njp: {each("*a", "\{<<: *a}")}")]
  left = "a.yaml:1: fee: 1 is left, because it's shared under USD (ans.yaml:1) and"
  expect run(files, [". {each("us", "us.fee", "jp", "jp.fee")} USD"]).lines
    == ["{left} under no currency"]
  expect run(files, [". us USD", ". jp JPY"]).lines == ["{left} JPY (ans.yaml:2)"]
  expect run(files, [". jp USD", ". USD"]).lines
    == ["a.yaml:1: fee: 1 -> fee_minor: 100, in USD (ans.yaml:1)"]
}

test "a template needs no answer, and takes none that its uses don't" {
  text = "defaults: \{fee: &a 1}\nus: \{cost: *a}"
  expect outcome([text], [". us USD"]) == "1=USD 1=USD"
  expect outcome([text], [". defaults JPY", ". us USD"]) == "1=USD 1=USD"
  expect outcome(["currency: USD\ninclude: b", "fee: 1"], ["b.yaml JPY", ". EUR"]) == "1=USD"
}

test "an answered amount changes with the one that it overrides, or neither does" {
  texts: List<Text> = ["include: b\nfee: 1", "fee: 2"]
  expect outcome(texts, ["a.yaml USD"]) == ""
  expect outcome(texts, ["a.yaml USD", "b.yaml JPY"]) == "1=USD 2=JPY"
}

test "an answer gets a number that looks like money reported, but makes it no amount" {
  expect run([("a.yaml", "{each("deposit", "max")}: 1.50\nstatus: 200")], [". USD"]).lines is [line]
    and line.contains("it may be an amount")
}

const ways_to_include: List<Text> = [
  "include: FILE",
  "<<: !include FILE",
  "<<: \{include: FILE}",
  "x: !include FILE",
  "x: [!include FILE]",
  "!include FILE",
  "include: FILE\ncard: \{note: x}",
]

test "an answer for an included file covers the uses that come through it" {
  texts: List<Text> = [
    each(ways_to_include).replace("FILE", "b"),
    each(ways_to_include).replace("FILE", "c"),
    "card: \{fee: 1}",
  ]
  expect outcome(texts, ["{each("a.yaml", "b.yaml", "c.yaml", "c.yaml card.fee")} USD"]) == "1=USD"
}

test "it covers no use that goes around that file" {
  texts: List<Text> = [
    "include: b",
    each(ways_to_include).replace("FILE", "c"),
    "card: \{fee: 1}",
    each(ways_to_include).replace("FILE", "c"),
  ]
  expect outcome(texts, ["b.yaml USD"]) == ""
  expect outcome(texts, ["b.yaml USD", "d.yaml JPY"]) == ""
  expect outcome(texts, ["b.yaml USD", "d.yaml USD"]) == "1=USD"
}

test "nor what's only merged with that file's amounts, or overridden on the way from it" {
  texts: List<Text> = ["include: b\ncard: \{visa: \{fee: 1}}", "card: \{visa: \{cost: 2}}"]
  expect outcome(texts, ["{each("b.yaml", "b.yaml card", "b.yaml card.visa.*")} USD"]) == "2=USD"
  expect outcome(texts, ["a.yaml card.visa.cost USD"]) == "2=USD"
  expect outcome(
    ["include: [b, d]", "include: c\nfee: 1", "include: d", "fee: 2"],
    ["b.yaml USD", "c.yaml USD"],
  ) == ""
}
