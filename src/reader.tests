// Shows a node on one line, with each scalar in angle brackets.
fn outline(read: Tree, id: Id) -> Text {
  match read.nodes[id].value {
    :scalar(scalar) => "{scalar.tag else ""}<{scalar.text}>"
    :list(items) => "[{items.map(item => outline(read, item)).join(" ")}]"
    :mapping(mapping) => {
      entries = mapping.entries.map(entry => "{read.text(entry.key)}={outline(read, entry.value)}")
      "({entries.join(" ")})"
    }
  }
}

// The file's documents, or else the error's message.
fn shown(name: Str, text: Str) -> Text {
  var read = Tree {}
  file = read_file(edit read, name, text) catch e { return e.message }
  read.files[file].roots.map(root => outline(read, root)).join(" --- ")
}

fn json(text: Str) -> Text { shown("a.json", text) }

test "JSON keeps its numbers as they were written" {
  expect json(`{"a": [1.50, -2e3, null], "b": {}, "c":[]}`)
    == "(a=[<1.50> <-2e3> <null>] b=() c=[])"
  expect json("\u{feff}\t7\r\n") == "<7>"
  expect json(" ") == ""
}

test "JSON may have comments and a comma at the end" {
  expect json("// one\n\{\"a\": /* two */ 1, // three\n\"b\": [2,],}") == "(a=<1> b=[<2>])"
}

test "escapes are read" {
  expect json(`["f\u0065e", "a\/b", "\"\\", "é\n"]`) == `[<fee> <a/b> <"\> <é\n>]`
}

test "a scalar's span is inside its quotes" {
  var read = Tree {}
  text = `{"é": "1.5", "b": 20}`
  _ = read_file(edit read, "a.json", text)
  spans =
    read.nodes.filter(node => node.value is :scalar(_)).map(node => text[node.start..node.end])
  expect spans.join("|") == "é|1.5|b|20"
}

test "damaged JSON is refused with its line" {
  expect json("\{\n\"fee\": 1,250.00}") == "a.json:2: expected a colon after 250.00"
  expect json("[1 2]") == "a.json:1: expected a comma or ]"
  expect json("[1,") == "a.json:1: expected a value"
  expect json("[\"a]\n") == "a.json:1: this quote never ends"
  expect json("1 /*") == "a.json:1: this comment never ends"
  expect json("1\n2") == "a.json:2: expected the end of the file"
  expect json("[".repeat(5000)) == "a.json:1: this is nested more than 200 deep"
}

fn yaml(text: Str) -> Text { shown("a.yaml", text) }

test "YAML nests by indentation" {
  expect yaml("a:\n  b: 1.50 # note\n\n  c:\nd: x y") == "(a=(b=<1.50> c=<>) d=<x y>)"
  expect yaml("a:\n- 1\n-\n- b: 2\n  c: 3\n- - 4\n  - 5\nd: 6\n")
    == "(a=[<1> <> (b=<2> c=<3>) [<4> <5>]] d=<6>)"
  expect yaml("\u{feff}a: 1\r\nb:\r\n  - -2\r\n") == "(a=<1> b=[<-2>])"
  expect yaml("\"a b\" : 'it''s'\n'c': \"1\"") == "(a b=<it's> c=<1>)"
  expect yaml("# nothing\n") == ""
}

test "YAML has brackets too" {
  expect yaml("a: \{b: 1.5, c: [x y, 'z'], d: , \"e\":2} # note")
    == "(a=(b=<1.5> c=[<x y> <z>] d=<> e=<2>))"
  expect yaml("a: [\n  1, # one\n  2\n]\nb: 3") == "(a=[<1> <2>] b=<3>)"
}

test "what only looks like a key is text" {
  expect yaml("a: http://x/y#z\nb: 1,000 # fee: 1") == "(a=<http://x/y#z> b=<1,000>)"
  expect yaml("a: |\n  fee: 1\n\n  # x\nb: 2") == "(a=<|\n  fee: 1\n\n  # x> b=<2>)"
  expect yaml("a: \"x\n  fee: 1\"\nb: 2") == "(a=<x\n  fee: 1> b=<2>)"
  expect yaml("a: 1\n  - 2\nb: 3") == "(a=<1\n  - 2> b=<3>)"
}

test "a file may have several documents" {
  expect yaml("%YAML 1.2\n---\na: 1\n--- [2]\n...\n---\n") == "(a=<1>) --- [<2>] --- <>"
}

test "damaged or unusual YAML is refused with its line" {
  expect yaml("a:\n    b: 1\n  c: 2") == "a.yaml:3: this doesn't line up with what comes before it"
  expect yaml("a: 1\n  b: 2") == "a.yaml:2: expected the end of the line"
  expect yaml("a: b: 1") == "a.yaml:1: a block has to start on its own line"
  expect yaml("a: 1\nb\n") == "a.yaml:2: expected a key and a colon"
  expect yaml("a:\n\tb: 1") == "a.yaml:2: YAML can't be indented with tabs"
  expect yaml("? a\n: 1") == "a.yaml:1: expected a value"
  expect yaml("a: \{fee: 1,250.00}") == "a.yaml:1: expected a colon after 250.00"
  expect yaml("# x\rfee: 1") == "a.yaml:1: a line has to end in LF or CR LF"
  expect yaml("- ".repeat(5000)) == "a.yaml:1: this is nested more than 200 deep"
}

test "an alias is the same node as its anchor" {
  var read = Tree {}
  _ = read_file(edit read, "a.yaml", "- &a 1\n- *a\n- [&a 2, *a]\n- &b\n  c: *a\n- *b")
  expect read.nodes.count(node => node.value is :scalar(_)) == 3
  expect outline(read, read.files[0].roots[0]) == "[<1> <1> [<2> <2>] (c=<2>) (c=<2>)]"
}

test "a scalar keeps its tag" {
  expect yaml("a: !include b.yaml\nc: [&x !!str 1]") == "(a=!include<b.yaml> c=[!!str<1>])"
}

test "anchors and tags that can't be followed are refused" {
  expect yaml("a: *b") == "a.yaml:1: *b has no anchor that ends before it"
  expect yaml("a: &b 1\nc: &b [*b]") == "a.yaml:2: *b has no anchor that ends before it"
  expect yaml("&a 1\n--- *a") == "a.yaml:2: *a has no anchor that ends before it"
  expect yaml("- &a b: 1") == "a.yaml:1: a block has to start on its own line"
  expect yaml("- &a 1\n- !t *a") == "a.yaml:2: an alias can't have an anchor or a tag"
  expect yaml("a: !percent\n  fee: 1") == "a.yaml:2: !percent can only be put on a single value"
}

fn comments(name: Str, text: Str) -> Text {
  var read = Tree {}
  file = read_file(edit read, name, text)
  read.files[file].comments.map(span => text[span.start..span.end]).join("|")
}

test "each comment is noted once, and text that only looks like one isn't" {
  expect comments("a.yaml", "# 1\na: # 2\n# 3\nb: ['# x', y#z] # 4\nc: |\n  # x\n# 5")
    == "# 1|# 2|# 3|# 4|# 5"
  expect comments("a.json", `/* 1 *//* 2 */ ["// x"] // 3`) == "/* 1 */|/* 2 */|// 3"
}

test "a comment is noted at the end of every kind of line" {
  sample = """
    %YAML 1.2
    ---
    a: &x
    - b: |
        text
      c: >-
        text
    -
    d: [
      1,
    ]
    e: !t 'x'
    f: *x
    ...
    """
  var lines = sample.lines().map(line => "{line}")
  at = each(0..lines.size)
  expected = if lines[at].trim() == "text" { "" } else { "# note" }
  lines[at] += each(" # note", "\t# note")
  expect comments("a.yaml", lines.join("\n")) == expected
}

test "a value is mentioned by its key, dash, bracket or alias, and a scalar by itself" {
  var read = Tree {}
  text = "a: &x 1\nb:\n- c: *x\n- [*x]"
  file = read_file(edit read, "a.yaml", text)
  mentions = read.files[file].mentions.map(mention => {
    key = if mention.key is some(id) { read.text(id) } else { "" }
    "{text[mention.at..mention.at + 1]} {key}{outline(read, mention.value)}"
  })

  expect mentions.join(", ")
    == "a a<1>, 1 <1>, b b[(c=<1>) [<1>]], - (c=<1>), c c<1>, * c<1>, - [<1>], [ [<1>], * <1>"
}

const pieces: List<Text> = [
  "a",
  "é",
  "1.5",
  ": ",
  ":",
  "- ",
  "\n",
  "\n  ",
  "\r\n",
  " ",
  "\t",
  "[",
  "]",
  "\{",
  "}",
  ",",
  "\"",
  "'",
  "\\",
  "#",
  "|",
  "---",
  "...",
  "&a ",
  "*a",
  "!t ",
  "/*",
  "//",
  "%",
  "\u{feff}",
]

test "no mix of syntax makes the reader panic or hang" (picks: List<u8>, is_json: Bool) {
  text = picks.map(pick => pieces[Int(pick) % pieces.size]).join("")
  _ = if is_json { json(text) } else { yaml(text) }
}
