// Shows a node on one line, with each scalar in angle brackets.
fn outline(read: Tree, id: Id) -> Text {
  match read.nodes[id].value {
    :scalar(scalar) => "{scalar.tag else ""}<{scalar.text}>"
    :list(items) => "[{items.map(item => outline(read, item)).join(" ")}]"
    :mapping(mapping) => {
      entries = mapping.entries.map(entry => "{read.text(entry.key)}={outline(read, entry.value)}")
      "({entries.join(" ")})"
    }
  }
}

// The file's documents, or else the error's message.
fn shown(name: Str, text: Str) -> Text {
  var read = Tree {}
  file = read_file(edit read, name, text) catch e { return e.message }
  read.files[file].roots.map(root => outline(read, root)).join(" --- ")
}

fn json(text: Str) -> Text { shown("a.json", text) }

test "JSON keeps its numbers as they were written" {
  expect json(`{"a": [1.50, -2e3, null], "b": {}, "c":[]}`)
    == "(a=[<1.50> <-2e3> <null>] b=() c=[])"
  expect json("\u{feff}\t7\r\n") == "<7>"
  expect json(" ") == ""
}

test "JSON may have comments and a comma at the end" {
  expect json("// one\n\{\"a\": /* two */ 1, // three\n\"b\": [2,],}") == "(a=<1> b=[<2>])"
}

test "escapes are read" {
  expect json(`["f\u0065e", "a\/b", "\"\\", "é\n"]`) == `[<fee> <a/b> <"\> <é\n>]`
}

test "a scalar's span is inside its quotes" {
  var read = Tree {}
  text = `{"é": "1.5", "b": 20}`
  _ = read_file(edit read, "a.json", text)
  spans =
    read.nodes.filter(node => node.value is :scalar(_)).map(node => text[node.start..node.end])
  expect spans.join("|") == "é|1.5|b|20"
}

test "damaged JSON is refused with its line" {
  expect json("\{\n\"fee\": 1,250.00}") == "a.json:2: expected a colon after 250.00"
  expect json("[1 2]") == "a.json:1: expected a comma or ]"
  expect json("[1,") == "a.json:1: expected a value"
  expect json("[\"a]\n") == "a.json:1: this quote never ends"
  expect json("1 /*") == "a.json:1: this comment never ends"
  expect json("1\n2") == "a.json:2: expected the end of the file"
  expect json("[".repeat(5000)) == "a.json:1: this is nested more than 200 deep"
}
