import ./reader

// Links the first file's root, and shows the names of the files that it takes in. Or else shows the
// error's message.
fn linked(files: [(Str, Str)]) -> Text {
  var read = Tree {}
  for (name, text) in files { _ = reader.read_file(edit read, name, text) }
  link(edit read) catch e { return e.message }
  :mapping(root) = read.nodes[read.files[0].roots[0]].value else panic("the test has a mapping")
  taken = root.included + root.entries.flat_map(entry => read.items(entry.value))
  taken.map(id => read.files[read.nodes[id].file].name).join(" ")
}

fn linked_in(text: Str) -> Text {
  linked([("a/main.yaml", text), ("a/b.yaml", "x: 1"), ("c.json", "\{}"), ("a/empty.yml", "")])
}

test "an include is relative to its own file" {
  expect linked_in("{each("include", "extends", "$ref")}: {each("b.yaml", "./b", "../a/b.yaml")}")
    == "a/b.yaml"
  expect linked_in("includes: [b, ../c.json]") == "a/b.yaml c.json"
  expect linked_in("x: !include b.yaml\ny: [!include ../c.json]") == "a/b.yaml c.json"
}

test "words that name no file are just data" {
  expect linked_in("includes: [support, \{os: linux}]") == "a/main.yaml a/main.yaml"
}

test "an include that can't be followed is refused" {
  path = each("c.json", "../../c.json", "/c.json", "b.toml", "b.yaml#/x", "$BASE")
  expect linked_in("include: {path}") == "a/main.yaml:1: {path} isn't one of the files being read"
  expect linked_in("include: [b, typo]") == "a/main.yaml:1: typo isn't one of the files being read"
  expect linked_in("include: [\{file: b.yaml}]") == "a/main.yaml:1: expected the name of a file"
  expect linked([("a.yaml", "include: b"), ("b.yaml", "\{}"), ("b.json", "\{}")])
    == "a.yaml:1: b could be more than one file"
  expect linked_in("include: empty.yml") == "a/main.yaml:1: empty.yml has to hold one document"
  expect linked_in("x: !load b.yaml")
    == "a/main.yaml:1: !load may include a file, but only !include can be followed"
}

test "what doesn't end in a name isn't the file that's named like a folder" {
  path = each("", "''", ".", "../a/", "b/..")
  expect linked([("a/main.yaml", "include: {path}"), ("a.yaml", "x: 1")])
    == if path is "" | "''" {
      "a/main.yaml"
    } else {
      "a/main.yaml:1: {path} isn't one of the files being read"
    }
}

test "a circle of includes is refused" {
  expect linked([("a.yaml", "include: b.yaml"), ("b.yaml", "x: !include a.yaml")])
    == "b.yaml:1: a.yaml ends up including itself"
}

fn chain(length: Int) -> Text {
  files = List.filled_by(
    length,
    at => ("f{at}.yaml", if at + 1 < length { "include: f{at + 1}" } else { "x: 1" }),
  )
  linked(files.map(((name, text)) => (name[..], text[..])))
}

test "a chain of includes may be 200 deep" {
  expect chain(200) == "f1.yaml"
  expect chain(201) == "f0.yaml: includes go too deep to follow"
}
