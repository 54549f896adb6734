fn answers_in(text: Str, name: Str = "ans.yaml") -> List<Answer> {
  read(name, text, places.read_table("t.yaml", "\{USD: 2, JPY: 0}"))
}

test "an answer has the line where it starts, in YAML or JSON" {
  (name, text) = each(
    (
      "a.yaml",
      "# Mine\n- \{file: ., currency: usd}\n-\n  file: t\n  at: '*.0'\n  currency: example",
    ),
    ("a.yaml", "[\n\{file: ., currency: USD},\n\{file: t, at: '*.0',\ncurrency: example}]"),
    (
      "a.json",
      """
        [
          \{"file": ".", "currency": "USD"},
          \{
            "currency": "example", "at": "*.0", "file": "t"
          }
        ]
        """,
    ),
  )
  expect answers_in(text, name) == [
    Answer { position: "{name}:2", file: ".", at: none, meant: :code("USD") },
    Answer { position: "{name}:3", file: "t", at: "*.0", meant: :example },
  ]
}

test "the answers have to be a list, which may be empty" {
  expect answers_in("[]").is_empty()
  expect answers_in(
    each("", "# none", "null", "\{file: ., currency: USD}", "[]\n---\n[]")
  ) fails BadInput { message: "ans.yaml: expected a list of answers" }
}

test "a faulty answer is refused with its place" {
  (item, problem) = each(
    ("", "expected an answer, with `file` and `currency`"),
    ("[a, USD]", "expected an answer, with `file` and `currency`"),
    ("currency: USD", "`file` is missing"),
    ("file: a", "`currency` is missing"),
    ("file: a\n  path: b", "an answer has `file`, `at` and `currency`, but no `path`"),
    ("file: a\n  file: b", "`file` is given twice"),
    ("file: [a]", "`file` has to be plain text"),
    ("at:", "`at` has to be plain text"),
    ("currency: !env USD", "`currency` has to be plain text"),
    ("file: a\n  currency: CHF", "CHF isn't in the table"),
  )
  message = "{answers_in("- \{file: ., currency: USD}\n- {item}").size}" catch e { e.message }
  expect message == "ans.yaml:2: {problem}"
}
