// Tries the whole conversion on generated files, with a comment drawn for each place where one can
// stand. The model knows what each comment means from how it was drawn, and never reads its text.
import ./runs

// `parts` is how many of them make a whole.
table Word | text: Str       | is_minor: Bool | parts: Int {
  sign     | "%"             | false          | 100
  percent  | "Percentage"    | false          | 100
  permille | "permille"      | false          | 1000
  bps      | "bps"           | false          | 10_000
  factor   | "factor"        | false          | 1
  exchange | "exchange rate" | false          | 1
  cents    | "cents"         | true           | 1
  minor    | "minor units"   | true           | 1
}

table Figure | text: Str | hundredths: Int {
  five       | "5"       | 500
  padded     | "5.00"    | 500
  twentieth  | "0.05"    | 5
  negative   | "-0.5"    | 50
  fifty      | "50"      | 5000
  hundreds   | "500"     | 50_000
}

table Sentence | before: Str   | after: Str {
  ending       | "this is "    | ""
  bracketed    | "as agreed (" | ") in 2024"
  long         | "a recent change, which we agreed with the bank at the second of our meetings in May: " | "."
}

data Comment { word: Word, figure: Figure?, sentence: Sentence, is_loud: Bool }

// `apart` has a blank line after it. `above` has another comment after it, which says nothing.
data Comments { apart: Comment?, above: Comment?, beside: Comment? }

data Line { figure: Figure, comments: Comments }

// The comments on a `---` line, and one between it and the document's first entry.
data Document { comments: Comments, below: Comment? }

// In YAML, any parent but the first may start a new document.
data Parent { document: Document?, comments: Comments, lines: [Line; 2] }
type Syntax = yaml | yaml_list | json
data Sketch { syntax: Syntax, is_crlf: Bool, heading: Comment?, parents: [Parent; 3] }

const keys: List<Text> = ["price", "fixed_fee"]

fn is_about(drawn: Comment?, number: Figure, is_minor: Bool) -> Bool {
  comment = drawn else return false
  if comment.word.is_minor != is_minor { return false }
  figure = comment.figure else return true
  [number.hundredths, number.hundredths * comment.word.parts].has(figure.hundredths)
}

fn Sketch.why_left(self, document: Document?, parent: Parent, line: Line) -> Text? {
  own = [line.comments.above, line.comments.beside]
  var reaching: List<Comment?> = [
    own[0],
    own[1],
    parent.comments.above,
    parent.comments.beside,
    @heading,
  ]
  if document is some(later) {
    reaching += [later.comments.above, later.comments.beside, later.below]
  }

  if reaching.any(comment => is_about(comment, line.figure, is_minor: true)) {
    return "it may be in minor units already"
  }

  if own.any(comment => is_about(comment, line.figure, is_minor: false)) {
    return "it may be a percentage or a rate"
  }

  none
}

fn Sketch.comment(self, text: Str) -> Text {
  if @syntax is not :json { return "# {text}" }
  if text.size % 2 == 0 { "// {text}" } else { "/* {text} */" }
}

fn Sketch.worded(self, comment: Comment) -> Text {
  space = if comment.word is :sign { "" } else { " " }
  figure = if comment.figure is some(drawn) { drawn.text + space } else { "" }
  text = "{comment.sentence.before}{figure}{comment.word.text}{comment.sentence.after}"
  @comment(if comment.is_loud { text.upper_ascii() } else { text })
}

fn Sketch.commented(self, line: Str, comments: Comments) -> List<Text> {
  var lines = List<Text>()
  if comments.apart is some(apart) { lines += [@worded(apart), ""] }
  if comments.above is some(above) { lines += [@worded(above), @comment("see the contract")] }
  lines.push(if comments.beside is some(beside) { "{line}  {@worded(beside)}" } else { line })
  lines
}

// Returns the file, and what has to be reported of the amounts that are left.
fn Sketch.write(self, is_converted: Bool) -> (Text, List<Text>) {
  is_json = @syntax is :json
  var lines = List<Text>(), left = List<Text>()
  if @heading is some(heading) { lines += [@worded(heading), ""] }
  lines += if is_json { [`{`, `"currency": "USD",`] } else { ["---", "currency: USD"] }
  if @syntax is :yaml_list { lines.push("cases:") }
  var document: Document? = none
  for index, parent in @parents {
    if index > 0 and not is_json and parent.document is some(later) {
      document = later
      lines += @commented("---", later.comments)
      if later.below is some(below) { lines += ["", @worded(below), ""] }
      lines.push("currency: USD")
      if @syntax is :yaml_list { lines.push("cases:") }
    }

    opening = match @syntax {
      :yaml => "part{index}:"
      :yaml_list => "- name: a"
      :json => "\"part{index}\": \{"
    }

    lines += @commented(opening, parent.comments)
    for at, line in parent.lines {
      why = @why_left(document, parent, line)
      var key = keys[at], number = "{line.figure.text}"
      if is_converted and why is none {
        key += "_minor"
        number = "{if line.figure is :negative { "-" } else { "" }}{line.figure.hundredths}"
      }

      entry = if is_json { "  \"{key}\": {number}," } else { "  {key}: {number}" }
      lines += @commented(entry, line.comments)
      if why is some(reason) {
        left.push("{@name()}:{lines.size}: {key}: {number} is left, because {reason}")
      }
    }

    if is_json { lines.push("},") }
  }

  if is_json { lines.push("}") }
  (lines.join(if @is_crlf { "\r\n" } else { "\n" }), left)
}

fn Sketch.name(self) -> Text {
  if @syntax is :json { "a.json" } else { "a.yaml" }
}

// Returns the same two things, from the program.
fn convert(name: Str, text: Str) -> (Text, List<Text>) {
  ran = runs.run([(name, text)], listed: "USD: 2")
  (ran.texts()[0], ran.lines.filter(line => not line.contains(" -> ")))
}

test "just the amounts that a comment marks are left and reported, on every run" (sketch: Sketch) {
  (before, _) = sketch.write(is_converted: false)
  expected = sketch.write(is_converted: true)
  expect convert(sketch.name(), before) == expected
  expect convert(sketch.name(), expected.0) == expected
}
