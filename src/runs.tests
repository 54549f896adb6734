// Converts files that are held in memory, by the same steps as main, for any test to use.
import ./answers
import ./folder
import ./includes
import ./names
import ./places
import ./plan
import ./reader
import ./report
import ./rewrite
import ./trace
import ./tree { Tree }

// The files after a run, by their names, and its report.
pub data Run { files: List<(Text, Text)>, lines: List<Text> }

// Each answer is written as "FILE CURRENCY" or "FILE AT CURRENCY". `listed` is the table.
pub fn run(
  files: [(Text, Text)],
  said: [Text] = [],
  ignored: [Text] = [],
  only: [Text] = [],
  amounts: [Text] = [],
  listed: Str = "\{USD: 2, EUR: 2, JPY: 0, KWD: 3}",
) -> Run {
  var read = Tree {}
  for (name, text) in files { _ = reader.read_file(edit read, name, text) }
  includes.link(edit read)
  table = places.read_table("t.yaml", listed)
  vocabulary = names.vocabulary(table, amounts, ignored)
  given = answers.read("ans.yaml", "[{said.map(each => spelled_out(each)).join(",\n")}]", table)
  traced = trace.trace(read, vocabulary, given)
  chosen = folder.choose(read, only)
  planned = plan.narrowed(read, traced, plan.make(read, vocabulary, traced), chosen)
  var after = copy files
  for (file, text) in rewrite.rewritten(read, planned) { after[Int(file)].1 = text }
  Run { files: after, lines: report.make(read, traced, planned, chosen).lines }
}

fn spelled_out(answer: Str) -> Text {
  match answer.split(' ').list() {
    [file, currency] => "\{file: {file}, currency: {currency}}"
    [file, at, currency] => "\{file: {file}, at: '{at}', currency: {currency}}"
    else => panic("a test's answer has two or three words")
  }
}

pub fn Run.texts(self) -> List<Text> { @files.map(file => file.1) }

// The amounts that were converted, each with its currency, as in "1=USD 2=JPY".
pub fn Run.converted(self) -> Text {
  changes = @lines.filter(line => line.contains(" -> "))
  changes
    .map(line => {
      words = line.words().list()
      "{words[2]}={words[words.size - 2]}"
    })
    .join(" ")
}

// The same, for the files a.yaml, b.yaml and so on.
pub fn outcome(texts: [Text], said: [Text], ignored: [Text] = []) -> Text {
  run(lettered(texts), said, ignored).converted()
}

// Names the texts a.yaml, b.yaml and so on.
pub fn lettered(texts: [Text], extension: Str = "yaml") -> List<(Text, Text)> {
  List.filled_by(texts.size, at => ("{"abcd"[at..at + 1]}.{extension}", texts[at]))
}
