// Helpers that run the whole conversion with answers.
import ./answers
import ./includes
import ./names
import ./places
import ./plan
import ./reader
import ./report
import ./rewrite
import ./trace
import ./tree { Tree }

// The files after a run, by their names, and its report.
pub data Run { files: List<(Text, Text)>, lines: List<Text> }

// Each answer is written as "FILE CURRENCY" or "FILE AT CURRENCY".
pub fn run(files: [(Text, Text)], said: [Text], ignored: [Text] = []) -> Run {
  var read = Tree {}
  for (name, text) in files { _ = reader.read_file(edit read, name, text) }
  includes.link(edit read)
  table = places.read_table("t.yaml", "\{USD: 2, EUR: 2, JPY: 0, KWD: 3}")
  vocabulary = names.vocabulary(table, [], ignored)
  given = answers.read("ans.yaml", "[{said.map(each => spelled_out(each)).join(",\n")}]", table)
  traced = trace.trace(read, vocabulary, given)
  planned = plan.make(read, vocabulary, traced)
  var after = copy files
  for (file, text) in rewrite.rewritten(read, planned) { after[Int(file)].1 = text }
  Run { files: after, lines: report.make(read, traced, planned).lines }
}

fn spelled_out(answer: Str) -> Text {
  match answer.split(' ').list() {
    [file, currency] => "\{file: {file}, currency: {currency}}"
    [file, at, currency] => "\{file: {file}, at: '{at}', currency: {currency}}"
    else => panic("a test's answer has two or three words")
  }
}

// The amounts that were converted, each with its currency, as in "1=USD 2=JPY".
pub fn Run.converted(self) -> Text {
  changes = @lines.filter(line => line.contains(" -> "))
  changes
    .map(line => {
      words = line.words().list()
      "{words[2]}={words[words.size - 2]}"
    })
    .join(" ")
}

// The same, for the files a.yaml, b.yaml and so on.
pub fn outcome(texts: [Text], said: [Text], ignored: [Text] = []) -> Text {
  files = List.filled_by(texts.size, at => ("{"abcd"[at..at + 1]}.yaml", texts[at]))
  run(files, said, ignored).converted()
}
