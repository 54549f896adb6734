// Follows the answers' paths on the way down from a document. They cover a way of reaching a node
// and not the node itself, so each use of a shared amount has answers of its own.
import ./answers { Answer, Meant }
import ./folder
import ./merging { Merged }
import ./names
import ./tree { Id, Tree }

// Numbers a `file` with the first few keys of an `at`. Answers that begin alike share a number, so
// thousands of them cost no more to follow than one.
type Prefix = Int

const empty_prefix: Prefix = 0

// The way here has matched a prefix, or has passed the place of the answer with this number.
type Progress = matched(Prefix) | passed(Int)

// A key's values may have been merged in from different files, so each can have progress of its
// own.
pub type Coverage { progress: List<Progress> = [], by_value: List<(Id, Progress)> = [] }

pub fn Coverage.new() -> Coverage { Coverage {} }

// The numbers of the answers that cover what's here, in order.
pub fn Coverage.answers(self) -> List<Int> {
  @progress.filter_map(each => if each is :passed(number) { some(number) } else { none })
}

pub type Paths {
  answers: List<Answer>,
  longer: Map<(Prefix, Text), Prefix> = Map(),
  complete: Map<Prefix, List<Int>> = Map(),  // The answers whose whole path each one is.
  reached: Set<Prefix> = Set(),
  tops: Map<Id, List<Progress>> = Map(),  // What starts at each document's root.
}

pub fn Paths.new(tree: Tree, answers: [Answer]) -> Paths {
  var paths = Paths { answers }
  for number, answer in answers {
    var prefix = paths.add(empty_prefix, file_path(answer))
    if answer.at is some(at) {
      for key in at.split('.') { prefix = paths.add(prefix, key) }
    }

    paths.complete.get_or_insert(prefix, []).push(number)
  }

  for file in tree.files {
    top = paths.top(file.name)
    if top.is_empty() { continue }
    for root in file.roots { paths.tops[root] = top }
  }

  for stand_in, root in tree.stand_ins {
    top = paths.tops.get(root) else continue
    paths.tops.get_or_insert(stand_in, []).extend(top)
  }

  paths
}

fn file_path(answer: Answer) -> Text { folder.plain_path(answer.file) }

fn Paths.add(edit self, prefix: Prefix, part: Text) -> Prefix {
  unused = @longer.size + 1
  @longer.get_or_insert((prefix, part), unused)
}

fn Paths.top(edit self, file_name: Str) -> List<Progress> {
  ways: List<List<Text>> = folder.paths_to(file_name).map(path => [path])
  @step([:matched(empty_prefix)], ways)
}

pub fn Paths.answered_roots(self) -> Set<Id> { Set.of(@tops.keys()) }

// The coverage of a document's root, or of one of a key's values.
pub fn Paths.node(self, above: Coverage, id: Id) -> Coverage {
  if @tops.is_empty() { return Coverage {} }
  Coverage { progress: @tidy(above.progress + @gained(above, id)) }
}

// What only holds for the ways through this node.
fn Paths.gained(self, above: Coverage, id: Id) -> List<Progress> {
  above.by_value.filter(each => each.0 == id).map(each => each.1) + (@tops.get(id) else [])
}

pub fn Paths.item(edit self, above: Coverage, index: Int, id: Id) -> Coverage {
  if above.progress.is_empty() { return @node(above, id) }
  @node(Coverage { progress: @step(above.progress, [["*"], ["{index}"]]) }, id)
}

pub fn Paths.key(edit self, above: Coverage, key: Str, merged: [Merged] = []) -> Coverage {
  if above.progress.is_empty() and merged.is_empty() { return Coverage {} }
  var spellings: List<Str> = ["*", key]
  original = names.setting_name(key)
  if names.renamed(original) == key { spellings.push(original) }
  ways = spellings.map(each => each.split('.').map(part => "{part}"))

  var by_value = Set<(Id, Progress)>()
  for each in merged {
    for progress in @step(@gained(above, each.through), ways) {
      by_value.add((each.value, progress))
    }
  }

  Coverage { progress: @step(above.progress, ways), by_value: by_value.into_list() }
}

// Goes down one level, which a path may name in any of these ways.
fn Paths.step(edit self, above: [Progress], ways: [List<Text>]) -> List<Progress> {
  var below = List<Progress>()
  for progress in above {
    :matched(prefix) = progress else {
      below.push(progress)
      continue
    }

    for parts in ways {
      next = @follow(prefix, parts) else continue
      @reached.add(next)
      below.push(:matched(next))
      for number in @complete.get(next) else [] { below.push(:passed(number)) }
    }
  }

  @tidy(below)
}

fn Paths.follow(self, prefix: Prefix, parts: [Text]) -> Prefix? {
  var reached = prefix
  for part in parts { reached = try @longer.get((reached, part)) }
  reached
}

// Keeps only the first of the answers that say the same, so that ways which differ in no more than
// that are traced once.
fn Paths.tidy(self, take progress: List<Progress>) -> List<Progress> {
  progress.sort_by(each => match each {
    :matched(prefix) => (0, prefix)
    :passed(number) => (1, number)
  })

  progress.dedup()
  var said = Set<Meant>()
  progress.retain(each => if each is :passed(number) {
    said.add(@answers[number].meant)
  } else {
    true
  })

  progress
}

// Once every document has been followed, an answer that was never reached is a mistake.
pub fn Paths.refuse_unmatched(self) {
  for prefix, numbers in @complete {
    if @reached.has(prefix) { continue }
    answer = @answers[numbers[0]]
    if answer.at is some(at) and @reached.has(@longer[(empty_prefix, file_path(answer))]) {
      fail answers.fault(answer.position, "`{at}` matches nothing in {answer.file}")
    }

    fail answers.fault(
      answer.position,
      "`{answer.file}` matches nothing that's being read. Give its path from inside the folder.",
    )
  }
}
