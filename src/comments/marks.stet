// Finds the marks of percentages, rates and minor units in a comment's text.
import unicode
import ../roles { Unit }
import ../words
import ../written { Written }

// A mark straight after a figure is only about that figure. Any other is `general`.
pub type Marks { general: Unit = :major, by_figure: Map<Figure, Unit> = Map() }

pub fn Marks.is_empty(self) -> Bool { @general is :major and @by_figure.is_empty() }

pub fn Marks.unit_for(self, value: Written) -> Unit {
  :number(number) = value else return @general
  figure = read_figure(number.digits.trim_chars(signs)) else panic("a number is a plain decimal")
  @general.with_another(@by_figure.get(figure) else :major)
}

const signs = ascii_set("+-")

pub fn read(comment: Str) -> Marks {
  text = comment.lower_ascii().replace("%", " percent ")
  var marks = Marks {}, rest = text[..]
  while not rest.is_empty() {
    (_, from_word) = unicode.split_prefix_where(rest, char => not unicode.is_letter(char))
    (word, after) = split_word(from_word)
    if mark_of(word, after) is some(mark) { marks.add(mark, text[..text.size - from_word.size]) }
    rest = after
  }

  marks
}

fn split_word(text: Str) -> (Str, Str) { unicode.split_prefix_where(text, unicode.is_letter) }

// A figure may also be written with its point moved by `places`, as 5% is by 0.05.
table Mark     | unit: Unit | places: Int {
  minor        | :minor     | 0
  ratio        | :ratio     | 0
  percent      | :ratio     | 2
  permille     | :ratio     | 3
  basis_points | :ratio     | 4
}

fn mark_of(word: Str, after: Str) -> Mark? {
  match word {
    "exchange" if next_word(after) is "rate" | "rates" => :ratio
    "basis" if next_word(after) is "point" | "points" => :basis_points
    "bp" | "bps" => :basis_points
    "permille" => :permille
    "ratio" | "ratios" | "multiplier" | "factor" => :ratio
    _ if words.percent.has(word) => :percent
    _ if words.minor.has(word) => :minor
    else => none
  }
}

// What may stand between the two words of a mark, which can be wrapped over two comment lines.
const joints = ascii_set(" \t\r\n-_#/*")

fn next_word(after: Str) -> Str { split_word(after[after.bytes.skip(0, joints)..]).0 }

fn Marks.add(edit self, mark: Mark, before: Str) {
  figures = last_figure(before)
  if figures.is_empty() { @general = @general.with_another(mark.unit) }
  for figure in figures {
    for meant in [figure, figure.moved(mark.places)] {
      edit unit = @by_figure.get_or_insert(meant, :major)
      unit = unit.with_another(mark.unit)
    }
  }
}

// The readings of the figure that a text ends in. A comma may group thousands or be a point.
fn last_figure(text: Str) -> List<Figure> {
  (trimmed, _) =
    unicode.split_suffix_where(text, char => char.is_space() and char is not '\n'..='\r')
  (before, run) = unicode.split_suffix_where(trimmed, char => char is '0'..='9' | '.' | ',')

  // The 2 of tier2 is part of a word.
  follows_letter = not unicode.split_suffix_where(before, unicode.is_letter).1.is_empty()
  if follows_letter and not run.starts_with(",") { return [] }

  // In "since 2024, percent of it", the mark isn't straight after the figure.
  if run.bytes.last() is not some('0'..='9') { return [] }

  figure = run.trim_prefix(",")
  var readings: List<Text> = [figure.replace(",", "")]
  if figure.has(',') { readings.push(figure.replace(".", "").replace(",", ".")) }
  readings.filter_map(reading => read_figure(reading))
}

// `digits` times ten to the `power`, with no zeros at either end, so that equal values are equal.
type Figure { digits: Text, power: Int }

const zero = Figure { digits: "", power: 0 }

// Takes digits and points, and returns none if there's more than one point.
fn read_figure(text: Str) -> Figure? {
  (whole, after_point) = text.cut('.')
  fraction = after_point else ""
  if fraction.has('.') { return none }
  all = whole + fraction
  (_, significant) = unicode.split_prefix_where(all, char => char == '0')
  (digits, zeros) = unicode.split_suffix_where(significant, char => char == '0')
  if digits.is_empty() { zero } else { Figure { digits, power: zeros.size - fraction.size } }
}

fn Figure.moved(self, places: Int) -> Figure {
  if self == zero { zero } else { Figure { ..self, power: @power - places } }
}
