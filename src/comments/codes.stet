// Casts doubt on an amount's currency if its line ends in another, as in `fee: 500  # JPY`.
import ../places { Table }
import ../scope { Source }
import ../tree { File, Id, Span, Tree }
import ../use_log
import ../verdict { Use }
import ./layout

pub fn cast_doubt(tree: Tree, table: Table, edit uses: Map<Id, List<Use>>) {
  claim every key: Id {
    if use_log.has_amount_under(uses, key) { use_log.has_amount_under(old uses, key) }
  }

  for value, noted in find(tree, table) {
    own = uses.get(value) else continue

    // One that two currencies share stays anyway. A doubt would only let an answer settle it.
    if may_have_one_currency(own) { uses[value] = doubted(own, noted) }
  }
}

fn doubted(uses: [Use], noted: [Source]) -> List<Use> {
  claim result.size == uses.size
  claim every at, use in result { use.key == uses[at].key and use.role == uses[at].role }

  // A use gains no currency that it lacked, and has no other without the comment's beside it.
  claim every at, use in result {
    use.sources.first() == uses[at].sources.first()
      and (use.sources.is_empty() or scope.has_codes_of(use.sources, noted))
  }

  uses.map(use => Use { ..use, sources: scope.with_doubts(use.sources, noted) })
}

fn may_have_one_currency(uses: [Use]) -> Bool {
  known = uses.filter(
    use => not use.sources.is_empty() and use.sources.all(source => source.code is not none)
  )
  first = known.first() else return true
  first.sources.any(source => known.all(use => use.sources.any(each => each.code == source.code)))
}

// The codes that end the lines on which each scalar, its key or an alias of it is written.
fn find(tree: Tree, table: Table) -> Map<Id, List<Source>> {
  var found = Map<Id, List<Source>>()
  for file in tree.files {
    for comment in file.comments {
      code = only_code(file, comment, table) else continue
      for value in layout.values_ended_by(file, comment) {
        edit noted = found.get_or_insert(value, [])
        if noted.any(earlier => earlier.code == code) { continue }
        noted.push(Source { code, at: value, comment_start: comment.start })
      }
    }
  }

  found
}

const comment_signs = ascii_set("#/* \t\r\n")

// A numeric code has no capitals, so `# 400` is just a number.
fn only_code(file: File, comment: Span, table: Table) -> Text? {
  code = match file.text[comment.start..comment.end].trim_chars(comment_signs).words().list() {
    [only] => only
    [first, second] if first.equals_no_case_ascii("in") => second
    else => return none
  }

  if table.places.has(code) and code != code.lower_ascii() { code } else { none }
}
