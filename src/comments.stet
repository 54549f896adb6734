// What the comments say that a number is counted in. A comment is read in three separate ways, by
// the modules in comments/:
//
// - For a mark anywhere in it, such as `5%` or "cents". marks.stet finds those in its text, and
//   marked.stet finds the values that they're about.
// - For its first word, which is read like a key, if it comes right after a key or a value. That's
//   first_words.stet. It knows more words than the marks do, such as "markup".
// - For a currency's code. That bears on an amount's currency and not on its unit, so the trace
//   calls codes.stet last, once it has every use.
//
// layout.stet tells the first and the last of these which text a comment stands by.
import ./comments/first_words { FirstWords }
import ./comments/marked { Marked }
import ./places { Table }
import ./roles { Commented, Unit }
import ./tree { Id, Tree }

pub type Comments { marked: Marked, first_words: FirstWords }

pub fn read(tree: Tree, table: Table) -> Comments {
  Comments { marked: marked.find(tree, table), first_words: first_words.find(tree, table) }
}

// A merge can put a value below a comment that it isn't written under. So the trace carries down
// the first words on its way there, and passes them as `above`.
pub fn Comments.about(self, value: Id, nearest_key: Id, above: Unit) -> Commented {
  Commented {
    mark: @marked.unit(value, nearest_key),
    first_word: above.with_another(@first_words.unit(value)),
    own_first_word: @own_first_word(value),
  }
}

// Of the comments right after a node, its key or an alias of it.
pub fn Comments.own_first_word(self, id: Id) -> Unit { @first_words.own_unit(id) }
