// What can never happen to a tree that's traced and then planned, whatever the table, the options
// and the answers.
part of plan

// Nothing is converted twice. A key with the suffix that `names.renamed` gives stays as it is.
pub proof fn converted_stays(tree: Tree, vocabulary: Vocabulary, answered: List<Answer>, key: Id) {
  require words.has_minor_suffix(tree.spelling(key))
  claim if trace.trace(tree, vocabulary, answered) returns traced {
    if make(tree, vocabulary, traced) returns plan { plan.leaves(traced, key) }
  }

  only_amounts_change(tree, vocabulary, key)
}

// So does a key that's read as a percentage or a rate, or is given with --ignore.
pub proof fn ratio_stays(tree: Tree, vocabulary: Vocabulary, answered: List<Answer>, key: Id) {
  require vocabulary.name(tree.spelling(key)).meaning is :ratio | :maybe_ratio
    or vocabulary.name(tree.spelling(key)).ignored.as_key
  claim if trace.trace(tree, vocabulary, answered) returns traced {
    if make(tree, vocabulary, traced) returns plan { plan.leaves(traced, key) }
  }

  only_amounts_change(tree, vocabulary, key)
}

// The key isn't renamed, and none of its values changes, even if other keys share it.
pub spec fn Plan.leaves(self, traced: Traced, key: Id) -> Bool {
  not @keys.has(key) and every value, uses in traced.uses {
    every use in uses { use.key != key or not @values.has(value) }
  }
}

proof fn only_amounts_change(tree: Tree, vocabulary: Vocabulary, key: Id) {
  claim every traced: Traced {
    if make(tree, vocabulary, traced) returns plan {
      use_log.has_amount_under(traced.uses, key) or plan.leaves(traced, key)
    }
  }
}
