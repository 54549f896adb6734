// Says what became of each amount, and where its currency came from.
import printf
import ./names
import ./plan { Hold, Plan }
import ./trace { Traced }
import ./tree { FileId, Id, Tree }
import ./verdict { Origin, Refusal, Use }

pub data Report { lines: List<Text>, converted: Int, left: Int }

// There's a line for each amount under each of its keys in the chosen files, in their order.
pub fn make(tree: Tree, traced: Traced, plan: Plan, chosen: Set<FileId>) -> Report {
  // The report can't say that there's nothing to look at if an amount, or a doubtful one, stays
  // under a key in a chosen file.
  claim every value, uses in traced.uses {
    if needs_telling_in(tree, chosen, uses) and not plan.values.has(value) { result.left > 0 }
  }

  claim result.lines.size == result.converted + result.left

  var found = List<(Id, Text)>(), converted = 0, left = 0
  for value, uses in traced.uses {
    invariant left >= 0
    invariant left > 0 or every done, its_uses in traced.uses {
      _rest.has(done) or plan.values.has(done) or not needs_telling_in(tree, chosen, its_uses)
    }

    by_key = uses.group_by(use => use.key)
    for key, own in by_key {
      invariant left > 0 or plan.values.has(value) or every done, its_uses in by_key {
        _rest.has(done) or not needs_telling_in(tree, chosen, its_uses)
      }

      if not chosen.has(tree.nodes[key].file) { continue }

      // An alias is reported where it's used, and an item of a list on its own line.
      at = if tree.nodes[value].file == tree.nodes[key].file and value > key { value } else { key }
      before = "{tree.position(at)}: {tree.text(key)}: {tree.text(value)}"
      if plan.values.get(value) is some(change) {
        after = "{names.renamed(tree.text(key))}: {change.text}"
        found.push((at, "{before} -> {after}, in {describe(tree, named_origin(own))}"))
        converted += 1
      } else if why_left(tree, plan, value, own) is some(reason) {
        found.push((at, "{before} is left, because {reason}"))
        left += 1
      }
    }
  }

  found.sort_by(((at, _)) => (tree.files[tree.nodes[at].file].name[..], tree.nodes[at].start))
  Report { lines: found.map(((_, line)) => printf.replace_control_chars(line)), converted, left }
}

// The first answer that settled any of a converted amount's uses, or else its first use's currency.
fn named_origin(uses: [Use]) -> Origin {
  origins = uses.filter_map(use => use.origin())
  answered =
    origins.filter_map(origin => if origin is :answered(given) { some(given) } else { none })
  if answered.min_by(given => given.number) is some(first) { :answered(first) } else { origins[0] }
}

spec fn needs_telling(uses: [Use]) -> Bool {
  any use in uses { use.role is not :ratio | :minor | :ignored | :other }
}

spec fn needs_telling_in(tree: Tree, chosen: Set<FileId>, uses: [Use]) -> Bool {
  any use in uses { tree.is_in(use.key, chosen) and needs_telling([use]) }
}

// There's nothing to say of a value that is plainly not an amount under this key.
fn why_left(tree: Tree, plan: Plan, value: Id, uses: [Use]) -> Text? {
  claim (result is not none) == needs_telling(uses)

  for use in uses {
    if use.role.problem is some(problem) { return problem }
  }

  if not uses.any(use => use.role is :amount) { return none }
  hold = plan.holds.get(value) else panic("a value that doesn't change is held")
  if hold is :tied_to(cause) and cause == uses[0].key and plan.holds.get(cause) is some(own) {
    return explain(tree, own)
  }

  explain(tree, hold)
}

fn explain(tree: Tree, hold: Hold) -> Text {
  match hold {
    :refused(refusal) => explain_refusal(tree, refusal)
    :name_taken(other) => "{tree.text(other)} is there already"
    :key_in_other_file(key) => "it's in another file than its key {quote(tree, key)}"
    :only_aliased(value) => "its anchor ({tree.position(value)}) has no key that's in force"
    :has_no_values => "it holds no amount"
    :not_chosen => "its file isn't chosen"
    :tied_to(other) => "it has to change together with {quote(tree, other)}, which stays"
  }
}

fn explain_refusal(tree: Tree, refusal: Refusal) -> Text {
  match refusal {
    :not_an_amount(use) => "it's shared with {quote(tree, use.key)}, where it may not be an amount"
    :no_currency => "no currency governs it"
    :unclear(sources) => "its currency is unclear: {describe_all(tree, sources.map(each => Origin.stated(each)), " or ")}"
    :answers_disagree(given) =>
      "its answers disagree: {describe_all(tree, given.map(each => Origin.answered(each)), " or ")}"
    :shared(origins) => "it's shared under {describe_all(tree, origins, " and ")}"
    :shared_without_currency(origin) =>
      "it's shared under {describe(tree, origin)} and under no currency"
    :not_in_table(code) => "{code} isn't in the table"
    :too_many_places(code, places) =>
      "{code} has {places.with_noun("decimal place", "decimal places")}"
  }
}

fn quote(tree: Tree, id: Id) -> Text { "{tree.text(id)} ({tree.position(id)})" }

fn describe(tree: Tree, origin: Origin) -> Text {
  match origin {
    :stated(source) => "{source.code else "an unknown currency"} ({source.position(tree)})"
    :answered(given) => "{given.code} ({given.position})"
  }
}

fn describe_all(tree: Tree, origins: [Origin], joint: Str) -> Text {
  origins.map(origin => describe(tree, origin)).join(joint)
}
