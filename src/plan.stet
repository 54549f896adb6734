// Decides which keys and values change. A key changes only with all of its values, and a value only
// with all of its keys, or else a later run would take minor units for major ones. Keys that
// override one another change together too, or else they would stop doing so.
import ./answers { Answer }
import ./names { Vocabulary }
import ./places { Table }
import ./ties
import ./trace { Traced }
import ./tree { Entry, FileId, Id, Tree }
import ./use_log
import ./verdict { Converted, Refusal, Use }
import ./words
import ./written

part harms, narrowing

// Why a key or a value stays as it is.
pub type Hold =
  | refused(Refusal)
  | name_taken(by: Id)
  | has_no_values
  | key_in_other_file(Id)  // A crash between two saves would leave one converted without the other.
  | only_aliased(Id)  // Where it's written, it has no key that was traced and could change with it.
  | not_chosen  // A whole run would change it, but --only leaves its file out.
  | tied_to(Id)  // It has to change together with this one, which stays for a reason of its own.

pub data Plan {
  keys: Set<Id> = Set(),
  values: Map<Id, Change> = Map(),
  holds: Map<Id, Hold> = Map(),
}

pub data Change { text: Text, code: Text }

pub fn make(tree: Tree, vocabulary: Vocabulary, traced: Traced) -> Plan {
  // A key changes just when each of its values does, and they're saved in one file.
  claim every value, uses in traced.uses {
    every use in uses { result.keys.has(use.key) == result.values.has(value) }
  }

  claim every value, uses in traced.uses {
    if result.values.has(value) { is_with_its_keys(tree, value, uses) }
  }

  claim every key in result.keys { has_values(traced, key) }
  claim every pair in traced.rivals { result.keys.has(pair.0) == result.keys.has(pair.1) }

  // A value's new text is the one that was approved, and a value that stays has a reason.
  claim every value, change in result.values {
    traced.uses.get(value) is some(uses)
      and is_approved(tree, vocabulary.table, value, uses, change)
  }

  claim every value, _ in traced.uses { result.values.has(value) != result.holds.has(value) }

  // No key gets the name of one that's beside it.
  claim every key in result.keys { not is_name_taken(tree, key) }

  // Nothing else is held back. What's only tied to things that can change does change.
  claim every group: Set<Id> {
    if ties.is_apart(traced, group)
        and every id in group { can_change(tree, vocabulary.table, traced, id) } {
      ties.is_free(group, result.holds)
    }
  }

  var plan = propose(tree, vocabulary.table, traced)
  hold_empty_rivals(traced.rivals, plan.keys, edit plan.holds)
  hold_taken_names(tree, edit plan.holds)
  ties.spread(traced, edit plan.holds)
  plan.drop_held()
  plan
}

fn Plan.drop_held(edit self) {
  claim identical(@holds, old @holds)
  claim every id: Id {
    @keys.has(id) == ((old @keys).has(id) and not @holds.has(id))
  }

  claim every id: Id {
    @values.has(id) == ((old @values).has(id) and not @holds.has(id))
  }

  claim every value, change in @values { (old @values).get(value) == change }

  @keys.retain(key => not @holds.has(key))
  @values.retain((value, _) => not @holds.has(value))
}

// All of a value's keys are in its file, and they don't all come after it, as an alias's does.
spec fn is_with_its_keys(tree: Tree, value: Id, uses: [Use]) -> Bool {
  uses.all(use => tree.nodes.get(Int(use.key))?.file == tree.nodes.get(Int(value))?.file)
    and not uses.all(use => use.key > value)
}

spec fn has_values(traced: Traced, key: Id) -> Bool {
  any _, uses in traced.uses {
    any use in uses { use.key == key }
  }
}

// The new text is the old one, with an exact count of minor units in place of its decimal.
spec fn is_approved(tree: Tree, table: Table, value: Id, uses: [Use], change: Change) -> Bool {
  tree.nodes.get(Int(value))?.value is some(:scalar(scalar))
    and any number: written.Number, converted: Converted {
      written.spells(number, scalar.text)
        and verdict.is_exact(converted, number.digits, uses, table)
        and change.code == converted.code
        and change.text.bytes == number.before.bytes + converted.digits + number.after.bytes
    }
}

spec fn can_change(tree: Tree, table: Table, traced: Traced, id: Id) -> Bool {
  is_rival = any pair in traced.rivals { pair.0 == id or pair.1 == id }
  not is_name_taken(tree, id)
    and (has_values(traced, id) or not is_rival)
    and if traced.uses.get(id) is some(uses) {
      is_with_its_keys(tree, id, uses) and is_convertible(tree, table, id, uses)
    }
}

spec fn is_convertible(tree: Tree, table: Table, value: Id, uses: [Use]) -> Bool {
  tree.nodes.get(Int(value))?.value is some(:scalar(scalar))
    and written.read(scalar, table) is :number(number)
    and verdict.is_convertible(number.digits, uses, table)
}

spec fn is_name_taken(tree: Tree, key: Id) -> Bool {
  any node in tree.nodes {
    node.value is :mapping(mapping) and clashes(tree, mapping.entries, key)
  }
}

spec fn clashes(tree: Tree, entries: [Entry], key: Id) -> Bool {
  name = tree.spelling(key)
  entries.any(entry => entry.key == key)
    and entries.any(
      entry => tree.spelling(entry.key).bytes == name.bytes + names.minor_suffix(name).bytes
    )
}

// Judges each value by itself.
fn propose(tree: Tree, table: Table, traced: Traced) -> Plan {
  claim every value, uses in traced.uses { result.has_judged(tree, value, uses) }
  claim every key in result.keys { has_values(traced, key) }
  claim every value, change in result.values {
    traced.uses.get(value) is some(uses) and is_approved(tree, table, value, uses, change)
  }

  claim every value, _ in result.holds {
    traced.uses.get(value) is some(uses)
      and not (is_with_its_keys(tree, value, uses) and is_convertible(tree, table, value, uses))
  }

  var plan = Plan {}
  for value, uses in traced.uses {
    invariant every done, its_uses in traced.uses {
      _rest.has(done) or plan.has_judged(tree, done, its_uses)
    }

    add_keys(uses, edit plan.keys)
    if why_apart(tree, value, uses) is some(hold) { plan.holds[value] = hold }
    change = change_for(tree, table, value, uses) catch refusal {
      plan.holds[value] = :refused(refusal)
      continue
    }

    plan.values[value] = change
  }

  plan
}

fn add_keys(uses: [Use], edit keys: Set<Id>) {
  claim every key: Id {
    keys.has(key) == ((old keys).has(key) or uses.any(use => use.key == key))
  }

  for use in uses { keys.add(use.key) }
}

spec fn Plan.has_judged(self, tree: Tree, value: Id, uses: [Use]) -> Bool {
  uses.all(use => @keys.has(use.key))
    and (@holds.has(value) or (@values.has(value) and is_with_its_keys(tree, value, uses)))
}

// Why a value can't be rewritten along with its keys.
fn why_apart(tree: Tree, value: Id, uses: [Use]) -> Hold? {
  claim (result is none) == is_with_its_keys(tree, value, uses)

  if uses.last_where(use => tree.nodes[use.key].file != tree.nodes[value].file) is some(use) {
    return :key_in_other_file(use.key)
  }

  if uses.all(use => use.key > value) { :only_aliased(value) } else { none }
}

fn change_for(tree: Tree, table: Table, value: Id, uses: [Use]) -> Change {
  claim if fails { not is_convertible(tree, table, value, uses) }
  claim if succeeds { is_approved(tree, table, value, uses, result) }

  scalar = tree.scalar(value) else panic("only a scalar is a value")

  // What isn't a number is never used as an amount, so it's refused before its digits matter.
  number = if written.read(scalar, table) is :number(read) {
    read
  } else {
    written.Number { digits: scalar.text }
  }

  Converted { digits, code } = verdict.convert(number.digits, uses, table)
  Change { text: "{number.before}{digits.utf8_lossy()}{number.after}", code }
}

fn hold_empty_rivals(rivals: Set<(Id, Id)>, with_values: Set<Id>, edit holds: Map<Id, Hold>) {
  claim every id: Id {
    is_rival = any pair in rivals { pair.0 == id or pair.1 == id }
    holds.has(id) == ((old holds).has(id) or (is_rival and not with_values.has(id)))
  }

  for (one, other) in rivals {
    if not with_values.has(one) { holds[one] = :has_no_values }
    if not with_values.has(other) { holds[other] = :has_no_values }
  }
}

// A mapping that has both fee and fee_minor would end up with the same key twice.
fn hold_taken_names(tree: Tree, edit holds: Map<Id, Hold>) {
  claim every id: Id {
    holds.has(id) == ((old holds).has(id) or is_name_taken(tree, id))
  }

  for node in tree.nodes {
    if node.value is :mapping(mapping) { hold_clashes(tree, mapping.entries, edit holds) }
  }
}

fn hold_clashes(tree: Tree, entries: [Entry], edit holds: Map<Id, Hold>) {
  claim every id: Id {
    holds.has(id) == ((old holds).has(id) or clashes(tree, entries, id))
  }

  keys = Map.of(entries, entry => ("{tree.text(entry.key)}", entry.key))
  for at, entry in entries {
    invariant every id: Id {
      holds.has(id)
        == ((old holds).has(id)
          or (entries[..at].any(done => done.key == id) and clashes(tree, entries, id)))
    }

    if keys.get(names.renamed(tree.text(entry.key))) is some(other) {
      holds[entry.key] = :name_taken(other)
    }
  }
}
