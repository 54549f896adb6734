// Decides which keys and values change. A key changes only with all of its values, and a value only
// with all of its keys, or else a later run would take minor units for major ones. Keys that
// override one another change together too, or else they would stop doing so.
import ./names { Vocabulary }
import ./places { Table }
import ./trace { Traced }
import ./tree { Id, Tree }
import ./verdict { Converted, Refusal, Use }
import ./written

// Why a key or a value stays as it is.
pub type Hold =
  | refused(Refusal)
  | name_taken(by: Id)
  | has_no_values
  | key_in_other_file(Id)  // A crash between two saves would leave one converted without the other.
  | only_aliased(Id)  // Where it's written, it has no key that was traced and could change with it.
  | tied_to(Id)  // It has to change together with this one, which stays for a reason of its own.

pub data Plan {
  keys: Set<Id> = Set(),
  values: Map<Id, Change> = Map(),
  holds: Map<Id, Hold> = Map(),
}

pub data Change { text: Text, code: Text }

pub fn make(tree: Tree, vocabulary: Vocabulary, traced: Traced) -> Plan {
  // A key changes just when each of its values does, and they're saved in one file.
  claim every value, uses in traced.uses {
    every use in uses { result.keys.has(use.key) == result.values.has(value) }
  }

  claim every value, uses in traced.uses {
    if result.values.has(value) { is_with_its_keys(tree, value, uses) }
  }

  claim every key in result.keys { has_values(traced, key) }
  claim every pair in traced.rivals { result.keys.has(pair.0) == result.keys.has(pair.1) }

  // A value's new text is the one that was approved, and a value that stays has a reason.
  claim every value, change in result.values {
    traced.uses.get(value) is some(uses)
      and is_approved(tree, vocabulary.table, value, uses, change)
  }

  claim every value, _ in traced.uses { result.values.has(value) != result.holds.has(value) }

  var plan = propose(tree, vocabulary.table, traced)
  hold_empty_rivals(traced.rivals, plan.keys, edit plan.holds)
  hold_taken_names(tree, edit plan.holds)
  find_ties(traced).spread(edit plan.holds)
  plan.keys.retain(key => not plan.holds.has(key))
  plan.values.retain((value, _) => not plan.holds.has(value))
  plan
}

// All of a value's keys are in its file, and they don't all come after it, as an alias's does.
spec fn is_with_its_keys(tree: Tree, value: Id, uses: [Use]) -> Bool {
  uses.all(use => tree.nodes.get(Int(use.key))?.file == tree.nodes.get(Int(value))?.file)
    and not uses.all(use => use.key > value)
}

spec fn has_values(traced: Traced, key: Id) -> Bool {
  any _, uses in traced.uses {
    any use in uses { use.key == key }
  }
}

// The new text is the old one, with an exact count of minor units in place of its decimal.
spec fn is_approved(tree: Tree, table: Table, value: Id, uses: [Use], change: Change) -> Bool {
  tree.nodes.get(Int(value))?.value is some(:scalar(scalar))
    and any number: written.Number, converted: Converted {
      written.spells(number, scalar.text)
        and verdict.is_exact(converted, number.digits, uses, table)
        and change.code == converted.code
        and change.text.bytes == number.before.bytes + converted.digits + number.after.bytes
    }
}

// Judges each value by itself.
fn propose(tree: Tree, table: Table, traced: Traced) -> Plan {
  claim every value, uses in traced.uses { result.has_judged(tree, value, uses) }
  claim every key in result.keys { has_values(traced, key) }
  claim every value, change in result.values {
    traced.uses.get(value) is some(uses) and is_approved(tree, table, value, uses, change)
  }

  var plan = Plan {}
  for value, uses in traced.uses {
    invariant every done, its_uses in traced.uses {
      _rest.has(done) or plan.has_judged(tree, done, its_uses)
    }

    add_keys(uses, edit plan.keys)
    if why_apart(tree, value, uses) is some(hold) { plan.holds[value] = hold }
    change = change_for(tree, table, value, uses) catch refusal {
      plan.holds[value] = :refused(refusal)
      continue
    }

    plan.values[value] = change
  }

  plan
}

fn add_keys(uses: [Use], edit keys: Set<Id>) {
  claim every key: Id {
    keys.has(key) == ((old keys).has(key) or uses.any(use => use.key == key))
  }

  for use in uses { keys.add(use.key) }
}

spec fn Plan.has_judged(self, tree: Tree, value: Id, uses: [Use]) -> Bool {
  uses.all(use => @keys.has(use.key))
    and (@holds.has(value) or (@values.has(value) and is_with_its_keys(tree, value, uses)))
}

// Why a value can't be rewritten along with its keys.
fn why_apart(tree: Tree, value: Id, uses: [Use]) -> Hold? {
  claim (result is none) == is_with_its_keys(tree, value, uses)

  if uses.last_where(use => tree.nodes[use.key].file != tree.nodes[value].file) is some(use) {
    return :key_in_other_file(use.key)
  }

  if uses.all(use => use.key > value) { :only_aliased(value) } else { none }
}

fn change_for(tree: Tree, table: Table, value: Id, uses: [Use]) -> Change {
  claim if succeeds { is_approved(tree, table, value, uses, result) }

  scalar = tree.scalar(value) else panic("only a scalar is a value")

  // What isn't a number is never used as an amount, so it's refused before its digits matter.
  number = if written.read(scalar, table) is :number(read) {
    read
  } else {
    written.Number { digits: scalar.text }
  }

  Converted { digits, code } = verdict.convert(number.digits, uses, table)
  Change { text: "{number.before}{digits.utf8_lossy()}{number.after}", code }
}

fn hold_empty_rivals(rivals: Set<(Id, Id)>, with_values: Set<Id>, edit holds: Map<Id, Hold>) {
  claim every id, _ in old holds { holds.has(id) }
  claim every pair in rivals {
    (with_values.has(pair.0) or holds.has(pair.0))
      and (with_values.has(pair.1) or holds.has(pair.1))
  }

  for (one, other) in rivals {
    for key in [one, other] {
      if not with_values.has(key) { holds[key] = :has_no_values }
    }
  }
}

// A mapping that has both fee and fee_minor would end up with the same key twice.
fn hold_taken_names(tree: Tree, edit holds: Map<Id, Hold>) {
  claim every id, _ in old holds { holds.has(id) }

  for node in tree.nodes {
    :mapping(mapping) = node.value else continue
    keys = Map.of(mapping.entries, entry => ("{tree.text(entry.key)}", entry.key))
    for entry in mapping.entries {
      if keys.get(names.renamed(tree.text(entry.key))) is some(other) {
        holds[entry.key] = :name_taken(other)
      }
    }
  }
}

// Which keys and values have to change together.
type Ties { others: Map<Id, List<Id>> = Map() }

spec fn Ties.leads(self, from: Id, to: Id) -> Bool {
  @others.get(from) is some(others) and others.has(to)
}

spec fn Ties.joins(self, one: Id, other: Id) -> Bool { @leads(one, other) and @leads(other, one) }

fn find_ties(traced: Traced) -> Ties {
  claim every value, uses in traced.uses {
    every use in uses { result.joins(value, use.key) }
  }

  claim every pair in traced.rivals { result.joins(pair.0, pair.1) }

  var ties = Ties {}
  for value, uses in traced.uses {
    for use in uses { ties.add(value, use.key) }
  }

  for (one, other) in traced.rivals { ties.add(one, other) }
  ties
}

fn Ties.add(edit self, one: Id, other: Id) {
  claim every from: Id, to: Id {
    @leads(from, to)
      == ((old self).leads(from, to) or (from, to) == (one, other) or (from, to) == (other, one))
  }

  @others.get_or_insert(one, []).push(other)
  @others.get_or_insert(other, []).push(one)
}

// Holds back everything that's tied to something that is held, however indirectly.
fn Ties.spread(self, edit holds: Map<Id, Hold>) {
  claim every id, _ in old holds { holds.has(id) }
  claim every from: Id, to: Id {
    if @leads(from, to) and holds.has(from) { holds.has(to) }
  }

  causes = holds.keys()
  for at, cause in causes {
    invariant every from: Id, to: Id {
      if @leads(from, to) and holds.has(from) { holds.has(to) or causes[at..].has(from) }
    }

    @spread_from(cause, edit holds)
  }
}

fn Ties.spread_from(self, cause: Id, edit holds: Map<Id, Hold>) {
  claim every id, _ in old holds { holds.has(id) }
  claim every from: Id, to: Id {
    if @leads(from, to) and (from == cause or (holds.has(from) and not (old holds).has(from))) {
      holds.has(to)
    }
  }

  var pending: List<Id> = [cause]
  while pending.pop() is some(id) {
    invariant every from: Id, to: Id {
      if @leads(from, to) and (from == cause or (holds.has(from) and not (old holds).has(from))) {
        holds.has(to) or pending.has(from)
      }
    }

    others = @others.get(id) else continue
    for at, other in others {
      invariant every done in others[..at] { holds.has(done) }
      invariant every from: Id, to: Id {
        if @leads(from, to) and (from == cause or (holds.has(from) and not (old holds).has(from))) {
          holds.has(to) or pending.has(from) or from == id
        }
      }

      if holds.has(other) { continue }
      holds[other] = :tied_to(cause)
      pending.push(other)
    }
  }
}
