// Decides which keys and values change. A key changes only with all of its values, and a value only
// with all of its keys, or else a later run would take minor units for major ones. Keys that
// override one another change together too, or else they would stop doing so.
import ./names { Vocabulary }
import ./trace { Traced }
import ./tree { Id, Tree }
import ./verdict { Converted, Refusal }
import ./written

// Why a key or a value stays as it is.
pub type Hold =
  | refused(Refusal)
  | name_taken(by: Id)
  | has_no_values
  | key_in_other_file(Id)  // A crash between two saves would leave one converted without the other.
  | only_aliased(Id)  // Where it's written, it has no key that was traced and could change with it.
  | tied_to(Id)  // It has to change together with this one, which stays for a reason of its own.

pub data Plan {
  keys: Set<Id> = Set(),
  values: Map<Id, Change> = Map(),
  holds: Map<Id, Hold> = Map(),
}

pub data Change { text: Text, code: Text }

pub fn make(tree: Tree, vocabulary: Vocabulary, traced: Traced) -> Plan {
  var plan = Plan {}, ties = Ties {}
  for value, uses in traced.uses {
    if uses.all(use => use.key > value) { plan.holds[value] = :only_aliased(value) }
    for use in uses {
      ties.add(value, use.key)
      plan.keys.add(use.key)
      if tree.nodes[use.key].file != tree.nodes[value].file {
        plan.holds[value] = :key_in_other_file(use.key)
      }
    }

    change = change_for(tree, vocabulary, value, uses) catch refusal {
      plan.holds[value] = :refused(refusal)
      continue
    }

    plan.values[value] = change
  }

  for (one, other) in traced.rivals {
    ties.add(one, other)
    for key in [one, other] {
      if not plan.keys.has(key) { plan.holds[key] = :has_no_values }
    }
  }

  hold_taken_names(tree, edit plan.holds)
  ties.spread(edit plan.holds)
  plan.keys.retain(key => not plan.holds.has(key))
  plan.values.retain((value, _) => not plan.holds.has(value))
  plan
}

fn change_for(tree: Tree, vocabulary: Vocabulary, value: Id, uses: [verdict.Use]) -> Change {
  scalar = tree.scalar(value) else panic("only a scalar is a value")

  // What isn't a number is never used as an amount, so it's refused before its digits matter.
  number = if written.read(scalar, vocabulary.table) is :number(read) {
    read
  } else {
    written.Number { digits: scalar.text }
  }

  Converted { digits, code } = verdict.convert(number.digits, uses, vocabulary.table)
  Change { text: "{number.before}{digits.utf8_lossy()}{number.after}", code }
}

// A mapping that has both fee and fee_minor would end up with the same key twice.
fn hold_taken_names(tree: Tree, edit holds: Map<Id, Hold>) {
  for node in tree.nodes {
    :mapping(mapping) = node.value else continue
    keys = Map.of(mapping.entries, entry => ("{tree.text(entry.key)}", entry.key))
    for entry in mapping.entries {
      if keys.get(names.renamed(tree.text(entry.key))) is some(other) {
        holds[entry.key] = :name_taken(other)
      }
    }
  }
}

// Which keys and values have to change together.
type Ties { others: Map<Id, List<Id>> = Map() }

fn Ties.add(edit self, one: Id, other: Id) {
  @others.get_or_insert(one, []).push(other)
  @others.get_or_insert(other, []).push(one)
}

// Holds back everything that's tied to something that is held, however indirectly.
fn Ties.spread(self, edit holds: Map<Id, Hold>) {
  for cause in holds.keys() {
    var pending: List<Id> = [cause]
    while pending.pop() is some(id) {
      others = @others.get(id) else continue
      for other in others {
        if holds.has(other) { continue }
        holds[other] = :tied_to(cause)
        pending.push(other)
      }
    }
  }
}
