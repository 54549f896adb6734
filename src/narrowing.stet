// Cuts a whole run's plan down to the files that were chosen.
part of plan

// A key in a chosen file stays if it has to change together with one that isn't. Renaming just one
// of them would change which setting overrides which.
pub fn narrowed(tree: Tree, traced: Traced, take plan: Plan, chosen: Set<FileId>) -> Plan {
  proved require plan.keeps_ties(traced)

  // What changes is in a chosen file, and changes just as it does in the whole run.
  claim every key in result.keys { tree.is_in(key, chosen) and (old plan).keys.has(key) }
  claim every value, change in result.values {
    tree.is_in(value, chosen) and (old plan).values.get(value) == change
  }

  claim result.keeps_ties(traced)

  // Nothing else is held back. What's only tied to things in chosen files changes as it would have.
  claim every group: Set<Id> {
    if ties.is_apart(traced, group)
        and ties.is_free(group, (old plan).holds)
        and every id in group { tree.is_in(id, chosen) } {
      every id in group {
        result.keys.has(id) == (old plan).keys.has(id)
          and result.values.has(id) == (old plan).values.has(id)
      }
    }
  }

  others = (plan.keys.keys() + plan.values.keys()).filter(id => not chosen.has(tree.nodes[id].file))
  if others.is_empty() { return plan }
  hold_unchosen(others, edit plan.holds)
  ties.spread(traced, edit plan.holds)
  plan.drop_held()
  plan
}

fn hold_unchosen(ids: [Id], edit holds: Map<Id, Hold>) {
  claim every id: Id { holds.has(id) == ((old holds).has(id) or ids.has(id)) }

  for id in ids { holds[id] = :not_chosen }
}

// A key changes just when its values and its rivals do, and a value that stays has a reason.
spec fn Plan.keeps_ties(self, traced: Traced) -> Bool {
  (every value, uses in traced.uses {
    @values.has(value) != @holds.has(value)
      and every use in uses { @keys.has(use.key) == @values.has(value) }
  }) and every pair in traced.rivals { @keys.has(pair.0) == @keys.has(pair.1) }
}
