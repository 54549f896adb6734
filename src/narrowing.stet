// Cuts a whole run's plan down to the files that were chosen.
part of plan

// A key in a chosen file stays if it has to change together with one that isn't. Renaming just one
// of them would change which setting overrides which.
pub fn narrowed(tree: Tree, traced: Traced, take plan: Plan, chosen: Set<FileId>) -> Plan {
  others = (plan.keys.keys() + plan.values.keys()).filter(id => not chosen.has(tree.nodes[id].file))
  if others.is_empty() { return plan }
  for id in others { plan.holds[id] = :not_chosen }
  ties.spread(traced, edit plan.holds)
  plan.keys.retain(key => not plan.holds.has(key))
  plan.values.retain((value, _) => not plan.holds.has(value))
  plan
}
