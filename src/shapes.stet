// Tells the values of one key from a block that has keys of its own.
import ./places { Table }
import ./tree { Id, Tree }

// Whether a node is just the values of one key: a scalar, a list of them, or either of those for
// each of several currencies.
pub fn is_values(tree: Tree, table: Table, id: Id) -> Bool {
  :mapping(mapping) = tree.nodes[id].value else return tree.is_scalars(id)
  mapping.included.is_empty()
    and mapping.entries.all(
      entry => is_currency_key(tree, table, entry.key) and tree.is_scalars(entry.value)
    )
}

pub fn is_currency_key(tree: Tree, table: Table, key: Id) -> Bool {
  table.is_currency(tree.text(key).upper_ascii())
}
