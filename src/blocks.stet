// Works out what a mapping holds once other mappings are merged into it.
import ./names
import ./tree { Entry, Id, Tree }

// The entries that are in force, by `names.setting_name`. A setting has several if the mappings
// that were merged in each have it. Loaders differ on which of those wins, so all of them count.
pub data Block { settings: Map<Text, List<Entry>> = Map() }

pub fn Block.entries(self) -> List<Entry> { @settings.values().flat_map(entries => entries) }

fn Block.add_all(edit self, other: Block) {
  for name, entries in other.settings {
    edit own = @settings.get_or_insert(name, [])
    for entry in entries { own.push_unique(entry) }
  }
}

pub type Merger {
  bases: Map<Id, Block> = Map(),

  // Pairs of keys of which one may override the other, so that they have to keep the same name.
  pub readonly rivals: Set<(Id, Id)> = Set(),
}

pub fn Merger.new() -> Merger { Merger {} }

const max_merge_depth = 1000

pub fn Merger.block(edit self, tree: Tree, id: Id) -> Block {
  max_depth max_merge_depth

  :mapping(mapping) =
    tree.nodes[id].value else fail tree.bad_input(id, "only a mapping can be merged")
  var block = Block {}, merged = Block {}
  for entry in mapping.entries {
    if is_merge_key(tree, entry.key) {
      for base in tree.items(entry.value) { @add_base(tree, base, edit merged) }
    } else {
      block.settings.get_or_insert(names.setting_name(tree.text(entry.key)), []).push(entry)
    }
  }

  @inherit(tree, edit block, merged)
  block
}

fn Merger.add_base(edit self, tree: Tree, base: Id, edit sum: Block) {
  if not @bases.has(base) { @bases[base] = @block(tree, base) }
  sum.add_all(@bases[base])
}

// Gives a block the settings that it doesn't override.
fn Merger.inherit(edit self, tree: Tree, edit block: Block, lower: Block) {
  for name, entries in lower.settings {
    if block.settings.get(name) is some(own) {
      @add_rivals(tree, own + entries)
    } else {
      @add_rivals(tree, entries)
      block.settings[name] = entries
    }
  }
}

// A key that has been converted has the name that the others will get, so it's nobody's rival.
fn Merger.add_rivals(edit self, tree: Tree, entries: [Entry]) {
  keys = entries
    .map(entry => entry.key)
    .filter(key => names.setting_name(tree.text(key)) == tree.text(key))
  for at in 1..keys.size { @rivals.add((keys[0], keys[at])) }
}

fn is_merge_key(tree: Tree, key: Id) -> Bool { tree.text(key) == "<<" }
