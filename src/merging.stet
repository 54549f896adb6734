// Works out what a mapping holds once other mappings are merged into it.
import ./names { Vocabulary }
import ./scaling
import ./shapes
import ./tree { Entry, FileId, Id, Tree }

// The settings that are in force, by `names.setting_name`.
pub data Block { settings: Map<Text, Setting> = Map() }

// A setting has several entries if the mappings that were merged in each have it. Loaders differ on
// which of those wins, so all of them count.
//
// They also differ on a mapping that overrides an included one. Some replace it, and some merge the
// two key by key. So `covered` keeps the included ones, and both readings count.
//
// `converted` has the merged entries such as `fee_minor: 50 JPY`, which may state a currency. It
// keeps those that are overridden, since an earlier run may have done that by renaming a `fee`.
pub data Setting {
  entries: List<Entry> = [],
  covered: List<Id> = [],
  converted: List<Entry> = [],
  merged: List<Merged> = [],
}

// A setting's value, or one that it covers, came through this mapping, which an answer may be for.
pub data Merged { value: Id, through: Id }

fn Setting.values(self) -> List<Id> { @entries.map(entry => entry.value) + @covered }

pub fn Block.entries(self) -> List<Entry> {
  @settings.values().flat_map(setting => setting.entries)
}

pub fn Setting.mappings(self, tree: Tree) -> List<Id> {
  @entries.map(entry => entry.value).filter(id => tree.nodes[id].value is :mapping(_))
}

fn Block.add_all(edit self, other: Block) {
  for name, setting in other.settings {
    edit own = @settings.get_or_insert(name, Setting {})
    for entry in setting.entries { own.entries.push_unique(entry) }
    for id in setting.covered { own.covered.push_unique(id) }
    for entry in setting.converted { own.converted.push_unique(entry) }
    if not setting.merged.is_empty() {
      own.merged = Set.of(own.merged + setting.merged).into_list()
    }
  }
}

fn Block.note_merged(edit self, other: Block, through: Id) {
  for name, setting in other.settings {
    @settings[name].merged += setting.values().map(value => Merged { value, through })
  }
}

pub type Merger {
  vocabulary: Vocabulary,
  answered_roots: Set<Id>,
  bases: Map<Id, Block> = Map(),

  // Pairs of keys of which one may override the other, so that they have to keep the same name.
  pub readonly rivals: Set<(Id, Id)> = Set(),
}

pub fn Merger.new(vocabulary: Vocabulary, answered_roots: Set<Id>) -> Merger {
  Merger { vocabulary, answered_roots }
}

const max_merge_depth = 1000

pub fn Merger.block(edit self, tree: Tree, id: Id) -> Block {
  max_depth max_merge_depth

  :mapping(mapping) =
    tree.nodes[id].value else fail tree.bad_input(id, "only a mapping can be merged")
  var block = Block {}, merged = List<Id>()
  for entry in mapping.entries {
    if is_merge_key(tree, entry.key) {
      merged += tree.items(entry.value)
    } else {
      name = names.setting_name(tree.text(entry.key))
      block.settings.get_or_insert(name, Setting {}).entries.push(entry)
    }
  }

  // A key that's written twice overrides itself.
  for _, setting in block.settings {
    if setting.entries.size > 1 { @add_rivals(tree, setting.entries) }
  }

  file = tree.nodes[id].file
  @inherit(tree, edit block, @sum(tree, merged), :replaces_within(file))
  included = @sum(tree, mapping.included)
  @add_beside_included(tree, edit block, file, included)
  @inherit(tree, edit block, included, :covers)
  block
}

// What a setting's mappings hold if they're merged with those that they cover.
pub fn Merger.layered(edit self, tree: Tree, mappings: [Id], covered: [Id]) -> Block {
  var block = Block {}
  @inherit(tree, edit block, @sum(tree, mappings, are_layers: true), :covers)
  @inherit(tree, edit block, @sum(tree, covered, are_layers: true), :covers)
  block
}

fn Merger.sum(edit self, tree: Tree, bases: [Id], are_layers: Bool = false) -> Block {
  var sum = Block {}
  for base in bases {
    if not @bases.has(base) { @bases[base] = @block(tree, base) }
    sum.add_all(@bases[base])
    if @answered_roots.has(base) or (are_layers and not @answered_roots.is_empty()) {
      sum.note_merged(@bases[base], base)
    }
  }

  sum
}

// An entry that `<<` brought from another file was included too, so it overrides no include.
fn Merger.add_beside_included(self, tree: Tree, edit block: Block, file: FileId, included: Block) {
  for name, setting in included.settings {
    edit own = block.settings.get(name) else continue
    local = own.entries.filter(entry => tree.nodes[entry.key].file == file)
    for entry in @not_overridden(tree, setting.entries, local) { own.entries.push_unique(entry) }
  }
}

// A key replaces what `<<` brought from its own file. What came from another was included, so the
// key covers that, as it does if the include is written in place.
type Override = replaces_within(FileId) | covers

fn Override.covered(self, tree: Tree, lower: Setting) -> List<Id> {
  entries = match self {
    :replaces_within(file) => lower.entries.filter(entry => tree.nodes[entry.key].file != file)
    :covers => lower.entries
  }

  Setting { entries }.mappings(tree) + lower.covered
}

// Gives a block the settings that it doesn't override.
fn Merger.inherit(edit self, tree: Tree, edit block: Block, lower: Block, override: Override) {
  for name, setting in lower.settings {
    edit own = block.settings.get(name) else {
      @add_rivals(tree, setting.entries)
      block.settings[name] = setting
      continue
    }

    @add_rivals(tree, copy own.entries + setting.entries)
    own.entries += @not_overridden(tree, setting.entries, own.entries)
    for entry in setting.entries + setting.converted {
      is_bare_number = scaling.is_decimal(tree.scalar(entry.value)?.text else "")
      if tree.text(entry.key) != name and not is_bare_number { own.converted.push_unique(entry) }
    }

    for id in override.covered(tree, setting) { own.covered.push_unique(id) }
    own.merged += setting.merged.filter(each => own.values().has(each.value))
  }
}

fn Merger.not_overridden(self, tree: Tree, lower: [Entry], upper: [Entry]) -> List<Entry> {
  lower.filter(entry => not upper.any(each => @overrides(tree, each.key, entry)))
}

// fee_minor overrides a `fee` that's yet to be converted, but no key that will keep its name.
fn Merger.overrides(self, tree: Tree, key: Id, lower: Entry) -> Bool {
  name = tree.text(lower.key)
  if tree.text(key) == name { return true }
  tree.text(key) == names.renamed(name)
    and @vocabulary.name(name).heeded_meaning() is some(:money | :vague)
    and shapes.is_values(tree, @vocabulary.table, lower.value)
}

// A key that has been converted has the name that the others will get, so it's nobody's rival.
fn Merger.add_rivals(edit self, tree: Tree, entries: [Entry]) {
  keys = entries
    .map(entry => entry.key)
    .filter(key => names.setting_name(tree.text(key)) == tree.text(key))
  for at in 1..keys.size { @rivals.add((keys[0], keys[at])) }
}

fn is_merge_key(tree: Tree, key: Id) -> Bool { tree.text(key) == "<<" }
