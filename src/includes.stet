// Connects each include to the file that it names. One that can't be followed stops the run, since
// the file that was meant might hold a currency, or share an amount.
import ./folder
import ./tree { Entry, FileId, Id, Mapping, Tree, Value }

const include_keys: List<Text> = [
  "include", "includes", "$include", "$ref", "extends", "import", "imports",
]

// Replaces each `!include` with the file's root, and moves each entry such as `include: a.yaml` to
// its mapping's `included`. `unread` are the paths in the folder that were passed over.
pub fn link(edit tree: Tree, unread: Set<Text> = Set()) {
  var by_name = Map<Text, FileId>(), nodes = Map<FileId, List<Id>>()
  for id: FileId, file in tree.files { by_name[file.name] = id }
  for id: Id, node in tree.nodes {
    if node.value is not :scalar(_) { nodes.get_or_insert(node.file, []).push(id) }
  }

  var linker = Linker { by_name, unread, nodes }
  for file in linker.by_name.values() {
    linker.link_file(edit tree, file) catch TooDeep(_) {
      fail tree.BadInput { message: "{tree.files[file].name}: includes go too deep to follow" }
    }
  }
}

type Linker {
  by_name: Map<Text, FileId>,
  unread: Set<Text>,
  nodes: Map<FileId, List<Id>>,  // The lists and mappings of each file.
  started: Set<FileId> = Set(),
  finished: Set<FileId> = Set(),
}

fn Linker.link_file(edit self, edit tree: Tree, file: FileId) {
  max_depth 200

  if @started.has(file) { return }
  @started.add(file)
  for id in copy (@nodes.get(file) else []) {
    tree.nodes[id].value = match copy tree.nodes[id].value {
      :list(items) => :list(@follow_tags(edit tree, items))
      :mapping(mapping) => :mapping(@link_mapping(edit tree, mapping))
      :scalar(scalar) => :scalar(scalar)
    }
  }

  for at, root in copy tree.files[file].roots {
    tree.files[file].roots[at] = @link_root(edit tree, root)
  }

  @finished.add(file)
}

// A scalar is never copied, since it's one value however it's reached.
fn Linker.link_root(edit self, edit tree: Tree, id: Id) -> Id {
  root = @follow_tag(edit tree, id)
  if root == id or tree.scalar(root) is not none { return root }
  stand_in = tree.add_node(tree.nodes[root])
  tree.stand_ins[stand_in] = root
  stand_in
}

fn Linker.link_mapping(edit self, edit tree: Tree, mapping: Mapping) -> Mapping {
  var linked = Mapping { entries: [] }
  for entry in mapping.entries {
    references = tree.items(entry.value)
    if include_keys.has(tree.text(entry.key)) and references.any(id => @is_reference(tree, id)) {
      for id in references { linked.included.push(@follow(edit tree, id)) }
    } else {
      linked.entries.push(Entry { key: entry.key, value: @follow_tag(edit tree, entry.value) })
    }
  }

  linked
}

// Tells `includes: common` from `includes: [support, training]`, which is just data.
fn Linker.is_reference(self, tree: Tree, id: Id) -> Bool {
  match tree.nodes[id].value {
    :scalar(scalar) => not scalar.is_literal()
      or scalar.text.find_in(path_marks) is not none
      or not @candidates(tree, id).is_empty()
    :mapping(mapping) =>
      mapping.entries.any(entry => folder.has_extension(tree.scalar(entry.value)?.text else ""))
    :list(_) => false
  }
}

const path_marks = ascii_set("./\\#$")

fn Linker.follow_tags(edit self, edit tree: Tree, ids: [Id]) -> List<Id> {
  var followed = List<Id>()
  for id in ids { followed.push(@follow_tag(edit tree, id)) }
  followed
}

fn Linker.follow_tag(edit self, edit tree: Tree, id: Id) -> Id {
  tag = (tree.scalar(id) else return id).tag else return id
  if tag == "!include" { return @follow(edit tree, id) }
  if tag.contains("include") or tag.contains("import") or folder.has_extension(tree.text(id)) {
    fail tree.bad_input(id, "{tag} may include a file, but only !include can be followed")
  }

  id
}

// Returns the root of the file that a scalar names.
fn Linker.follow(edit self, edit tree: Tree, id: Id) -> Id {
  path = copy (tree.scalar(id) else fail tree.bad_input(id, "expected the name of a file")).text
  file = match @candidates(tree, id) {
    [only] if @by_name.has(only) => @by_name[only]
    [] | [_] => fail tree.bad_input(id, "{path} isn't one of the files being read")
    else => fail tree.bad_input(id, "{path} could be more than one file")
  }

  if @started.has(file) and not @finished.has(file) {
    fail tree.bad_input(id, "{path} ends up including itself")
  }

  @link_file(edit tree, file)
  tree.files[file].is_included = true
  [root] = tree.files[file].roots else fail tree.bad_input(id, "{path} has to hold one document")
  tree.includes[id] = root
  root
}

// The files that a scalar may name, read or not. It can leave out the extension.
fn Linker.candidates(self, tree: Tree, id: Id) -> List<Text> {
  path = resolve(tree.files[tree.nodes[id].file].name, tree.text(id)) else return []
  if @by_name.has(path) { return [path] }
  folder.extensions
    .map(extension => path + extension)
    .filter(name => @by_name.has(name) or @unread.has(name))
}

// The path below the folder that `reference` means in the file `from`, if it stays in the folder.
fn resolve(from: Str, reference: Str) -> Text? {
  names_a_folder = reference.split('/').last() is some("" | "." | "..")
  if names_a_folder or reference.starts_with("/") { return none }
  var names = from.split('/').list()
  _ = names.pop()
  for name in reference.split('/') {
    match name {
      "" | "." => {}
      ".." => _ = try names.pop()
      else => names.push(name)
    }
  }

  names.join("/")
}
