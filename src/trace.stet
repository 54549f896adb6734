// Walks down from each document, and records every use of every value.
import ./answers { Answer }
import ./comments { Comments }
import ./comments/codes as comment_codes
import ./coverage { Coverage, Paths }
import ./labels { Label }
import ./merging { Block, Merger, Setting }
import ./names { Name, Vocabulary }
import ./places
import ./roles { Neighbors, Parent, Role, Surroundings, Unit }
import ./scaling
import ./scope { Nearby, Qualified, Scope, Source, Statements }
import ./shapes
import ./tree { Entry, Id, Tree }
import ./use_log { UseLog }
import ./verdict { Given, Use }
import ./words
import ./written

part clues, code_values, given, nearby, pairs

// `rivals` are pairs of keys of which one may override the other.
pub data Traced { uses: Map<Id, List<Use>>, rivals: Set<(Id, Id)> }

// All that a node inherits from above.
type Context {
  scope: Scope = Scope {},
  named_unit: Unit = :major,       // By the file's path, the keys and the labels.
  first_word_unit: Unit = :major,  // By the comments after those keys. See `Comments.about`.
  parent: Parent = Parent {},
  is_in_included_file: Bool = false,  // The file is being read by itself, as a template.
  template: Id? = none,  // The outermost key such as `defaults`, whose anchors are used elsewhere.
  coverage: Coverage = Coverage(),
  example: Example = Example {},
  quote: Quote = Quote {},
}

type Tracer {
  tree: read Tree,
  vocabulary: read Vocabulary,
  key_names: read Map<Text, Name>,
  answers: [Answer],
  asks_for_examples: Bool,
  paths: Paths,
  comments: Comments,
  anchors: Map<Id, Id>,  // See `Tree.nearest_anchors`.
  merger: Merger,
  uses: UseLog = UseLog(),

  // Aliases can lead to a node in exponentially many ways, but only in a few contexts, unless
  // each way has qualified currencies of its own.
  visited: Set<(Id, Id?, Context)> = Set(),
  visited_layers: Set<(List<Id>, List<Id>, Context)> = Set(),

  // The currencies within each node, and each set of layers, that has been searched for them.
  searched: Map<(Id, Ignored), List<Source>> = Map(),
  searched_layers: Map<(List<Id>, List<Id>, Ignored), List<Source>> = Map(),
}
  claim every key: Id {
    if @uses.has_amount_under(key) { @may_hold_amount(key) }
  }

spec fn Tracer.may_hold_amount(self, key: Id) -> Bool {
  @key_names.get(@tree.spelling(key)) is some(name) and name.may_hold_amount()
}

// Each file is limited in depth, but aliases can stack one nest on another.
const max_trace_depth = 1000

pub fn trace(tree: Tree, vocabulary: Vocabulary, answers: [Answer] = []) -> Traced {
  // However a value is reached, it's only an amount under a name for money that isn't converted
  // yet.
  claim if succeeds {
    every key: Id {
      if use_log.has_amount_under(result.uses, key) {
        vocabulary.name(tree.spelling(key)).may_hold_amount()
          and not words.has_minor_suffix(tree.spelling(key))
      }
    }
  }

  key_names = name_keys(tree, vocabulary)
  paths = Paths(tree, answers)
  merger = Merger(vocabulary, paths.answered_roots())
  var tracer = Tracer {
    tree,
    vocabulary,
    key_names,
    answers,
    asks_for_examples: answers.any(answer => answer.meant is :example),
    paths,
    comments: comments.read(tree, vocabulary.table),
    anchors: tree.nearest_anchors(),
    merger,
  }

  for file in tree.files {
    context = Context {
      named_unit: unit_of_path(file.name, vocabulary),
      is_in_included_file: file.is_included,
    }

    for root in file.roots {
      top = Context { ..context, coverage: tracer.paths.node(Coverage(), root) }
      tracer.visit(root, none, top) catch TooDeep(_) {
        fail tree.bad_input(root, "this is nested too deeply to follow")
      }
    }
  }

  tracer.paths.refuse_unmatched()
  var uses = tracer.uses.finish()
  comment_codes.cast_doubt(tree, vocabulary.table, edit uses)
  Traced { uses, rivals: tracer.merger.rivals }
}

// The names of a file and its folders are like keys above it, as exchange_rates.yaml shows.
fn unit_of_path(path: Str, vocabulary: Vocabulary) -> Unit {
  var unit = Unit.major
  for name in path.cut_last('.').0.split('/') {
    unit = unit.with_another(roles.unit_below(vocabulary.name(name)))
  }

  unit
}

fn name_keys(tree: Tree, vocabulary: Vocabulary) -> Map<Text, Name> {
  claim every key, name in result { name == vocabulary.name(key) }
  claim every key, name in result {
    if words.has_minor_suffix(key) { name.is_minor }
  }

  var found = Map<Text, Name>()
  for node in tree.nodes {
    :mapping(mapping) = node.value else continue
    for entry in mapping.entries {
      key = tree.text(entry.key)
      if not found.has(key) { found[key] = vocabulary.name(key) }
    }
  }

  found
}

// Visits a node that isn't just the values of one key. `key` is the nearest one above it.
fn Tracer.visit(edit self, id: Id, key: Id?, context: Context) {
  max_depth max_trace_depth

  tree = @tree
  owner = if tree.nodes[id].value is :mapping(_) { none } else { key }
  if @visited.has((id, owner, context)) { return }
  @visited.add((id, owner, context))
  match tree.nodes[id].value {
    :mapping(_) => @visit_block(@merger.block(tree, id), context)
    :list(items) => for at, item in items { @visit(item, key, @enter_item(at, item, context)) }
    :scalar(_) => if key is some(above) {
      role = @role(id, above, above, context, Neighbors {})
      use = Use {
        key: above,
        role: if role is :amount { :among_blocks } else { role },
        sources: [],
      }

      @record(id, use, context)
    }
  }
}

fn Tracer.visit_block(edit self, block: Block, context: Context) {
  entries = block.entries()
  clues = @clues(entries, context.parent)
  in_example = @search_example(block, entries)
  in_amount = @search_amount(block)
  for name, setting in block.settings {
    for entry in setting.entries {
      coverage = @paths.key(context.coverage, @tree.text(entry.key), setting.merged)

      // Working out a scope for each line of a long table of codes would take quadratic time.
      if @tree.scalar(entry.value) is not none and @written(entry.value) is :word {
        @record(entry.value, Use { key: entry.key, role: :other, sources: [] }, context)
        continue
      }

      var nearby = Nearby {
        in_others: in_example.outside(name),
        in_amount: in_amount.outside(name),
      }

      if not nearby.in_amount.is_empty() and not @is_one_amount(entry) { nearby.in_amount = [] }
      inner = @enter(entry, clues, nearby, coverage, context)
      if @is_values(entry.value) {
        @visit_values(entry.value, entry.key, entry.key, inner, clues.neighbors)
      } else {
        @visit(entry.value, entry.key, inner)
      }

      if @tree.nodes[entry.value].value is :mapping(_) {
        @visit_layers(setting, Context { ..inner, coverage })
      }
    }
  }
}

// The context of a key's value.
fn Tracer.enter(
  self,
  entry: Entry,
  clues: Clues,
  nearby: Nearby,
  coverage: Coverage,
  context: Context,
) -> Context {
  key = entry.key
  name = name_of(@key_names, @tree, key)
  block_unit = context.named_unit.with_another(clues.neighbors.label_unit)
  as_parent = Parent { meaning: name.heeded_meaning(), is_doubtful_fee: name.is_doubtful_fee() }
  is_below_template = context.template is some(outer) and @tree.is_before(outer, key)
  Context {
    ..context,
    scope: context.scope.for_key(clues.stated, name, key, nearby),
    named_unit: block_unit.with_another(roles.unit_below(name)),
    first_word_unit: context.first_word_unit.with_another(@comments.own_first_word(entry.value)),
    parent: if name.words.is_empty() { context.parent } else { as_parent },
    template: if name.is_template and not is_below_template { key } else { context.template },
    coverage: @paths.node(coverage, entry.value),
    example: @example(name, nearby, context.example),
    quote: context.quote.for_key(name, clues.has_both_sides, has_answers: not @answers.is_empty()),
  }
}

fn Tracer.enter_item(edit self, index: Int, item: Id, context: Context) -> Context {
  Context { ..context, coverage: @paths.item(context.coverage, index, item) }
}

// Visits what a loader would see if it merged a setting's mappings key by key.
fn Tracer.visit_layers(edit self, setting: Setting, context: Context) {
  max_depth max_trace_depth

  tree = @tree
  mappings = setting.mappings(tree)
  if mappings.is_empty() or mappings.size + setting.covered.size == 1 { return }
  if (mappings + setting.covered).all(id => @is_values(id)) { return }
  if @visited_layers.has((mappings, setting.covered, context)) { return }
  @visited_layers.add((mappings, setting.covered, context))
  @visit_block(@merger.layered(tree, mappings, setting.covered), context)
}

fn Tracer.is_values(self, id: Id) -> Bool { shapes.is_values(@tree, @vocabulary.table, id) }

// In `fee: {USD: 1}`, the `key` is fee and the `nearest_key` is USD.
fn Tracer.visit_values(
  edit self,
  id: Id,
  key: Id,
  nearest_key: Id,
  context: Context,
  block: Neighbors,
) {
  tree = @tree
  scope = context.scope
  match tree.nodes[id].value {
    :scalar(_) => {
      use = Use {
        key,
        role: @role(id, key, nearest_key, context, block),
        sources: @sources(id, scope),
        given: @given(context),
      }

      @record(id, use, context)
    }
    :list(items) => for at, item in items {
      @visit_values(item, key, nearest_key, @enter_item(at, item, context), block)
    }
    :mapping(mapping) => for entry in mapping.entries {
      code = tree.text(entry.key).upper_ascii()
      is_plain_code = not name_of(@key_names, tree, entry.key).codes.is_empty()
      sources =
        scope.with_own(Source { code: if is_plain_code { code } else { none }, at: entry.key })
      coverage = @paths.key(context.coverage, tree.text(entry.key))
      inner = Context { ..context, scope: Scope { sources, is_from_key: true }, coverage }
      @visit_values(entry.value, key, entry.key, inner, block)
    }
  }
}

fn Tracer.role(self, id: Id, key: Id, nearest_key: Id, context: Context, block: Neighbors) -> Role {
  claim if result == :amount { @may_hold_amount(key) }

  around = Surroundings {
    named_unit: context.named_unit,
    commented: @comments.about(id, nearest_key, above: context.first_word_unit),
    block,
    is_rate: context.quote.is_rate,
    has_currency: not context.scope.sources.is_empty() or not @given(context).is_empty(),
    is_per_currency: nearest_key != key,
  }

  roles.role(name_of(@key_names, @tree, key), around, @written(id))
}

fn Tracer.sources(self, id: Id, scope: Scope) -> List<Source> {
  if @written(id) is :number(number) and number.code is some(code) {
    return scope.with_own(Source { code, at: id })
  }

  scope.sources
}

fn Tracer.written(self, id: Id) -> written.Written {
  written.read(@tree.scalar(id) else panic("only a scalar is a value"), @vocabulary.table)
}

fn Tracer.record(edit self, id: Id, take use: Use, context: Context) {
  proved require if use.role == :amount { @may_hold_amount(use.key) }

  // A null holds no amount, so it neither changes nor holds back the values beside it.
  if @tree.scalar(id) is some(scalar) and scalar.is_null() { return }
  @uses.add(id, use, is_in_template: @is_in_template(id, context))
}

// A template only lends what's anchored after its key. An anchor before the key either takes the
// key along to each of its uses, as in `&a {base_fee: 1}`, or is one that the template borrows.
fn Tracer.is_in_template(self, id: Id, context: Context) -> Bool {
  if context.is_in_included_file { return true }
  context.template is some(key)
    and @anchors.get(id) is some(anchor)
    and @tree.is_before(key, anchor)
}

fn name_of(key_names: Map<Text, Name>, tree: Tree, key: Id) -> read Name {
  from key_names

  key_names.get(tree.text(key)) else panic("every key was named")
}
