// Checks a tree against the schema, to find what stops it from going live.
import ./refusal { refusal }
import ./schema { Node, Schema }
import ./tree { has_every_target, max_entries, Entry, Place, Tree }

const max_listed_problems = 100

// Whether every setting that the schema declares as a reference is to an item in the declared list.
// `has_every_target` alone would pass one that was kept as plain text.
pub spec fn has_declared_targets(schema: Schema, tree: Tree) -> Bool {
  every place, entry in tree { has_declared_target(schema, tree, place, entry) }
}

spec fn has_declared_target(schema: Schema, tree: Tree, place: Place, entry: Entry) -> Bool {
  some(:setting(setting)) = schema.declared_at(place) else return true
  :reference(list) = setting.value_type else return true
  entry is :reference(item)
    and item.size == list.size + 1
    and item.starts_with(list)
    and tree.get(item) == :item
}

// Refuses a tree that has problems, and lists them.
pub fn check_fit(schema: Schema, tree: Tree) {
  claim if succeeds {
    has_every_target(tree) and has_declared_targets(schema, tree)
  }

  found = problems(schema, tree)
  if not found.is_empty() {
    fail refusal("the draft can't go live:\n  {found.join("\n  ")}")
  }
}

pub fn problems(schema: Schema, tree: Tree) -> List<Text> {
  claim if result.is_empty() {
    has_every_target(tree) and has_declared_targets(schema, tree)
  }

  claim result.size <= 101  // However many there are, she gets a reply that she can read.

  var found = List<Text>()
  if tree.size > max_entries {
    found.push("there are more than {max_entries} values and items")
  }

  add_missing(edit found, tree, [], schema.nodes)
  for place, entry in tree {
    if found.size > max_listed_problems { break }  // Every item could lack every setting.
    add_problems(edit found, schema, tree, place, entry)
  }

  found.sort()
  if found.size > max_listed_problems {
    found.truncate(max_listed_problems)
    found.push("and there are more")
  }

  found
}

fn add_problems(edit found: List<Text>, schema: Schema, tree: Tree, place: Place, entry: Entry) {
  claim found.size >= (old found).size
  claim if entry is :reference(item) and tree.get(item) != :item { not found.is_empty() }
  claim if found.is_empty() { has_declared_target(schema, tree, place, entry) }

  // An entry fitted when it was set, but the server may have restarted with another schema since.
  misfit = "`{place.join(" ")}` doesn't fit the schema, so set it again or delete it"
  target = schema.follow(place) catch _ { return found.push(misfit) }
  is_in_place = target.place == place and target.items.all(item => tree.get(item) == :item)
  match target.found {
    :item(nodes) if is_in_place and entry is :item => add_missing(edit found, tree, place, nodes)
    :setting(setting) if is_in_place and setting.value_type.allows(entry) => {
      if entry is :reference(item) and tree.get(item) != :item {
        found.push("`{place.join(" ")}` refers to `{item.join(" ")}`, which doesn't exist")
      }
    }
    else => found.push(misfit)
  }
}

// Looks for required settings in `parent` and in its sections. Each item is looked at separately.
fn add_missing(edit found: List<Text>, tree: Tree, parent: Place, nodes: [Node]) {
  claim found.size >= (old found).size

  for node in nodes {
    match node.shape {
      :section(inner) => add_missing(edit found, tree, copy parent + [node.name], inner)
      :setting(setting) if setting.is_required => {
        place = copy parent + [node.name]
        if not tree.has(place) { found.push("`{place.join(" ")}` is required") }
      }
      :setting(_) | :list(_) => {}
    }
  }
}
