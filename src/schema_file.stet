// Reads a schema from JSON, and refuses one that the console couldn't work with.
import format
import json { Json }
import ./commands
import ./refusal { refusal, Refusal }
import ./schema { Node, Schema, Setting, Shape }
import ./tree { Place }
import ./values { ValueType }

const max_nesting = 8

pub data Declaration is Json {
  name: Text,
  help: Text = "",
  required: Bool = false,
  kind: format.Flat<Kind>,
}

pub type Kind =
  | section(Children)
  | list(Children)
  | text
  | integer(Bounds)
  | choice(Choices)
  | address
  | network
  | reference(Target)

pub Kind is Json { tag = :member("type") }

pub data Children { children: List<Declaration> }
pub data Bounds { min: Int = Int.min_value(), max: Int = Int.max_value() }
pub data Choices { of: List<Text> }
pub data Target { to: Place }

// Whether the nodes have the declarations' names and nesting, and each reference's list.
spec fn keeps_references(declarations: [Declaration], nodes: [Node]) -> Bool {
  nodes.size == declarations.size and every at, declaration in declarations {
    nodes[at].name == declaration.name and shape_keeps_references(declaration, nodes[at].shape)
  }
}

spec fn shape_keeps_references(declaration: Declaration, shape: Shape) -> Bool {
  match declaration.kind.value {
    :section(inner) => shape is :section(nodes) and keeps_references(inner.children, nodes)
    :list(inner) => shape is :list(nodes) and keeps_references(inner.children, nodes)
    :reference(target) => shape is :setting(setting) and setting.value_type == :reference(target.to)
    :text | :integer(_) | :choice(_) | :address | :network => shape is :setting(_)
  }
}

pub fn build(declarations: [Declaration]) -> Schema {
  claim if succeeds { keeps_references(declarations, result.nodes) }

  Schema { nodes: build_nodes(declarations, [], declarations) }
}

fn build_nodes(declarations: [Declaration], parent: Place, top: [Declaration]) -> List<Node> {
  claim if succeeds { keeps_references(declarations, result) }

  if parent.size >= max_nesting { fail mistake(parent, "is nested over {max_nesting} deep") }
  check_names(declarations.map(declaration => declaration.name), parent)

  declarations.map(declaration => {
    place = copy parent + [declaration.name]
    if not commands.is_printable(declaration.help) {
      fail mistake(place, "has a control character in its help")
    }

    shape = build_shape(declaration, place, top)
    if declaration.required and shape is not :setting(_) {
      fail mistake(place, "isn't a setting, so it can't be required")
    }

    Node { name: declaration.name, help: declaration.help, shape }
  })
}

fn build_shape(declaration: Declaration, place: Place, top: [Declaration]) -> Shape {
  claim if succeeds { shape_keeps_references(declaration, result) }

  value_type: ValueType = match declaration.kind.value {
    :section(inner) => return :section(build_nodes(inner.children, place, top))
    :list(inner) => return :list(build_nodes(inner.children, place, top))
    :text => :text
    :address => :address
    :network => :network
    :integer(bounds) => {
      if bounds.min > bounds.max { fail mistake(place, "has its min above its max") }
      :integer(bounds.min, bounds.max)
    }
    :choice(choices) => {
      if choices.of.is_empty() { fail mistake(place, "has no choices") }
      check_names(choices.of, place)
      :choice(choices.of)
    }
    :reference(target) => {
      if not is_list(top, target.to) {
        fail mistake(place, "has to refer to a list that isn't inside another list")
      }

      :reference(target.to)
    }
  }

  :setting(Setting { value_type, is_required: declaration.required })
}

fn check_names(names: [Text], parent: Place) {
  var seen = Set<Text>()
  for name in names {
    if not values.is_name(name) { fail mistake(parent, "has `{name}`, which isn't a name") }
    if not seen.add(name) { fail mistake(parent, "has `{name}` twice") }
  }
}

// Whether `place` leads to a list through sections alone.
fn is_list(declarations: [Declaration], place: [Text]) -> Bool {
  [name, ..] = place else return false
  declaration = declarations.first_where(each => each.name == name) else return false
  match declaration.kind.value {
    :section(inner) => is_list(inner.children, place[1..])
    :list(_) => place.size == 1
    else => false
  }
}

fn mistake(place: Place, problem: Str) -> Refusal {
  refusal(
    if place.is_empty() { "the top level {problem}" } else { "`{place.join(" ")}` {problem}" }
  )
}
