// The schema, which says what a tree of settings may hold.
import ./values { ValueType }

pub data Node { name: Text, help: Text, shape: Shape }

// A list holds any number of named items, and its nodes are what each item has.
pub type Shape = section(List<Node>) | list(List<Node>) | setting(Setting)

pub data Setting { value_type: ValueType, is_required: Bool }

pub data Schema { nodes: List<Node> }
