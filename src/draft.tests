import ./examples { place_of }
import ./refusal { Refusal }

// A small world, in which edits often overlap. Item `a` begins item `ab`'s name.
type Item = a | ab
type Field = mtu | state

type Step =
  | write(Item, Field, u8)
  | add(Item)
  | delete_field(Item, Field)
  | delete_item(Item)
  | delete_list

fn item_place(item: Item) -> Place { place_of("interface {item.name}") }
fn field_place(item: Item, field: Field) -> Place { place_of("interface {item.name} {field.name}") }

// Takes a step in the draft, and in `model`, which is a plain tree that's edited directly.
fn take_step(step: Step, live: Tree, edit draft: Draft, edit model: Tree) {
  top = match step {
    :write(item, field, number) => {
      draft.write([item_place(item)], field_place(item, field), :value("{number}"))
      model[item_place(item)] = :item
      model[field_place(item, field)] = :value("{number}")
      return
    }
    :add(item) => {
      draft.write([item_place(item)], item_place(item), :item)
      model[item_place(item)] = :item
      return
    }
    :delete_field(item, field) => field_place(item, field)
    :delete_item(item) => item_place(item)
    :delete_list => place_of("interface")
  }

  size_before = model.size
  model.retain((place, _) => not "{place.join(" ")} ".starts_with("{top.join(" ")} "))
  if model.size < size_before {
    draft.delete(live, top)
  } else {
    expect draft.delete(live, top) fails Refusal { .. }
  }
}

fn draft_of(steps: [Step], live: Tree) -> Draft {
  var draft = Draft(), model = copy live
  for step in steps {
    take_step(step, live, edit draft, edit model)
    expect draft.applied_to(live) == model
  }

  draft
}

fn tree_of(steps: [Step], live: Tree = Map()) -> Tree { draft_of(steps, live).applied_to(live) }

test "a draft agrees with editing the tree directly" (earlier: List<Step>, steps: List<Step>) {
  _ = draft_of(steps, tree_of(earlier))
}

test "whatever goes live under a draft, no value is left without its item" (
  earlier: List<Step>,
  mine: List<Step>,
  theirs: List<Step>,
) {
  live = tree_of(earlier)
  merged = draft_of(mine, live).applied_to(tree_of(theirs, live))
  for place, _ in merged { expect merged.get(place[..2]) == :item }
}

test "a draft keeps what someone else changed, where she made no edit or took it back" {
  live = tree_of([:write(:a, :mtu, 1)])
  mine = draft_of([:write(:a, :state, 2), :add(:ab), :delete_item(:ab)], live)
  theirs = tree_of([:write(:a, :mtu, 3), :write(:ab, :mtu, 4)], live)
  expect mine.applied_to(theirs)
    == tree_of([:write(:a, :state, 2), :write(:a, :mtu, 3), :write(:ab, :mtu, 4)])
}

test "a full draft takes a new value only in place of an old one" {
  var draft = Draft()
  for number in 1..max_entries { draft.write([], ["{number}"], :item) }
  expect draft.write([item_place(:a)], field_place(:a, :mtu), :value("1")) fails Refusal { .. }
  draft.write([item_place(:a)], item_place(:a), :item)
  expect draft.write([], ["another"], :item) fails Refusal { .. }
  draft.write([], ["1"], :value("2"))
  expect draft.applied_to(Map()).size == max_entries
}
