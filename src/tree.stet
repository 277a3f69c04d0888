// A tree of settings, kept as a flat map from each place to what's there.
import json
import shlex

// The words that lead from the top of the tree, as in `interface eth0 mtu`.
pub type Place = List<Text>

// A section has no entry of its own. An item of a list has one, so that it can exist while empty.
pub type Entry = item | value(Text) | reference(target: Place)

pub type Tree = Map<Place, Entry>

pub const max_entries = 10_000  // Each value and each item counts as one.

// Whether every reference in the tree is to an item that it has.
pub spec fn has_every_target(tree: Tree) -> Bool {
  every _, entry in tree {
    if entry is :reference(target) { tree.get(target) == :item }
  }
}

// Returns the value as an operator gives it. An item has none.
pub fn Entry.word(self) -> Str? {
  match self {
    :item => none
    :value(text) => text
    :reference(target) => target[target.size - 1]
  }
}

// Returns what an operator would type after `set` to make this entry.
pub fn Entry.line(self, place: Place) -> Text {
  if @word() is some(word) { "{place.join(" ")} {shlex.quote(word)}" } else { place.join(" ") }
}

// Puts places in the order in which they're shown and applied. That's by their words, except that
// numbered items come first, by their numbers.
fn sort_places(edit places: [Place], is_item: fn([Text]) -> Bool) {
  places.sort_with((left, right) => {
    for depth in 0..min(left.size, right.size) {
      if left[depth] == right[depth] { continue }
      return match (
        item_number(left[..depth + 1], is_item),
        item_number(right[..depth + 1], is_item),
      ) {
        (some(first), some(second)) if first != second =>
          (first.size, first) < (second.size, second)
        (some(_), none) => true
        (none, some(_)) => false
        else => left[depth] < right[depth]
      }
    }

    left.size < right.size
  })
}

// Returns a numbered item's digits, without leading zeros. There may be too many for an Int.
fn item_number(place: [Text], is_item: fn([Text]) -> Bool) -> Str? {
  name = try place.last()
  if not name.bytes.all(byte => byte.is_digit()) or not is_item(place) { return none }
  name[name.skip(0, "0")..]
}

// Returns a line for each entry at `top` or under it.
pub fn listing(tree: Tree, top: Place) -> Text {
  var places = tree.keys().filter(place => place.starts_with(top))
  sort_places(edit places, place => tree.get(place) == :item)
  places.map(place => "{tree[place].line(place)}\n").join("")
}

// Returns the tree as nested JSON objects whose values are strings. It takes no schema, since the
// confirmed settings may have been made under another.
pub fn to_json(tree: Tree) -> Text {
  var text = "", places = tree.keys()
  sort_places(edit places, place => tree.get(place) == :item)
  add_object(edit text, tree, places, 0)
  text
}

// `places` are sorted, and share their first `depth` words.
// allow(may-not-terminate): each call is a word deeper, and a schema has at most 8 levels.
fn add_object(edit text: Text, tree: Tree, places: [Place], depth: Size) {
  // An item's own entry comes first, and isn't one of its members.
  members = if places.first()?.size == depth { places[1..] } else { places }
  text.add("\{")
  for at, member in members.chunks_by(place => place[depth]) {
    if at > 0 { text.add(",") }
    text.add("{json.quote(member[0][depth])}:")
    if member[0].size == depth + 1 and tree[member[0]].word() is some(word) {
      text.add(json.quote(word))
    } else {
      add_object(edit text, tree, member, depth + 1)
    }
  }

  text.add("}")
}

pub fn changed_places(before: Tree, after: Tree) -> List<Place> {
  // Every difference is found, and nothing else is.
  claim every place: Place { result.has(place) == (before.get(place) != after.get(place)) }

  var places = before.keys().filter(place => before.get(place) != after.get(place))
  places.append(after.keys().filter(place => not before.has(place)))
  sort_places(edit places, place => before.get(place) == :item or after.get(place) == :item)
  places
}

// Returns a line with `-` for each entry that goes, and one with `+` for each that comes.
pub fn differences(before: Tree, after: Tree) -> Text {
  claim lists_differences(result, before, after)

  var text = ""
  places = changed_places(before, after)
  for at, place in places {
    invariant every done in places[..at] { lists_place(text, before, after, done) }

    if before.get(place) is some(entry) { text.add(entry.signed_line("-", place)) }
    if after.get(place) is some(entry) { text.add(entry.signed_line("+", place)) }
  }

  text
}

fn Entry.signed_line(self, sign: Str, place: Place) -> Text { "{sign} {@line(place)}\n" }

// Whether `text` has the old and the new entry of every place where the trees differ.
pub spec fn lists_differences(text: Str, before: Tree, after: Tree) -> Bool {
  every place: Place {
    if before.get(place) != after.get(place) { lists_place(text, before, after, place) }
  }
}

spec fn lists_place(text: Str, before: Tree, after: Tree, place: Place) -> Bool {
  (before.get(place) is not some(gone) or text.contains(gone.signed_line("-", place)))
    and (after.get(place) is not some(added) or text.contains(added.signed_line("+", place)))
}
