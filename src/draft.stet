// A draft is an operator's edits, and not a copy of the tree. It's applied to whatever is live, so
// it never undoes someone else's change to a place that she didn't edit.
import server/store
import ./refusal { refusal }
import ./tree { max_entries, Entry, Place, Tree }

pub type Draft {
  deleted: Set<Place> = Set(),  // Each takes everything under it too.
  written: Tree = Map(),        // These apply after the deletions.
}

pub Draft is store.Row

pub fn Draft.new() -> Draft { Draft {} }

pub fn Draft.is_empty(self) -> Bool { @deleted.is_empty() and @written.is_empty() }

// Returns what would be at `place` if the draft were applied to `live`.
pub fn Draft.entry(self, live: Tree, place: Place) -> Entry? {
  if @written.get(place) is some(entry) { return entry }
  if @deletes(place) { return none }
  try live.get(place)
}

pub fn Draft.applied_to(self, live: Tree) -> Tree {
  claim every place: Place { result.get(place) == @entry(live, place) }

  var tree = copy live
  tree.retain((place, _) => not @deletes(place))
  for place, entry in @written { tree[place] = entry }
  tree
}

pub fn Draft.changes(self, live: Tree) -> Bool { @applied_to(live) != live }

fn Draft.deletes(self, place: Place) -> Bool {
  any size in 0..=place.size { @deleted.has(place[..size]) }
}

// Writes an entry, along with the items that it's in.
pub fn Draft.write(edit self, items: [Place], place: Place, take entry: Entry) {
  is_full =
    @written.size + items.count(item => item != place and not @written.has(item)) >= max_entries
  if is_full and not @written.has(place) {
    fail refusal("a draft can't write more than {max_entries} values and items")
  }

  for item in items { @written[item] = :item }
  @written[place] = entry
}

// Whether anything would be at `top` or under it.
pub fn Draft.has_under(self, live: Tree, top: Place) -> Bool {
  @written.any((place, _) => place.starts_with(top))
    or live.any((place, _) => place.starts_with(top) and not @deletes(place))
}

// Deletes what's at `top`, and all that's under it.
pub fn Draft.delete(edit self, live: Tree, top: Place) {
  if not @has_under(live, top) { fail refusal("nothing is set at `{top.join(" ")}`") }
  @written.retain((place, _) => not place.starts_with(top))

  // Taking back her own addition mustn't delete what someone else adds there later.
  if live.any((place, _) => place.starts_with(top)) { @deleted.add(top) }
}
