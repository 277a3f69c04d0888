// A tree of settings, kept as a flat map from each place to what's there.

// The words that lead from the top of the tree, as in `interface eth0 mtu`.
pub type Place = List<Text>

// A section has no entry of its own. An item of a list has one, so that it can exist while empty.
pub type Entry = item | value(Text) | reference(target: Place)

pub type Tree = Map<Place, Entry>

pub const max_entries = 10_000  // Each value and each item counts as one.
