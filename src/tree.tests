import ./commands
import ./draft { Draft }
import ./editing
import ./examples { example_schema, tree_with }

test "differences are in the tree's order, and leave out what's the same" {
  before = tree_with(["system hostname a", "int eth1 mtu 1500", "int eth0 state up"])
  after = tree_with(["system hostname b", "system ssh interface eth0", "int eth0 state up"])
  expect differences(before, after) == """
    - interface eth1
    - interface eth1 mtu 1500
    - system hostname a
    + system hostname b
    + system ssh interface eth0

    """
  expect differences(after, after) == ""
}

test "a shown value can be typed back in" (text: Text) {
  // The console refuses any other text.
  if not commands.is_printable(text) or text.size > 1_000 { return }

  place: Place = ["system", "hostname"]
  var draft = Draft()
  editing.set(edit draft, example_schema(), commands.split(Entry.value(text).line(place)))
  expect draft.entry(Map(), place) == :value(text)
}
