import ./commands
import ./draft { Draft }
import ./editing
import ./examples { example_schema, tree_with }

test "differences are in the tree's order, and leave out what's the same" {
  before = tree_with(["system hostname a", "int eth1 mtu 1500", "int eth0 state up"])
  after = tree_with(["system hostname b", "system ssh interface eth0", "int eth0 state up"])
  expect differences(before, after) == """
    - interface eth1
    - interface eth1 mtu 1500
    - system hostname a
    + system hostname b
    + system ssh interface eth0

    """
  expect differences(after, after) == ""
}

test "a shown value can be typed back in" (text: Text) {
  // The console refuses any other text.
  if not commands.is_printable(text) or text.size > 1_000 { return }

  place: Place = ["system", "hostname"]
  var draft = Draft()
  editing.set(edit draft, example_schema(), commands.split(Entry.value(text).line(place)))
  expect draft.entry(Map(), place) == :value(text)
}

test "JSON has an object for each section, list and item, and a string for each value" {
  expect to_json(Map()) == `{}`
  expect to_json(tree_with(["sys ssh int eth0", "int eth0.1", "int eth0 mtu 1500", "sys host a"]))
    == `{"interface":{"eth0":{"mtu":"1500"},"eth0.1":{}},`
      + `"system":{"hostname":"a","ssh":{"interface":"eth0"}}}`
  expect to_json(tree_with(["firewall filter in rule 1 action drop", "firewall filter out"]))
    == `{"firewall":{"filter":{"in":{"rule":{"1":{"action":"drop"}}},"out":{}}}}`
}

test "every value can be read back from the JSON" (descriptions: Map<u8, Text>) {
  var tree = Tree()
  for name, text in descriptions {
    tree[["interface", "{name}", "description"]] = :value(text)
    tree[["interface", "{name}"]] = :item
  }

  decoded = json.decode<Map<Text, Map<Text, Map<Text, Text>>>>(to_json(tree))
  expect decoded.values().sum(items => items.size) == descriptions.size
  for name, text in descriptions {
    expect decoded["interface"]["{name}"] == Map.of_pairs([("description", text)])
  }
}
