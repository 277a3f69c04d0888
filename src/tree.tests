import ./commands
import ./draft { Draft }
import ./editing
import ./examples { example_schema, tree_with }

test "differences are in the tree's order, and leave out what's the same" {
  before = tree_with(["system hostname a", "int eth1 mtu 1500", "int eth0 state up"])
  after = tree_with(["system hostname b", "system ssh interface eth0", "int eth0 state up"])
  expect differences(before, after) == """
    - interface eth1
    - interface eth1 mtu 1500
    - system hostname a
    + system hostname b
    + system ssh interface eth0

    """
  expect differences(after, after) == ""
}

test "a shown value can be typed back in" (text: Text) {
  // The console refuses any other text.
  if not commands.is_printable(text) or text.size > 1_000 { return }

  place: Place = ["system", "hostname"]
  var draft = Draft()
  editing.set(edit draft, example_schema(), commands.split(Entry.value(text).line(place)))
  expect draft.entry(Map(), place) == :value(text)
}

test "JSON has an object for each section, list and item, and a string for each value" {
  expect to_json(Map()) == `{}`
  expect to_json(tree_with(["sys ssh int eth0", "int eth0.1", "int eth0 mtu 1500", "sys host a"]))
    == `{"interface":{"eth0":{"mtu":"1500"},"eth0.1":{}},`
      + `"system":{"hostname":"a","ssh":{"interface":"eth0"}}}`
  expect to_json(tree_with(["firewall filter in rule 1 action drop", "firewall filter out"]))
    == `{"firewall":{"filter":{"in":{"rule":{"1":{"action":"drop"}}},"out":{}}}}`
}

test "every value can be read back from the JSON" (descriptions: Map<u8, Text>) {
  var tree = Tree()
  for name, text in descriptions {
    tree[["interface", "{name}", "description"]] = :value(text)
    tree[["interface", "{name}"]] = :item
  }

  decoded = json.decode<Map<Text, Map<Text, Map<Text, Text>>>>(to_json(tree))
  expect decoded.values().sum(items => items.size) == descriptions.size
  for name, text in descriptions {
    expect decoded["interface"]["{name}"] == Map.of_pairs([("description", text)])
  }
}

// ## Order

table Word  | text: Str {
  dash      | "-1"
  fraction  | "1.5"
  digit_led | "10a"
  other_led | "2a"
  capital   | "X"
  longer    | "eth10"
  shorter   | "eth2"
}

type Zeros = Int where 0 <= it <= 2

// A huge number is 10^40 more than its `value`.
type Name = number(value: u8, is_huge: Bool, leading: Zeros) | word(Word)

fn Name.spelled(self) -> Text {
  match self {
    :number(value, is_huge, leading) => "0".repeat(leading)
      + if is_huge { "1{Int(value).zero_pad(40)}" } else { "{value}" }
    :word(word) => word.text
  }
}

fn Name.rank(self) -> Int {
  :number(value, is_huge, _) = self else return 2_000
  if is_huge { 1_000 + Int(value) } else { value }
}

fn in_order(names: [Name]) -> List<Text> {
  var spelled = names.sorted_by(name => (name.rank(), name.spelled())).map(name => name.spelled())
  spelled.dedup()
  spelled
}

fn object_of(names: [Text], value: Str) -> Text {
  `{` + names.map(name => "\"{name}\":{value}").join(",") + `}`
}

type Names = List<Name> where 1 <= it.size <= 12

test "in lists at any depth, numbered items come first by number, and ties and the rest by text" (
  outer: Names,
  inner: Names,
) {
  var tree = Tree()
  for filter in outer.map(name => name.spelled()) {
    for rule in inner { tree[["filter", filter, "rule", rule.spelled()]] = :item }
    tree[["filter", filter]] = :item
  }

  var lines = List<Text>()
  for filter in in_order(outer) {
    lines.push("filter {filter}\n")
    for rule in in_order(inner) { lines.push("filter {filter} rule {rule}\n") }
  }

  expect listing(tree, []) == lines.join("")
  expect differences(Map(), tree) == lines.map(line => "+ {line}").join("")
  expect differences(tree, Map()) == lines.map(line => "- {line}").join("")
  rules = object_of(["rule"], object_of(in_order(inner), `{}`))
  expect to_json(tree) == object_of(["filter"], object_of(in_order(outer), rules))
}

test "items that go, come and change are listed in one order" {
  before = tree_with(["int 100", "int 20 mtu 68", "int 5"])
  after = tree_with(["int 10", "int 20 mtu 69", "int -"])
  expect differences(before, after).replace(" interface", "").lines()
    == ["- 5", "+ 10", "- 20 mtu 68", "+ 20 mtu 69", "- 100", "+ -"]
}

test "sections and settings aren't items, so they're in the order of their text" {
  tree: Tree =
    Map.of_pairs([(["9", "2"], :value("a")), (["9", "10"], :value("b")), (["10"], :value("c"))])
  expect listing(tree, []) == "10 c\n9 10 b\n9 2 a\n"
  expect differences(tree, Map()) == "- 10 c\n- 9 10 b\n- 9 2 a\n"
  expect to_json(tree) == `{"10":"c","9":{"10":"b","2":"a"}}`
}
