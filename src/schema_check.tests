import ./examples { example_schema, place_of, schema_of, tree_with }
import ./refusal { Refusal }

fn problems_with(lines: [Str]) -> List<Text> { problems(example_schema(), tree_with(lines)) }

expect problems_with([]).is_empty()
expect problems_with(["interface a filter b", "firewall filter b"]).is_empty()

expect problems_with(["firewall filter b rule 1"])
  == ["`firewall filter b rule 1 action` is required"]

// An item with that name in another list doesn't count, and nor does one with a longer name.
expect problems_with(["interface b filter b", "firewall filter bb"])
  == ["`interface b filter` refers to `firewall filter b`, which doesn't exist"]

test "a required setting in a section is needed even if the section is empty" {
  schema = schema_of(
    `[{"name":"s","type":"section","children":[{"name":"x","type":"text","required":true}]}]`
  )
  expect problems(schema, Map()) == ["`s x` is required"]
}

test "an entry that was made under another schema is a problem" {
  (words, entry): (Str, Entry) = each(
    ("system motd", :value("hello")),
    ("system host", :value("short for hostname")),
    ("system hostname first", :value("a")),
    ("system hostname", :item),
    ("system ssh", :value("on")),
    ("system ssh port", :value("0")),
    ("system ssh interface", :value("eth0")),
    ("system ssh interface", :reference(place_of("route eth0"))),
    ("interface eth0 state", :value("u")),
    ("interface eth1", :value("a")),
    ("interface eth1 mtu", :value("1500")),
  )
  var tree = tree_with(["interface eth0"])
  tree[place_of(words)] = entry
  expect problems(example_schema(), tree)
    == ["`{words}` doesn't fit the schema, so set it again or delete it"]
}

// Returns the lines that say why a tree can't go live, if it has this many empty items, and each of
// them needs this many settings.
fn complaints(item_count: Size, required_count: Size) -> List<Text> {
  settings =
    List.filled_by(required_count, n => `{"type":"text","required":true,"name":"` + "s{n}\"}")
  schema = schema_of(`[{"name":"l","type":"list","children":[` + settings.join(",") + "]}]")
  var tree = Tree()
  for item in 0..item_count { tree[place_of("l {item}")] = :item }
  check_fit(schema, tree) catch Refusal(refused) {
    return refused.message.lines()[1..].map(line => Text(line.trim()))
  }

  []
}

test "a draft with a million problems gets a short refusal" {
  expect complaints(10_000, 100).size == 101
}

type Count = Int where 0 <= it <= 30

test "a refusal has up to 100 true problems, and says if there are more" (
  items: Count,
  required: Count,
) {
  lines = complaints(items, required)
  all = List.filled_by(items * required, n => "`l {n / required} s{n % required}` is required")
  if all.size <= 100 {
    expect lines == all.sorted()
  } else {
    expect lines[100..] == ["and there are more"]
    expect Set.of(lines[..100]).intersection(Set.of(all)).size == 100
  }
}

test "a tree may have 10,000 entries" {
  var tree = Tree()
  for number in 0..10_000 { tree[place_of("interface {number}")] = :item }
  expect problems(example_schema(), tree).is_empty()
  tree[place_of("interface another")] = :item
  expect problems(example_schema(), tree) == ["there are more than 10000 values and items"]
}
