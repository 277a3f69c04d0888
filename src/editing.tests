import ./examples { example_schema, place_of, tree_with }
import ./refusal { Refusal }

test "setting a value adds the items that it's in" {
  expect tree.listing(tree_with(["f f guard r 10 a dr", "int eth0"]), []) == """
    firewall filter guard
    firewall filter guard rule 10
    firewall filter guard rule 10 action drop
    interface eth0

    """
}

test "a refused set says why, and adds nothing" {
  schema = example_schema()
  for (words, message) in [
    ("sys", "`system` is a section, so name a setting in it"),
    ("int", "`interface` needs an item's name"),
    ("int a mtu", "`interface a mtu` needs a value: a whole number from 68 to 9000"),
    ("int a mtu 5", "the value has to be a whole number from 68 to 9000"),
    (
      "int a desc two words",
      "`interface a description` takes one value, so quote one that has spaces",
    ),
  ] {
    var draft = Draft()
    expect set(edit draft, schema, place_of(words)) fails Refusal(refused)
      and refused.message == message
    expect draft.is_empty()
  }
}

test "delete takes abbreviations, but not of an item's name, and no value" {
  (schema, live) = (example_schema(), tree_with(["interface eth0 mtu 1500"]))
  var draft = Draft()
  expect delete(edit draft, schema, live, place_of("int eth")) fails Refusal {
    message: "nothing is set at `interface eth`",
  }

  expect delete(edit draft, schema, live, place_of("int eth0 m 9000")) fails Refusal {
    message: "`interface eth0 mtu` has nothing under it",
  }

  delete(edit draft, schema, live, place_of("int eth0 m"))
  expect draft.applied_to(live) == tree_with(["interface eth0"])
}

test "a setting that the schema no longer has can be deleted" {
  live: Tree = Map.of_pairs([(place_of("system motd"), Entry.value("hello"))])
  var draft = Draft()
  delete(edit draft, example_schema(), live, place_of("system motd"))
  expect draft.applied_to(live).is_empty()
}
