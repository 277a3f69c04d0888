import ./examples { example_schema, place_of }
import ./refusal { Refusal }

test "names are expanded at each level, and an item's name is kept as it is" {
  (schema, words) = (example_schema(), place_of("f f r r 10 a drop"))
  target = schema.follow(words)
  expect target.place == place_of("firewall filter r rule 10 action")
  expect target.items == [place_of("firewall filter r"), place_of("firewall filter r rule 10")]
  expect target.found is :setting(setting) and setting.is_required
  expect target.rest == ["drop"]
}

test "words can stop at a section, a list or an item" {
  schema = example_schema()
  expect schema.follow([]).found is :section(_)
  expect schema.follow(place_of("sys ssh")).found is :section(_)
  expect schema.follow(place_of("int")).found is :list(_)
  expect schema.follow(place_of("int eth0")).found is :item(_)
}

test "a name only matches at its own level" {
  schema = example_schema()
  expect schema.follow(place_of("mtu")) fails Refusal {
    message: "there's no setting or section `mtu` here",
  }

  expect schema.follow(place_of("interface eth*")) fails Refusal { .. }
}
