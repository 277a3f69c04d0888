import ./examples { example_schema, schema_of }

expect example_schema().nodes.map(node => node.name) == ["system", "interface", "route", "firewall"]

fn nested(levels: Int) -> Text {
  opening = `{"name":"s","type":"section","children":[`
  "[{opening.repeat(levels - 1)}" + `{"name":"x","type":"text"}` + "]}".repeat(levels - 1) + "]"
}

test "a schema may be eight levels deep" {
  expect schema_of(nested(8)).nodes.size == 1
  expect schema_of(nested(9)) fails Refusal { message: "`s s s s s s s s` is nested over 8 deep" }
}

test "a mistake in a schema is named" {
  lists = `{"name":"l","type":"list","children":[{"name":"m","type":"list","children":[]}]}`
  no_list = "`a` has to refer to a list that isn't inside another list"
  for (declaration, message) in [
    (`{"name":"l","type":"text"}`, "the top level has `l` twice"),
    (`{"name":"a b","type":"text"}`, "the top level has `a b`, which isn't a name"),
    (`{"name":"a","type":"text","help":"x\ny"}`, "`a` has a control character in its help"),
    (`{"name":"a","type":"integer","min":2,"max":1}`, "`a` has its min above its max"),
    (`{"name":"a","type":"choice","of":[]}`, "`a` has no choices"),
    (`{"name":"a","type":"choice","of":["x","x"]}`, "`a` has `x` twice"),
    (
      `{"name":"a","type":"list","required":true,"children":[]}`,
      "`a` isn't a setting, so it can't be required",
    ),
    (`{"name":"a","type":"reference","to":[]}`, no_list),
    (`{"name":"a","type":"reference","to":["a"]}`, no_list),
    (`{"name":"a","type":"reference","to":["k"]}`, no_list),
    (`{"name":"a","type":"reference","to":["l","m"]}`, no_list),
  ] {
    expect schema_of("[{lists},{declaration}]") fails Refusal(refused)
      and refused.message == message
  }
}

test "a misspelled type or field is refused" {
  declaration = each(
    `{"name":"a","type":"txt"}`,
    `{"name":"a","type":"text","requierd":true}`,
    `{"name":"a","type":"integer","mni":1}`,
  )
  expect schema_of("[{declaration}]") fails json.Error { .. }
}
