import ./refusal { Refusal }

expect split(" set \t name 'a b' \"ann's\" #3 ") == ["set", "name", "a b", "ann's", "#3"]
expect split("").is_empty()
expect split("set name ann's") fails Refusal { message: "a quote or a backslash is unfinished" }
expect split([0xff]) fails Refusal { message: "the line isn't UTF-8" }

test "a word can't hold a control character, even by an escape" {
  line = each("a\rb'\r'", "'a\tb'", `$'a\nb'`, `$'\x1b[2J'`)
  expect split(line) fails Refusal { message: "the line has a control character" }
}
