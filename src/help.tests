import ./examples { example_schema, tree_with }
import ./refusal { Refusal }

expect parse_question("?") == Question { words: [] }
expect parse_question("set int ? ") == Question { words: ["set", "int"] }
expect parse_question("set int?") == Question { words: ["set"], partial: "int" }
expect parse_question(each("show", `set d "why?"`, `set d why\?`)) is none

// A way to type part of a word, and what it stands for.
table Piece     | typed: Str | meant: Str {
  letter        | `a`        | `a`
  backslash     | `\\`       | `\`
  space         | `\ `       | ` `
  mark          | `\?`       | `?`
  quote         | `\'`       | `'`
  single_quoted | `'\ ?'`    | `\ ?`
  double_quoted | `"? \\"`   | `? \`
  c_quoted      | `$'\'?'`   | `'?`
  empty         | `''`       | ""
}

test "however a word is quoted, a line is a question just when it ends in a bare ?" (
  pieces: List<Piece>,
) {
  (typed, meant) =
    (pieces.map(piece => piece.typed).join(""), pieces.map(piece => piece.meant).join(""))
  expect parse_question("set {typed}") is none
  expect parse_question("set {typed}?") == Question { words: ["set"], partial: meant }
  expect parse_question("set {typed}a ?") == Question { words: ["set", "{meant}a"] }
}

fn ask(line: Str, mode: Mode = :editing([])) -> Text {
  shown = tree_with(["interface eth1 mtu 1500", "interface eth0", "interface lo", "route eth9"])
  answer(parse_question(line) else panic("not a question"), mode, example_schema(), shown)
}

fn first_words(text: Str) -> Text { text.lines().map(line => line.cut(' ').0).join(" ") }

test "only the current mode's commands are offered" {
  expect first_words(ask("?", :viewing))
    == "configure show confirm revert status sync help history quit"
  expect first_words(ask("?"))
    == "show set delete diff check discard trial confirm revert recall status sync edit exit help history quit"
  expect first_words(ask("t?")) == "trial"
  expect first_words(ask("t?", :editing(["system"]))) == "trial top"
  expect ask("tr ?") == "trial TIME  Put the draft live for a time, such as 90s or 5m\n"
  expect ask("set ?", :viewing) fails Refusal { .. }
}

test "the schema's names are offered, from the current mode" {
  expect ask("set ?", :editing(["route", "out"])) == """
    destination  Where it leads (required)
    gateway      The next hop
    interface    The way out (required)

    """
  expect ask("show i?") == "interface NAME  Network interfaces\n"
  expect first_words(ask("edit sys ?")) == "ssh"
  expect ask("set x?") == "Nothing can follow that.\n"
}

test "items are offered for a list and for a reference" {
  expect first_words(ask("edit interface ?")) == "eth0 eth1 lo NAME"
  expect first_words(ask("delete interface e?")) == "eth0 eth1"
  expect first_words(ask("set sys ssh int l?")) == "lo VALUE"
}

test "a setting's type is described where its value goes" {
  expect ask("set int lo state ?") == "VALUE  one of up, down\n"
  expect ask(each("set int lo state up ?", "show int lo state ?")) == "Nothing can follow that.\n"
}
