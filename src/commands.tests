import ./refusal { Refusal }

test "an abbreviation is matched against the current mode's commands alone" {
  expect find("ex", :editing([])) == :exit
  expect find("e", :editing([])) fails Refusal { message: "`e` is ambiguous: edit, exit" }
  expect find("ex", :viewing) fails Refusal { message: "there's no command `ex` here" }
  expect find("u", :editing(["system"])) == :up
  expect find("u", :editing([])) fails Refusal { .. }
}

test "every start of every command is accepted exactly where no other command begins with it" {
  mode = each(Mode.viewing, Mode.editing([]), Mode.editing(["system"]))
  for command in Command.all {
    for size in 0..=command.word.size {
      word = command.word[..size]
      match of_mode(mode).filter(other => other.word.starts_with(word)) {
        [only] => expect find(word, mode) == only
        else => expect find(word, mode) fails Refusal { .. }
      }
    }
  }
}

test "any line is split or refused" (line: List<u8>) {
  words = split(line) catch _ { return }
  expect words.all(word => not word.has('\n') and not word.has('\r'))
}

expect split(" set \t name 'a b' \"ann's\" #3 ") == ["set", "name", "a b", "ann's", "#3"]
expect split("").is_empty()
expect split("set name ann's") fails Refusal { message: "a quote or a backslash is unfinished" }
expect split([0xff]) fails Refusal { message: "the line isn't UTF-8" }

test "a word can't hold a control character, even by an escape" {
  line = each("a\rb'\r'", "'a\tb'", `$'a\nb'`, `$'\x1b[2J'`)
  expect split(line) fails Refusal { message: "the line has a control character" }
}
