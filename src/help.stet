// Tells the operator what she can type.
import unicode
import ./commands { Command, Mode }
import ./schema { Node, Schema, Target }
import ./tree { Place, Tree }
import ./values { ValueType }

pub const hint = "Words can be abbreviated. End a line with ? to see what can come next.\n"

// A line that ends in `?`. If that touches a word, it asks how the word can go on.
pub data Question { words: List<Text>, partial: Text = "" }

// Returns none if the line isn't a question. A `?` that's quoted or escaped doesn't make one.
pub fn parse_question(line: [u8]) -> Question? {
  typed = line.trim_end()
  before = try typed.strip_suffix("?")
  var words = commands.split(typed)

  // If the line is unfinished without its `?`, then a backslash was escaping that.
  _ = commands.split(before) catch _ { return none }
  last = words.pop() else panic("the ? is in a word")
  Question { words, partial: last.trim_suffix("?") }
}

pub fn list_commands(mode: Mode, partial: Str = "") -> Text {
  matches = commands.of_mode(mode).filter(command => command.word.starts_with(partial))
  format(matches.map(command => command_row(command)))
}

// `shown` is the tree that the operator sees in this mode, whose items are offered by name.
pub fn answer(question: Question, mode: Mode, schema: Schema, shown: Tree) -> Text {
  first = question.words.first() else return list_commands(mode, question.partial)
  command = commands.find(first, mode)
  if not command.operands.contains("PLACE") { return format([command_row(command)]) }

  words = mode.place() + question.words[1..]
  format(next_words(schema.follow(words), command, question.partial, shown))
}

// Something to type, and what it means.
type Row = List<Text>

fn format(rows: [Row]) -> Text {
  if rows.is_empty() { "Nothing can follow that.\n" } else { unicode.format_table(rows, []) }
}

fn command_row(command: Command) -> Row { [command.usage(), Text(command.summary)] }

fn next_words(target: Target, command: Command, partial: Str, shown: Tree) -> List<Row> {
  match target.found {
    :section(nodes) | :item(nodes) => nodes
      .filter(node => node.name.starts_with(partial))
      .filter(node => command is not :descend or node.shape is not :setting(_))
      .map(node => node_row(node))
    :list(_) => {
      var rows = item_rows(shown, target.place, partial)
      if command is :set | :descend { rows.push(["NAME", "A new item"]) }
      rows
    }
    :setting(setting) if command is :set and target.rest.is_empty() =>
      value_rows(setting.value_type, partial, shown)
    :setting(_) => []
  }
}

fn node_row(node: Node) -> Row {
  match node.shape {
    :list(_) => ["{node.name} NAME", node.help]
    :setting(setting) if setting.is_required => [node.name, "{node.help} (required)".trim_start()]
    :setting(_) | :section(_) => [node.name, node.help]
  }
}

fn value_rows(value_type: ValueType, partial: Str, shown: Tree) -> List<Row> {
  var rows: List<Row> = if value_type is :reference(list) {
    item_rows(shown, list, partial)
  } else {
    []
  }

  rows.push(["VALUE", value_type.description()])
  rows
}

fn item_rows(shown: Tree, list: Place, partial: Str) -> List<Row> {
  items = shown.keys().filter(place => place.size == list.size + 1 and place.starts_with(list))
  names = items.map(place => place[list.size]).filter(name => name.starts_with(partial))
  names.sorted().map(name => [name])
}
