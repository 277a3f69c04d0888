// The commands of each mode, and how a line is split into words.
import shlex
import ./abbreviation
import ./refusal { refusal }
import ./tree { Place }

// An operator edits at the top of the tree, or in a section or an item.
pub type Mode = viewing | editing(Place)

// Returns the place that a command's operands start from.
pub fn Mode.place(self) -> Place {
  if self is :editing(place) { place } else { [] }
}

pub type Scope = everywhere | viewing | editing | nested

pub table Command | word: Str   | operands: Str   | scope: Scope | summary: Str {
  configure       | "configure" | ""              | :viewing     | "Begin editing a draft"
  show            | "show"      | "[PLACE]"       | :everywhere  | "Show the live settings, or while editing, the draft"
  set             | "set"       | "PLACE [VALUE]" | :editing     | "Set a value, or add an item"
  delete          | "delete"    | "PLACE"         | :editing     | "Delete a place and all that's under it"
  diff            | "diff"      | ""              | :editing     | "Compare the whole draft with the live settings"
  check_draft     | "check"     | ""              | :editing     | "List what stops the draft from going live"
  discard         | "discard"   | ""              | :editing     | "Drop all of the draft's edits"
  trial           | "trial"     | "TIME"          | :editing     | "Put the draft live for a time, such as 90s or 5m"
  confirm         | "confirm"   | ""              | :everywhere  | "Keep the settings of your trial"
  revert          | "revert"    | ""              | :everywhere  | "End the trial, and restore the confirmed settings"
  recall          | "recall"    | ""              | :editing     | "Take the reverted trial's edits as your draft"
  status          | "status"    | ""              | :everywhere  | "Show the trial and its time left"
  sync            | "sync"      | ""              | :everywhere  | "Apply the confirmed settings to the machine again"
  descend         | "edit"      | "PLACE"         | :editing     | "Go into a section or an item"
  up              | "up"        | ""              | :nested      | "Go out by one level"
  top             | "top"       | ""              | :nested      | "Go out to the top"
  exit            | "exit"      | ""              | :editing     | "Stop editing, and keep the draft"
  help            | "help"      | ""              | :everywhere  | "List this mode's commands"
  history         | "history"   | "[COUNT]"       | :everywhere  | "Show how the latest trials began and ended"
  quit            | "quit"      | ""              | :everywhere  | "Close the connection"
}

pub fn Command.usage(self) -> Text { "{@word} {@operands}".trim_end() }

// This goes by the usage, where brackets mark what's optional. The command checks the rest.
pub fn Command.accepts(self, operand_count: Size) -> Bool {
  if operand_count > 0 { return not @operands.is_empty() }
  @operands.is_empty() or @operands.starts_with("[")
}

fn Command.is_in(self, mode: Mode) -> Bool {
  match @scope {
    :everywhere => true
    :viewing => mode is :viewing
    :editing => mode is :editing(_)
    :nested => mode is :editing(place) and not place.is_empty()
  }
}

pub fn of_mode(mode: Mode) -> List<Command> {
  claim every command: Command { result.has(command) == command.is_in(mode) }

  Command.all.filter(command => command.is_in(mode))
}

pub fn find(word: Str, mode: Mode) -> Command {
  // **Abbreviations.** One is accepted only when it matches one command in the current mode.
  claim if succeeds { result.is_in(mode) and result.word.starts_with(word) }
  claim if succeeds and result.word != word {
    every other: Command {
      if other.is_in(mode) and other.word.starts_with(word) { other == result }
    }
  }

  choose(word, of_mode(mode))
}

fn choose(word: Str, commands: [Command]) -> Command {
  claim if succeeds { commands.has(result) and result.word.starts_with(word) }
  claim if succeeds and result.word != word {
    every other in commands {
      if other.word.starts_with(word) { other == result }
    }
  }

  words = commands.map(command => Text(command.word))
  commands[abbreviation.expand(word, words, "command")]
}

// Words are quoted as in a shell. They end up on other operators' screens, so they can't hold
// anything that a terminal would act on.
pub fn split(line: [u8]) -> List<Text> {
  text = line.utf8() else fail refusal("the line isn't UTF-8")
  words = shlex.split(text) else fail refusal("a quote or a backslash is unfinished")
  if not words.all(word => is_printable(word)) { fail refusal("the line has a control character") }
  words
}

pub fn is_printable(text: Str) -> Bool { not text.chars.any(char => char.is_unsafe_to_print()) }
