// The commands, and how a line is split into words.
import shlex
import ./abbreviation
import ./refusal { refusal }

pub table Command | word: Str | operands: Str | summary: Str {
  help            | "help"    | ""            | "List these commands"
  history         | "history" | "[COUNT]"     | "Show how the latest trials began and ended"
  quit            | "quit"    | ""            | "Close the connection"
}

pub fn Command.usage(self) -> Text { "{@word} {@operands}".trim_end() }

pub fn find(word: Str) -> Command {
  Command.all[abbreviation.expand(word, Command.all.map(command => "{command.word}"), "command")]
}

// Words are quoted as in a shell. They end up on other operators' screens, so they can't hold
// anything that a terminal would act on.
pub fn split(line: [u8]) -> List<Text> {
  text = line.utf8() else fail refusal("the line isn't UTF-8")
  words = shlex.split(text) else fail refusal("a quote or a backslash is unfinished")
  if not words.all(word => is_printable(word)) { fail refusal("the line has a control character") }
  words
}

pub fn is_printable(text: Str) -> Bool { not text.chars.any(char => char.is_unsafe_to_print()) }
