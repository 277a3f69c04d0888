// One operator's session, and what each command does to it. Every line of a reply ends in a
// newline, and none begins with `[`, which marks the prompt.
import ./commands { Command }
import ./help
import ./refusal { refusal, Refusal }
import ./state { database }

const default_history_size = 20

pub type Session { operator: Text, pub readonly has_quit: Bool = false }

pub fn Session.new(operator: Str) -> Session { Session { operator } }

pub fn Session.welcome(self) -> Text { "Signed in as {@operator}. Type `help` for the commands.\n" }

pub fn Session.prompt(self) -> Text { "[view] " }

pub fn Session.respond(edit self, line: [u8]) -> Text {
  @run_line(line) catch Refusal(refused) { "error: {refused.message}\n" }
}

fn Session.run_line(edit self, line: [u8]) -> Text {
  words = commands.split(line)
  command = commands.find(words.first() else return "")
  operands = words[1..]
  if command.operands.is_empty() and not operands.is_empty() { fail wrong_usage(command) }

  match command {
    :help => help.list_commands(Command.all)
    :history => list_history(operands)
    :quit => {
      @has_quit = true
      "Goodbye.\n"
    }
  }
}

fn wrong_usage(command: Command) -> Refusal { refusal("usage: {command.usage()}") }

fn list_history(operands: [Text]) -> Text {
  count: Size = match operands {
    [] => default_history_size
    [word]
      if word.parse_digits(10) is some(number) and Size.of(number) is some(size) and size > 0 =>
        size
    else => fail wrong_usage(:history)
  }

  events = database.state().latest_events(count)
  if events.is_empty() { return "There have been no trials.\n" }
  events.map(event => "{event.line()}\n").join("")
}
