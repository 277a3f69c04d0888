// What an operator does in a scene, on a connection that the scene names.
import server/scenarios { close, write_bytes }
import ./host { token_of }

pub const greeting = "Confirm or Revert Console. Sign in with `login TOKEN`.\n[login] "
pub const not_saved = "error: that couldn't be saved, so nothing has changed"

// Sends text on the named connection, which stays open, and returns what arrives within a second.
pub fn send(connection: Str, text: Str) -> Text {
  write_bytes(connection, text, 1s).bytes().utf8_lossy()
}

// Reads what has come unasked, so that it isn't taken for part of the next reply.
pub fn drop_notices(connection: Str) { _ = send(connection, "") }

// Sends a line, and returns the reply without its prompts.
pub fn ask(connection: Str, line: Str) -> Text {
  send(connection, "{line}\n").lines().filter_map(each => without_prompts(each)).join("\n")
}

// If a notice came just before a reply, the reply begins on the line of the notice's prompt.
fn without_prompts(line: Str) -> Text? {
  if not line.starts_with("[") { return line }
  rest = line.cut_text("] ").1 else panic("the prompt is unfinished")
  if rest.is_empty() { none } else { without_prompts(rest) }
}

expect without_prompts("[edit] error: no") == "error: no" and without_prompts("[edit] ") is none

// Sends lines that have to succeed with nothing to say.
pub fn enter(connection: Str, lines: [Str]) {
  for line in lines { expect ask(connection, line) == "" }
}

// Opens a new connection that has the operator's name, and returns what she's told.
pub fn sign_in(operator: Str) -> Text { sign_in_on(operator, operator) }

pub fn sign_in_on(connection: Str, operator: Str) -> Text {
  expect send(connection, "") == greeting
  welcome = ask(connection, "login {token_of(operator)}")
  expect welcome.starts_with("Signed in as {operator}.")
  welcome
}

pub fn sign_in_to_edit(operator: Str) {
  _ = sign_in(operator)
  enter(operator, ["configure"])
}

// Bo signs in afresh to ask, so this works after a restart too.
pub fn visit(line: Str) -> Text {
  _ = sign_in("bo")
  reply = ask("bo", line)
  close("bo")
  reply
}

pub fn undated_history() -> List<Text> {
  visit("history").lines().map(line => Text(line.cut(' ').1 else ""))
}

// Returns the history after trial 1, without its dates.
pub fn later_history() -> List<Text> { undated_history()[2..] }
