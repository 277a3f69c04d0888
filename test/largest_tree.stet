// Puts the largest tree through the built server, since a simulation doesn't show what that costs.
import exec
import io
import server/listener { Connection }
import ./client {
  as_ann, ask, read_to_prompt, start_server, stop_cleanly, wait_until_applied, write_program,
}

// The largest tree: seven lists deep, with the longest names and values, and 10,000 entries.
// Those are six outer items, and 526 inner ones that have 18 values each.
const list_depth = 7
const item_count = 526
const values_per_item = 18
const entry_count = 10_000

fn long_name(number: Int) -> Text { "{number}".pad_start(64, 'n') }

fn largest_schema() -> Text {
  var nodes = List.filled_by(100, i => `{"type":"text","name":"` + long_name(i) + `"}`).join(",")
  for _ in 0..list_depth {
    nodes = `{"type":"list","name":"` + long_name(0) + `","children":[` + nodes + "]}"
  }

  "[{nodes}]"
}

// Sends a command for each value in the largest tree.
fn for_each_value(edit connection: Connection, command: Str, value: Str = "") {
  _ = ask(edit connection, "edit {"n {long_name(0)} ".repeat(list_depth - 1)}")
  for item in 0..item_count {
    for setting in 0..values_per_item {
      _ = ask(edit connection, "{command} n {long_name(item)} {long_name(setting)} {value}")
    }
  }

  _ = ask(edit connection, "top")
}

fn expect_lines(reply: Str, count: Int) {
  if reply.count("\n") != count { panic("expected {count} lines, but got {reply.count("\n")}") }
}

// Returns the confirmed settings, and leaves the largest possible change on trial.
fn confirm_one_and_try_another(edit ann: Connection) -> Text {
  _ = ask(edit ann, "configure")
  for_each_value(edit ann, "set", "a".repeat(1_000))
  _ = ask(edit ann, "check", "The draft has no problems.")
  _ = ask(edit ann, "trial 1h", "Trial 1 is live.")
  _ = ask(edit ann, "confirm", "Trial 1 is confirmed.")
  confirmed = ask(edit ann, "show")
  expect_lines(confirmed, entry_count)

  for_each_value(edit ann, "delete")  // The saved draft keeps each deletion too.
  for_each_value(edit ann, "set", "b".repeat(1_000))
  expect_lines(ask(edit ann, "diff"), 2 * item_count * values_per_item)
  _ = ask(edit ann, "trial 1h", "Trial 2 is live.")
  expect_lines(ask(edit ann, "status"), 2 * item_count * values_per_item + 1)
  confirmed
}

fn check_restored_and_let_expire(edit ann: Connection, confirmed: Str) {
  if ask(edit ann, "show") != confirmed { panic("the restart didn't restore the settings") }

  _ = ask(edit ann, "configure")
  _ = ask(edit ann, "recall", "- ")
  ann.send("trial 1s\n")
  var heard: Text = ""
  while not heard.contains("trial 3 reverted: it wasn't confirmed in time") {
    heard += read_to_prompt(edit ann)
    if heard.contains("error") { panic("`trial 1s` gave {heard}") }
  }

  if not heard.contains("Trial 3 is live.") { panic("the recalled draft wasn't tried") }
  if ask(edit ann, "show") != confirmed { panic("the deadline didn't restore the settings") }
  if not ask(edit ann, "history").contains("trial 2 reverted: the server restarted") {
    panic("the restart wasn't recorded")
  }
}

fn try_recalled_draft(edit ann: Connection) {
  _ = ask(edit ann, "configure")
  _ = ask(edit ann, "recall", "- ")
  _ = ask(edit ann, "trial 1h", "Trial 4 is live.")
}

// The machine drifts, which here means that it loses its file, and she puts that right.
fn sync_lost_file(edit ann: Connection) {
  wait_until_applied(edit ann)
  io.remove("given")
  _ = ask(edit ann, "sync", "The settings will be applied again.")
  wait_until_applied(edit ann)
}

fn expect_given(letter: Str) {
  (given, value) = (io.read_text("given"), letter.repeat(1_000))
  if given.split('"').filter(part => part == value).size != item_count * values_per_item {
    panic("the program didn't get every value of {letter}")
  }
}

fn main() {
  io.save("schema.json", largest_schema())
  first = start_server([])
  confirmed = as_ann(confirm_one_and_try_another)
  _ = exec.stop(first, :kill, 10s)

  second = start_server([])
  as_ann(ann => check_restored_and_let_expire(edit ann, confirmed))
  stop_cleanly(second, time_limit: 10s)

  write_program("cat > given")
  third = start_server(["--apply", "./apply"])
  as_ann(sync_lost_file)
  expect_given("a")
  as_ann(try_recalled_draft)
  expect_given("b")
  stop_cleanly(third)
  expect_given("a")
}
