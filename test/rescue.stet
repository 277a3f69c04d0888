// Runs the built server through mishaps that a trial could cause, and that mustn't leave the trial
// on the machine.
import exec
import io
import net
import tasks
import server/listener { Connection }
import ./client {
  as_ann, ask, becomes_true, launch_server, port, read_reply, start_server, stop_cleanly,
  wait_until_applied, write_program,
}

const sample_schema: [u8] = embed "../schema.json"

// The program notes each input, and ends once there's no file `held`.
const notes_its_input = "cat >> given; while [ -e held ]; do sleep 0.1; done"

fn hostnames_given() -> Text {
  io.read_text("given").replace(`{"system":{"hostname":"`, " ").replace(`"}}`, "").trim()
}

fn wait_until_given(hostnames: Str) {
  if not becomes_true(() => hostnames_given() == hostnames) {
    panic("the program got `{hostnames_given()}`, and not `{hostnames}`")
  }
}

fn wait_until_recorded(edit ann: Connection, latest_event: Str) {
  if not becomes_true(() => ask(edit ann, "history").ends_with(" {latest_event}\n")) {
    panic("the history doesn't end with `{latest_event}`")
  }
}

// Starts a server with no data, and confirms the hostname `a` as trial 1.
fn start_with_hostname_a(has_terminal: Bool = false) -> exec.Child {
  io.remove_tree("data")
  io.save("given", "")
  write_program(notes_its_input)
  server = start_server(["--apply", "./apply"], has_terminal)
  as_ann(ann => {
    for line in ["configure", "set system hostname a", "trial 1m", "confirm"] {
      _ = ask(edit ann, line)
    }
  })

  server
}

// Drafts the hostname `b`, and sends `lines` in one write. Returns once the trial's run has begun,
// which then lasts until `end_held_run`.
fn begin_held_run(edit ann: Connection, lines: Str) {
  for line in ["configure", "set system hostname b"] { _ = ask(edit ann, line) }
  io.save("held", "")
  ann.send(lines)
  wait_until_given("a b")
}

// It first gives the server time to notice a mishap.
fn end_held_run() {
  _ = tasks.sleep(300ms)
  io.remove("held")
}

fn check_closed_terminal() {
  server = start_with_hostname_a(has_terminal: true)
  as_ann(ann => begin_held_run(edit ann, "trial 3s\n"))
  Net.close(Exec.stream(server, :output) else panic("it has a terminal"))
  end_held_run()

  wait_until_given("a b a")
  as_ann(ann => {
    wait_until_applied(edit ann)
    wait_until_recorded(edit ann, "trial 2 reverted: it wasn't confirmed in time")
  })

  stop_cleanly(server)
}

// The `confirm` is refused, and the `revert` behind it isn't lost.
fn check_reset_connection() {
  server = start_with_hostname_a()
  as_ann(ann => {
    begin_held_run(edit ann, "trial 1m\nconfirm\nrevert\n")
    net.reset(ann.socket)
  })

  end_held_run()
  wait_until_given("a b a")
  as_ann(ann => wait_until_recorded(edit ann, "trial 2 reverted: ann asked for that"))
  stop_cleanly(server)
}

fn check_half_closed_connection() {
  server = start_with_hostname_a()
  as_ann(ann => {
    begin_held_run(edit ann, "trial 1m\nconfirm\n")
    _ = Net.shutdown(ann.socket)
    end_held_run()
    for expected in [
      "Trial 2 is live. It will be reverted unless you confirm it within 1m0s.\n",
      "error: that confirm was sent before trial 2 was live, so enter it again\n",
    ] {
      reply = read_reply(edit ann)
      if reply != expected { panic("she read {reply}, and not {expected}") }
    }
  })

  stop_cleanly(server)
}

// A scene can't show the SIGTERM, since there it ends a server that has no task waiting for it.
fn check_taken_port(is_told_to_stop: Bool) {
  killed = start_with_hostname_a()
  as_ann(ann => {
    for line in ["configure", "set system hostname b", "trial 1m"] { _ = ask(edit ann, line) }
  })

  _ = exec.stop(killed, :kill, 10s)

  _squatter = net.listen("127.0.0.1", port())
  io.save("begun", "")
  write_program("echo yes > begun; sleep 2; cat >> given")
  server = launch_server(["--apply", "./apply"])
  if not becomes_true(() => not io.read("begun").is_empty()) { panic("the program wasn't run") }

  ending = if is_told_to_stop { exec.stop(server, :term, 30s) } else { exec.wait_for_end(server) }
  if ending is not :exited(1) { panic("the server didn't exit with 1") }
  if hostnames_given() != "a b a" { panic("the program got `{hostnames_given()}`") }
}

fn main() {
  io.save("schema.json", sample_schema)
  check_closed_terminal()
  check_reset_connection()
  check_half_closed_connection()
  check_taken_port(is_told_to_stop: false)
  check_taken_port(is_told_to_stop: true)
}
