// Runs the built server through mishaps that a trial could cause, and that mustn't leave the trial
// on the machine.
import exec
import io
import net
import tasks
import ./client {
  as_ann, ask, becomes_true, launch_server, port, start_server, stop_cleanly, wait_until_applied,
  write_program,
}

// The program notes each input, and ends once there's no file `held`.
const notes_its_input = "cat >> given; while [ -e held ]; do sleep 0.1; done"

fn hostnames_given() -> Text {
  io.read_text("given").replace(`{"hostname":"`, " ").replace(`"}`, "").trim()
}

fn wait_until_given(hostnames: Str) {
  if not becomes_true(() => hostnames_given() == hostnames) {
    panic("the program got `{hostnames_given()}`, and not `{hostnames}`")
  }
}

// The terminal closes during the trial's own run.
fn check_closed_terminal() {
  server = start_server(["--apply", "./apply"], has_terminal: true)
  as_ann(ann => {
    for line in ["configure", "set hostname a", "trial 1m", "confirm", "set hostname b"] {
      _ = ask(edit ann, line)
    }

    io.save("held", "")
    ann.send("trial 3s\n")
    wait_until_given("a b")
  })

  Net.close(Exec.stream(server, :output) else panic("it has a terminal"))
  _ = tasks.sleep(300ms)
  io.remove("held")
  wait_until_given("a b a")
  as_ann(ann => {
    wait_until_applied(edit ann)
    expired = "trial 2 reverted: it wasn't confirmed in time\n"
    if not becomes_true(() => ask(edit ann, "history").ends_with(expired)) {
      panic("the trial didn't end at its deadline")
    }
  })

  stop_cleanly(server)
}

fn check_taken_port() {
  io.save("given", "")
  killed = start_server(["--apply", "./apply"])
  as_ann(ann => {
    for line in ["configure", "set hostname c", "trial 1h"] { _ = ask(edit ann, line) }
  })

  _ = exec.stop(killed, :kill, 10s)

  _squatter = net.listen("127.0.0.1", port())
  write_program("sleep 1; cat >> given")
  server = launch_server(["--apply", "./apply"])
  if exec.wait_for_end(server) is not :exited(1) { panic("the server didn't exit with 1") }
  if hostnames_given() != "a c a" { panic("the program got `{hostnames_given()}`") }
}

fn main() {
  io.save("schema.json", `[{"name":"hostname","type":"text"}]`)
  write_program(notes_its_input)
  check_closed_terminal()
  check_taken_port()
}
