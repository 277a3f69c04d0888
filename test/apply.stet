// Runs the built server with real programs, for what a fake one can't show: full pipes, signals,
// variables and the processes that a program starts.
import exec
import io
import system
import tasks
import server/listener { Connection }
import ./client {
  as_ann, ask, becomes_true, read_reply, start_server, stop_cleanly, wait_until_applied,
  write_program,
}

// Tries her draft with a program that runs `body`, and leaves her with that draft again.
fn check_trial(edit ann: Connection, body: Str, expected: Str) {
  wait_until_applied(edit ann)
  write_program(`[ "$(head -c 2)" = "{}" ] && exit` + "\n{body}")
  ann.send("trial 1h\n")
  reply = read_reply(edit ann)
  if not reply.lines()[0].contains(expected) { panic("`{body}` gave {reply}") }
  if not reply.starts_with("error") { _ = ask(edit ann, "revert") }
  _ = ask(edit ann, "recall")
}

// Whether the process whose id is in the file is running. A zombie isn't.
fn is_running(pid_file: Path) -> Bool {
  pid = io.read_text(pid_file).trim().to_int() else panic("that isn't a process's id")
  exec.run("ps -o stat= -p {pid}").output_if_ok() is some(state) and not state.contains("Z")
}

fn check_bad_programs(edit ann: Connection) {
  check_trial(edit ann, "exit 0", "is live.")  // It leaves more unread than a pipe holds.
  check_trial(edit ann, "exec <&- >&- 2>&-; sleep 0.3; exit 4", ": exit code 4")
  check_trial(edit ann, "echo $# $(env | grep -c 0123456789abcdef) >&2; exit 1", "code 1: 0 0")
  check_trial(edit ann, "echo oops >&2; kill -9 $$", ": killed by a signal: oops")
  check_trial(edit ann, "yes | head -n 5000000 >&2; echo end >&2; exit 2", ": exit code 2: end")
  check_trial(edit ann, "yes & yes >&2", ": timed out: y")

  stubborn = "trap '' TERM; (setsid sleep 60 & echo $! > orphan); sleep 60"
  check_trial(edit ann, stubborn, ": timed out")
  if is_running("orphan") { panic("a stopped run left a process behind") }
}

// It may be her way back in, so it has to outlast the restoring too.
fn check_failed_run_keeps_its_service(edit ann: Connection) {
  check_trial(edit ann, "{leaves_a_service}\nmv service rescuer; exit 5", ": exit code 5")
  wait_until_applied(edit ann)
  _ = tasks.sleep(2s)
  if not is_running("rescuer") { panic("a failed run's service wasn't left alone") }
}

// The service goes on writing to the streams that it inherited, until it's told to stop.
const leaves_a_service = """
  for _ in $(seq 300); do
    [ -e finished ] && exit
    echo out; printf %9999s >&2; sleep 0.1
  done &
  echo $! > service
  """

// She's still connected, and her trial has left a service behind.
fn check_shutdown_during_trial(edit ann: Connection, server: exec.Child) {
  wait_until_applied(edit ann)
  write_program(leaves_a_service)
  _ = ask(edit ann, "trial 1h", "Trial ")

  // The last run takes longer than the listener's own shutdown may.
  write_program("sleep 5; cat > given")
  stop_cleanly(server)
  if io.read_text("given") != `{}` { panic("the shutdown didn't restore the machine") }

  _ = tasks.sleep(2s)
  if not is_running("service") { panic("the service wasn't left alone") }
}

fn main() {
  io.save(
    "schema.json",
    `[{"name":"note","type":"list","children":[{"name":"text","type":"text"}]}]`,
  )
  write_program("")
  server = start_server(["--apply", "./apply", "--apply-timeout", "8s"])
  as_ann(ann => {
    _ = ask(edit ann, "configure")
    for note in 0..300 {
      _ = ask(edit ann, "set note {note} text {"a".repeat(1_000)}")
    }

    check_bad_programs(edit ann)
    check_failed_run_keeps_its_service(edit ann)
    check_shutdown_during_trial(edit ann, server)
  })

  io.save("finished", "")
  if not becomes_true(() => not is_running("service") and not is_running("rescuer")) {
    panic("the services didn't finish")
  }
}
