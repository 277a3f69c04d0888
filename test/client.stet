// What the scripts share. The test runner starts each in an empty folder, and sets PROGRAM and
// PORT.
import exec
import io
import net
import settings
import tasks
import server/listener { Connection }

// Saves a shell script as ./apply.
pub fn write_program(body: Str) {
  io.save("apply", "#!/bin/sh\n{body}\n")
  _ = exec.output("chmod +x apply")
}

pub fn port() -> net.Port { settings.port("PORT") else panic("PORT isn't set") }

pub fn launch_server(flags: [Text], has_terminal: Bool = false) -> exec.Child {
  program = Env.get("PROGRAM") else panic("PROGRAM isn't set")
  usual: List<Text> = ["--listen", "127.0.0.1:{port()}", "--schema", "schema.json"]
  command = exec.any_program(program, usual + flags)
  tokens = exec.EnvVar { name: "TOKENS", value: "ann:0123456789abcdef" }
  :started(server) = exec.start(command, exec.Start {
    output: if has_terminal { :terminal } else { :pipe },
    error: if has_terminal { :terminal } else { :inherit },
    settings: [tokens],
  }) else panic("the server didn't start")

  server
}

// Returns once it's listening.
pub fn start_server(flags: [Text], has_terminal: Bool = false) -> exec.Child {
  server = launch_server(flags, has_terminal)
  output = Exec.stream(server, :output) else panic("its output can be read")
  var printed = List<u8>()
  while not printed.contains("listening on") {
    if Net.read(output, edit printed, 4_096) is not :ok(_) { panic("the server didn't start") }
  }

  server
}

pub fn stop_cleanly(server: exec.Child, time_limit: Duration = 30s) {
  if exec.stop(server, :term, time_limit) is not :exited(0) {
    panic("the server didn't stop cleanly")
  }
}

// Asks ten times a second, and returns false if it's still not so after 30 seconds.
pub fn becomes_true<E>(condition: fn() -> Bool fails E) -> Bool {
  for _ in 0..300 {
    if condition() { return true }
    _ = tasks.sleep(100ms)
  }

  false
}

// Returns what comes before the next prompt. No value in this test has a bracket.
pub fn read_to_prompt(edit connection: Connection) -> Text {
  reply = connection.read_until('[', 1 << 30)
  _ = connection.read_until(']', 4_096)
  _ = connection.read_exact(1)
  reply.utf8_lossy().trim_suffix("[")
}

// Returns the next reply, without notices. Those come whenever a record is saved: at a reply's end,
// or between replies with a prompt of their own.
pub fn read_reply(edit connection: Connection) -> Text {
  var text = read_to_prompt(edit connection)
  while text.starts_with("\n* ") { text = read_to_prompt(edit connection) }
  text.split('\n').filter(line => not line.starts_with("* ")).join("\n")
}

pub fn ask(edit connection: Connection, line: Str, beginning: Str = "") -> Text {
  connection.send("{line}\n")
  reply = read_reply(edit connection)
  if not reply.starts_with(beginning) or reply.starts_with("error") {
    panic("`{line.first_bytes(20)}` gave {reply.first_bytes(200)}")
  }

  reply
}

// Signs in on a new connection, which is closed once `work` is done.
pub fn as_ann<R, E>(work: fn(edit Connection) -> R fails E) -> R {
  socket = net.connect("127.0.0.1", port())
  var ann = listener.wrap_outgoing(socket.id(), 60s)
  _ = read_reply(edit ann)
  _ = ask(edit ann, "login 0123456789abcdef", "Signed in as ann.")
  work(edit ann)
}

pub fn wait_until_applied(edit ann: Connection) {
  if not becomes_true(() => not ask(edit ann, "status").contains("live settings")) {
    panic("the live settings were never applied")
  }
}
