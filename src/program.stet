// Runs the administrator's program, which puts a tree of settings into effect.
import exec
import net
import system
import tasks
import ./last_line { LastLine }
import ./tree { Tree }

const stop_grace = 1s       // from SIGTERM to SIGKILL
const errors_grace = 100ms  // how long its errors may stay open once it has exited
const chunk_size = 16_384

pub type Program {
  path: Setting,
  timeout: Duration,
  drains: List<exec.ChildId> = [],  // Those from `keep_draining` that haven't been waited for.
}

pub fn Program.new(take path: Setting, timeout: Duration) -> Program { Program { path, timeout } }

// A run is `stopped` if its task was canceled.
pub type Outcome = accepted | failed(why: Text) | stopped

// Returns once the program has ended.
pub fn Program.run(edit self, settings: Tree) -> Outcome {
  claim if result is :accepted { exec.wait_for_end returned :exited(0) and stop never called }

  input = tree.to_json(settings)
  :started(child) = exec.start("{@path}", start_options()) else {
    return if tasks.is_canceled() { :stopped } else { :failed("couldn't be started") }
  }

  errors = Exec.stream(child, :error) else panic("its errors go to a pipe")
  var last_error = LastLine()
  (_, _, ending) = tasks.race(
    () => then_idle(() => { _ = read_errors(errors, edit last_error) }),
    () => then_idle(() => write_input(child, input)),
    () => tasks.limit_waits(@timeout, () => exec.wait_for_end(child)),
  )

  if ending is :timed_out {
    stop(child)
  } else if not tasks.uncanceled(errors_grace, () => read_errors(errors, edit last_error)) {
    @keep_draining(errors)
  }

  cause: Text = match ending {
    :exited(0) => return :accepted
    :exited(code) => "exit code {code}"
    :killed(_) => "killed by a signal"
    :timed_out if tasks.is_canceled() => return :stopped
    :timed_out => "timed out"
    :gone => panic("nothing else waits for it")
  }

  :failed(if last_error.text() is some(line) { "{cause}: {line}" } else { cause })
}

// It runs as it would from the administrator's shell, and so does any service that it starts.
fn start_options() -> exec.Start {
  exec.Start {
    input: :pipe,
    output: :discard,
    error: :pipe,
    group: :tree_until_exit,
    settings: [exec.unset("TOKENS")],
    input_permit: exec.any_input(),
    overrides: exec.any_environment(),
    privileges: exec.any_privileges(),
  }
}

// Keeps `work` from ending a race, since a program may close its streams and carry on.
fn then_idle(work: fn()) {
  work()
  _ = tasks.sleep(forever)
}

// The program needn't read it. Only its exit code counts.
fn write_input(child: exec.Child, text: Str) {
  input = Exec.stream(child, :input) else return
  if Net.write(input, text) is :sent { Net.close(input) }
}

// Returns whether the stream has ended.
fn read_errors(errors: net.ConnId, edit last_error: LastLine) -> Bool {
  var chunk = List<u8>()
  while tasks.yield_now() {
    match Net.read(errors, edit chunk, chunk_size) {
      :ok(_) => last_error.add(chunk)
      :closed | :malformed => return true
      :timed_out | :canceled => break
    }

    chunk.clear()
  }

  false
}

// A service that a run leaves behind may share its errors, and would die of SIGPIPE if nobody read
// them. A task can't be the reader, since the service outlives this server.
fn Program.keep_draining(edit self, errors: net.ConnId) {
  for drain in replace(edit @drains, []) {
    if Exec.has_ended(drain) {
      _ = as_cleanup(() => exec.wait_for_end(drain))
    } else {
      @drains.push(drain)
    }
  }

  options = exec.Start { input: :conn(errors), group: :new_session, input_permit: exec.any_input() }
  match as_cleanup(() => exec.start_detached("cat", options)) {
    :started(drain) => @drains.push(drain)
    :not_runnable | :failed(_) => Log.line("can't start cat, to read a leftover service's errors")
  }
}

fn stop(child: exec.Child) {
  if exec.stop(child, :term, stop_grace) is :timed_out {
    // It's slow to die, and the next run mustn't overlap it.
    _ = tasks.uncanceled(forever, () => exec.wait_for_end(child))
  }
}
