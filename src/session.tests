// These drive a session directly, for timings that a scene can't produce. A slow save stops the
// whole of a simulated server, but a real one goes on answering from what was saved before.
import system { FakeDisk }
import ./examples { example_schema }

with Fs, Disk, FileInfo, FileControl = FakeDisk.new()

const review_first = "error: the live settings changed under your draft, so review `diff` first\n"

fn text_of(reply: Reply) -> Text {
  :ready(text) = reply else panic("there's no program to wait for")
  text
}

fn Session.ask(edit self, lifetime: Lifetime, line: Str) -> Text {
  text_of(@respond(example_schema(), lifetime, line))
}

// Answers as if the trial's time were up while a `confirm` that came in time is still being saved.
fn Session.ask_past_deadline(edit self, lifetime: Lifetime, line: Str) -> Text {
  late = Now { ..lifetime.now(), uptime: 1h }
  text_of(@run_line(example_schema(), lifetime, database.state().value, late, line))
}

// Ann has a hostname on trial, and Bo has begun a draft on top of that.
fn begin_trial_and_draft(lifetime: Lifetime) -> (Session, Session) {
  var (ann, _) = begin("ann", lifetime)
  for line in [
    "configure",
    "set system ssh port 22",
    "trial 1m",
    "confirm",
    "set system hostname gate",
  ] {
    _ = ann.ask(lifetime, line)
  }

  expect ann.ask(lifetime, "trial 1m").starts_with("Trial 2 is live.")
  var (bo, _) = begin("bo", lifetime)
  for line in ["configure", "set interface eth0"] { expect bo.ask(lifetime, line) == "" }
  (ann, bo)
}

test "a draft needs a fresh review if she saw the older settings while a confirm was being saved" {
  with saved_state.Store = database.open_in("data") {
    lifetime = Lifetime.begin()
    var (ann, bo) = begin_trial_and_draft(lifetime)

    // He deletes what looks like just the SSH port, and it would now take her hostname.
    expect bo.ask_past_deadline(lifetime, "show system") == "system ssh port 22\n"
    expect bo.ask_past_deadline(lifetime, "delete system") == ""
    expect ann.ask(lifetime, "confirm") == "Trial 2 is confirmed.\n"

    expect bo.ask(lifetime, "trial 1m") == review_first
    expect bo.ask(lifetime, "diff")
      == "+ interface eth0\n- system hostname gate\n- system ssh port 22\n"
    expect bo.ask(lifetime, "trial 1m").starts_with("Trial 3 is live.")
  }
}
