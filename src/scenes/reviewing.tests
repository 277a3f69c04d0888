// What a draft's author has to see before it can go live, when the settings change under it.
import server/scenarios { wait }
import ./helpers/host { with_server }
import ./helpers/operators { ask, drop_notices, enter, sign_in, visit }
import ./helpers/sample_trials {
  prepare_draft, start_second_trial, trial_differences, trial_settings,
}

with scenarios

const review_first = "error: the live settings changed under your draft, so review `diff` first"

test "a draft builds on what someone else confirmed meanwhile, once it's been reviewed again" {
  with_server(() => {
    prepare_draft()
    _ = sign_in("bo")
    enter("bo", ["configure", "set system hostname bos", "set system ssh port 2222"])
    expect ask("ann", "trial 1m").starts_with("Trial 2 is live.")
    expect ask("ann", "confirm") == "Trial 2 is confirmed."

    drop_notices("bo")
    expect ask("bo", "trial 1m") == review_first
    expect ask("bo", "diff")
      == "- system hostname gate\n+ system hostname bos\n+ system ssh port 2222"
    expect ask("bo", "trial 1m").starts_with("Trial 3 is live.")
    expect ask("bo", "show")
      == "interface eth1\nsystem hostname bos\nsystem ssh interface eth1\nsystem ssh port 2222"
  })
}

test "a draft needs a fresh review after a trial that came and went under it" {
  with_server(() => {
    prepare_draft()
    enter("ann", ["discard", "delete interface eth0 mtu"])
    _ = sign_in("bo")
    enter("bo", ["configure", "delete system ssh", "set system hostname bos"])
    expect ask("bo", "trial 1m").starts_with("Trial 2 is live.")

    // She deletes what looks like just his hostname, and it would now take her SSH settings.
    drop_notices("ann")
    expect ask("ann", "show system") == "system hostname bos"
    enter("ann", ["delete system"])
    if each(true, false) { _ = ask("bo", "revert") } else { wait(1m) }

    drop_notices("ann")
    expect ask("ann", "trial 1m") == review_first
    expect ask("ann", "diff") == "- interface eth0 mtu 1500\n- system ssh interface eth0"
    expect ask("ann", "trial 1m").starts_with("Trial 3 is live.")
  })
}

test "in a nested mode, diff and recall list all that the trial will change" {
  with_server(() => {
    prepare_draft()
    enter("ann", [each("edit system", "edit system ssh", "edit interface eth1", "edit route new")])
    expect ask("ann", "diff") == trial_differences
    expect ask("ann", "trial 1m").starts_with("Trial 2 is live.")
    expect visit("show") == trial_settings

    expect ask("ann", "revert") == "Trial 2 is reverted."
    expect ask("ann", "recall") == trial_differences
  })
}

test "nothing that she types counts as a fresh review unless it shows the differences" {
  with_server(() => {
    _ = sign_in("bo")
    enter("bo", ["configure", "set system hostname bos", "set system ssh port 2222"])
    start_second_trial()
    expect ask("ann", "confirm") == "Trial 2 is confirmed."

    drop_notices("bo")
    for line in [
      "set system hostname mine",
      "set system hostname",
      "delete system ssh port",
      "delete interface eth9",
      "show",
      "check",
      "status",
      "history",
      "help",
      "diff ?",
      "diff now",
      "recall",
      "confirm",
      "revert",
      "quit",
      "",
      "edit system ssh",
      "up",
      "top",
      "exit\nconfigure",
    ] {
      _ = ask("bo", line)
      expect (line, ask("bo", "trial 1m")) == (line, review_first)
    }

    expect ask("bo", "diff") == "- system hostname gate\n+ system hostname mine"
    expect ask("bo", "trial 1m").starts_with("Trial 3 is live.")
  })
}

test "a draft that was written on top of a trial can't refer to an item that was reverted" {
  with_server(() => {
    start_second_trial()
    enter("ann", ["set route out destination 0.0.0.0/0", "set route out interface eth1"])
    expect ask("ann", "check") == "The draft has no problems."
    expect ask("ann", "revert") == "Trial 2 is reverted."

    expect ask("ann", "trial 1m") == review_first
    _ = ask("ann", "diff")
    expect ask("ann", "trial 1m").ends_with("refers to `interface eth1`, which doesn't exist")
  })
}
