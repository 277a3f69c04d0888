// How a trial ends when little or nothing can be saved.
import exec { Script }
import server/scenarios { close, kill, power_loss, set_disk_fault, start, wait }
import ./helpers/fake_program {
  every_run, exits_with_1, hostnames_given, next_run, not_restored, restored, succeeds_at_once,
  try_hostname, with_hostname_a, with_program,
}
import ./helpers/host { use_up_free_space, with_server }
import ./helpers/operators {
  ask, enter, later_history, not_saved, send, sign_in_on, sign_in_to_edit, undated_history, visit,
}
import ./helpers/sample_trials {
  confirmed_settings, draft_long_texts, expired, prepare_draft, restarted, start_second_trial,
  started, trial_settings,
}

with scenarios

// ## With only the store's reserve left

test "with no free space a trial can't be confirmed, but it can be reverted" {
  with_server(() => {
    start_second_trial()
    use_up_free_space()
    expect ask("ann", "confirm") == not_saved
    expect ask("ann", "revert") == "Trial 2 is reverted."
    expect visit("show") == confirmed_settings

    power_loss()
    start([])
    expect later_history() == [started, "trial 2 reverted: ann asked for that"]
  })
}

test "with no free space an expiry or a restart is still recorded at once" {
  with_server(() => {
    start_second_trial()
    use_up_free_space()
    ending = each(expired, restarted)
    if ending == expired { wait(1m) } else { start([]) }
    expect visit("show") == confirmed_settings
    expect later_history() == [started, ending]
  })
}

test "with no free space a trial's end is saved, though the trees are larger than the reserve" {
  with_server(() => {
    prepare_draft()
    draft_long_texts(2_000, "a")
    expect ask("ann", "trial 1m").starts_with("Trial 2 is live.")
    expect ask("ann", "confirm") == "Trial 2 is confirmed."
    draft_long_texts(2_000, "b")
    expect ask("ann", "trial 1m").starts_with("Trial 3 is live.")

    use_up_free_space()
    reason = each("ann asked for that", "it wasn't confirmed in time")
    if reason.starts_with("ann") {
      expect ask("ann", "revert") == "Trial 3 is reverted."
    } else {
      wait(1m)
    }

    power_loss()
    start([])
    expect visit("show interface 0 description") == "interface 0 description {"a".repeat(1_000)}"
    expect later_history()[3..] == ["trial 3 reverted: {reason}"]
  })
}

// ## When no write works

test "a revert that can't be saved says so, and leaves the trial to end on time" {
  with_server(() => {
    start_second_trial()
    set_disk_fault(:full)
    expect ask("ann", "revert") == not_saved
    expect visit("show") == trial_settings
    wait(1m)
    expect visit("show") == confirmed_settings
  })
}

test "a trial ends on time though the disk is full, and that's recorded once there's room" {
  with_server(() => {
    start_second_trial()
    set_disk_fault(:full)
    expect ask("ann", "confirm") == not_saved
    wait(1m)
    expect visit("show") == confirmed_settings

    set_disk_fault(:ok)
    wait(10s)
    expect later_history() == [started, expired]
  })
}

test "an expiry that couldn't be saved before a restart is recorded as the restart" {
  with_server(() => {
    start_second_trial()
    set_disk_fault(:full)
    wait(2m)
    kill()
    set_disk_fault(:ok)
    start([])
    expect visit("show") == confirmed_settings
    expect later_history() == [started, restarted]
  })
}

test "an operator who signs in before a restart is recorded gets the notice between replies" {
  with_server(() => {
    start_second_trial()
    kill()
    set_disk_fault(:full)
    start([])
    _ = sign_in_on("early", "ann")
    expect ask("early", "show") == confirmed_settings

    set_disk_fault(:ok)
    wait(10s)
    heard = send("early", "configure\n")
    expect heard.starts_with("\n* ") and heard.ends_with(" {restarted}\n[view] [edit] ")
  })
}

// ## The machine, when no write works

test "the machine gets the confirmed settings back at the deadline, even if no write works" {
  with_hostname_a(() => {
    _ = try_hostname("b", "2s")
    close("ann")
    set_disk_fault(each(:ok, :full))
    wait(1_800ms)
    expect hostnames_given() == "a b"
    wait(200ms)
    expect hostnames_given() == "a b a"

    set_disk_fault(:ok)
    wait(10s)
    sign_in_to_edit("ann")
    enter("ann", ["set system ssh interface eth9"])
    expect ask("ann", "trial 5m").ends_with("which doesn't exist")
    expect hostnames_given() == "a b a"
  })
}

test "a revert that can't be saved leaves the trial on the machine until its deadline" {
  with_hostname_a(() => {
    _ = try_hostname("b", "10s")
    set_disk_fault(:full)
    expect ask("ann", "revert") == not_saved
    wait(9s)
    expect hostnames_given() == "a b"
    wait(1s)
    expect hostnames_given() == "a b a"
  })
}

test "a failed trial is undone though no write works, and its true reason is recorded later" {
  with_program(() => {
    next_run(Script { code: 1, steps: [:read_to_end, :sleep(1_500ms)] })
    expect try_hostname("bad", "10s") == ""
    set_disk_fault(:full)
    expect send("ann", "") == "error: trial 1 couldn't be applied: exit code 1\n[edit] "
    expect hostnames_given() == "bad -" and visit("show") == "Nothing is set."

    wait(1m)
    set_disk_fault(:ok)
    wait(10s)
    expect undated_history()[1..] == ["trial 1 reverted: it couldn't be applied: exit code 1"]
    expect hostnames_given() == "bad -"
  })
}

test "the retries go on while no write works, and the history catches up in order" {
  with_program(() => {
    _ = try_hostname("a", "2s")
    every_run(exits_with_1)
    set_disk_fault(each(:full, :error))
    wait(10s)
    every_run(succeeds_at_once)
    wait(10s)
    expect hostnames_given() == "a - - -"

    set_disk_fault(:ok)
    wait(10s)
    expect undated_history()[1..]
      == ["trial 1 reverted: it wasn't confirmed in time", not_restored, restored]
  })
}
