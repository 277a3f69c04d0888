// What the program is given, and what happens when it's slow or fails.
import exec { Script }
import server/scenarios { close, wait }
import ./helpers/fake_program {
  being_applied, every_run, exits_with_1, expect_machine_has_live_settings, hangs, hostnames_given,
  inputs, may_not_have, next_run, not_restored, restored, start_with_program, succeeds_at_once,
  succeeds_in_10s, try_hostname, with_hostname_a, with_program,
}
import ./helpers/host { use_up_free_space, with_installed_server }
import ./helpers/operators {
  ask, enter, later_history, send, sign_in_on, sign_in_to_edit, undated_history, visit,
}

with scenarios

// ## A trial's run

test "the program gets the whole tree at a start and for a trial, and no run for a confirm" {
  with_program(() => {
    tried = `{"interface":{"eth0":{"mtu":"1500"},"eth1":{}},"system":{"hostname":"it's a lab"}}`
    enter("ann", ["set interface eth0 mtu 1500", "set interface eth1"])
    expect try_hostname(`"it's a lab"`)
      == "Trial 1 is live. It will be reverted unless you confirm it within 5m0s."
    expect inputs() == [tried]

    expect ask("ann", "confirm") == "Trial 1 is confirmed."
    wait(6m)
    expect inputs() == [tried] and visit("status").ends_with("trial 1 confirmed by ann")
    start_with_program("--schema {each("schema.json", "smaller.json")}")
    expect inputs() == [tried, tried]
  })
}

test "a trial is answered once its run has ended, but its time counts from when it was saved" {
  with_program(() => {
    next_run(succeeds_in_10s)
    expect ask("ann", "set system hostname a\ndiff\ntrial 1m\nshow") == "+ system hostname a"
    wait(9s)
    expect visit("status").ends_with("+ system hostname a{being_applied}")
    expect send("ann", "").starts_with("Trial 1 is live.")
    expect visit("status")
      == "Trial 1 is live, and ann has 50s left to confirm it:\n+ system hostname a"
  })
}

test "a trial whose run fails is reverted at once, and can be recalled" {
  with_program(() => {
    next_run(Script { code: 3, steps: [:read_to_end, :stderr("checking\nno such host\n")] })
    expect try_hostname("bad").lines()[0]
      == "error: trial 1 couldn't be applied: exit code 3: no such host"
    expect hostnames_given() == "bad -"
    expect undated_history() == [
      "trial 1 started by ann, for 5m0s",
      "trial 1 reverted: it couldn't be applied: exit code 3: no such host",
    ]
    expect ask("ann", "recall") == "+ system hostname bad"
  })
}

test "while a trial's run hangs, she can sign in and revert it, but not confirm it" {
  with_program(() => {
    next_run(Script { ..hangs, ignores_signals: true })
    expect try_hostname("slow") == ""
    expect sign_in_on("again", "ann").ends_with(being_applied)
    expect ask("again", "confirm") == "error: trial 1 is still being applied"
    expect ask("again", "revert") == "Trial 1 is reverted."
    expect send("ann", "") == "error: trial 1 was reverted before it was applied\n[edit] "

    // Her next trial is saved before the hung run is killed, and waits for the restoring too.
    expect hostnames_given() == "slow"
    expect try_hostname("next").starts_with("Trial 2 is live.")
    expect hostnames_given() == "slow - next"
  })
}

test "a hung run is ended by its timeout or its trial's deadline, whichever is first" {
  with_installed_server(false, () => {
    every_run(succeeds_at_once)
    start_with_program("--apply-timeout 3s")
    sign_in_to_edit("ann")
    next_run(hangs)
    expect try_hostname("slow") == ""
    wait(2s)
    expect send("ann", "").starts_with("error: trial 1 couldn't be applied: timed out\n")

    next_run(hangs)
    _ = ask("ann", "recall\ntrial 1s")
    expect send("ann", "").starts_with("error: trial 2 was reverted before it was applied\n")
    expect undated_history().last() == "trial 2 reverted: it wasn't confirmed in time"
    expect hostnames_given() == "slow - slow -"
  })
}

test "a trial that ends while it waits for its turn is never run" {
  with_hostname_a(() => {
    close("ann")
    every_run(succeeds_in_10s)
    start_with_program()
    sign_in_to_edit("ann")
    expect try_hostname("b", "500ms").starts_with("error: trial 2 was reverted before")
    wait(1m)
    expect hostnames_given() == "a a a"
  })
}

test "whatever fails during a trial, the machine ends up with the live settings" {
  set_time_limit(120s)
  with_program(() => {
    enter("ann", ["set system hostname a"])
    ending = each("confirm", "revert")
    simulate(() => {
      if ending == "revert" {
        _ = send("ann", "trial 2s\nrevert\n")
      } else {
        for line in ["trial 2s", "confirm"] { _ = send("ann", "{line}\n") }
      }

      wait(3s)
    })

    wait(2m)
    expect_machine_has_live_settings()
    expect not visit("status").contains("live settings")
  })
}

// ## A failure to restore

// Trial 1 has just been reverted, and the program has begun to fail.
fn fail_to_restore() {
  expect try_hostname("a").starts_with("Trial 1 is live.")
  every_run(exits_with_1)
  expect ask("ann", "revert").lines()[0] == "Trial 1 is reverted."
}

test "restoring is tried every five seconds until it works, and status warns until then" {
  with_program(() => {
    fail_to_restore()
    expect ask("ann", "show") == "Nothing is set."
    wait(12s)
    expect hostnames_given() == "a - - -"
    expect ask("ann", "status").ends_with("{may_not_have} exit code 1")

    every_run(succeeds_in_10s)
    wait(5s)
    expect hostnames_given() == "a - - - -"
    expect ask("ann", "status").ends_with("{may_not_have} exit code 1")
    wait(1m)
    expect not ask("ann", "status").contains("live settings")
    expect hostnames_given() == "a - - - -"
  })
}

test "a retry comes five seconds after a run ends, and status has the latest reason" {
  with_program(() => {
    fail_to_restore()
    every_run(hangs)
    wait(39s)
    expect hostnames_given() == "a - -" and visit("status").ends_with("{may_not_have} timed out")
    wait(1s)
    expect hostnames_given() == "a - - -"
  })
}

test "a new trial waits for a retry that's under way, and ends the retries" {
  with_program(() => {
    fail_to_restore()
    next_run(Script { ..succeeds_in_10s, code: 1 })
    every_run(succeeds_at_once)
    wait(6s)
    expect try_hostname("mended") == "" and hostnames_given() == "a - -"
    wait(1m)
    expect send("ann", "").starts_with("Trial 2 is live.")
    expect hostnames_given() == "a - - mended"
    expect ask("ann", "status").ends_with("+ system hostname mended")
  })
}

test "the history and every operator get the first failure to restore, and the retry that works" {
  with_program(() => {
    _ = sign_in_on("watcher", each("ann", "bo"))
    fail_to_restore()
    wait(12s)
    expect later_history() == [not_restored]
    expect send("watcher", "").ends_with("Z {not_restored}\n[view] ")

    use_up_free_space()
    every_run(succeeds_at_once)
    wait(5s)
    expect later_history() == [not_restored, restored]
    for connection in ["ann", "watcher"] { expect send(connection, "").contains("Z {restored}\n") }
  })
}

test "a trial that works ends a row of failures, and one that fails doesn't" {
  with_program(() => {
    fail_to_restore()
    expect try_hostname("b").starts_with("error: trial 2 couldn't be applied")
    next_run(succeeds_at_once)
    expect try_hostname("c").starts_with("Trial 3 is live.")
    _ = ask("ann", "revert")
    expect later_history() == [
      not_restored,
      "trial 2 started by ann, for 5m0s",
      "trial 2 reverted: it couldn't be applied: exit code 1",
      "trial 3 started by ann, for 5m0s",
      "trial 3 reverted: ann asked for that",
      not_restored,
    ]
  })
}
