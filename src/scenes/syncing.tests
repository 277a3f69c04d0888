// What `sync` gives the machine, and when it's refused.
import exec { Script }
import tasks
import server/scenarios { close, send_sigterm, set_disk_fault, wait }
import ./helpers/fake_program {
  being_applied, every_run, exits_with_1, expect_machine_has_live_settings, hangs, hostnames_given,
  inputs, may_not_have, next_run, not_restored, restored, succeeds_at_once, succeeds_in_10s,
  try_hostname, will_apply, with_hostname_a,
}
import ./helpers/host { with_server }
import ./helpers/operators { ask, enter, later_history, send, sign_in, sign_in_on, visit }
import ./helpers/sample_trials { start_second_trial }

with scenarios

// ## Its run

test "sync gives the program the confirmed settings once more, and saves nothing" {
  with_hostname_a(() => {
    _ = sign_in("bo")
    before = ask("bo", "history\nstatus")
    set_disk_fault(each(:ok, :full))
    expect send("bo", "sync\n") == "{will_apply}\n[view] "
    expect inputs()[1..] == [`{"system":{"hostname":"a"}}`]
    wait(1m)
    expect hostnames_given() == "a a" and send("ann", "") == ""
    expect ask("bo", "history\nstatus") == before
  })
}

test "sync leaves a draft as it is, and calls for no fresh diff" {
  with_hostname_a(() => {
    enter("ann", ["edit system", "set hostname b"])
    expect send("ann", "sync\n") == "{will_apply}\n[edit system] "
    expect hostnames_given() == "a a"
    expect ask("ann", "show") == "system hostname b"
    expect ask("ann", "trial 5m")
      == "Trial 2 is live. It will be reverted unless you confirm it within 5m0s."
  })
}

test "sync doesn't wait for its run, and all that come during a run share one more" {
  with_hostname_a(() => {
    _ = sign_in("bo")
    every_run(Script { steps: [:read_to_end, :sleep(2s)] })
    expect ask("ann", "sync") == will_apply
    expect ask("ann", "status").ends_with(being_applied)
    for operator in ["ann", "ann", "bo"] { expect ask(operator, "sync") == will_apply }
    wait(1_400ms)
    expect hostnames_given() == "a a"
    wait(200ms)
    expect hostnames_given() == "a a a" and sign_in_on("later", "bo").ends_with(being_applied)

    wait(2s)
    expect ask("ann", "status").ends_with("trial 1 confirmed by ann")
    wait(1m)
    expect hostnames_given() == "a a a"
  })
}

test "a sync that fails is a failure to restore, and another doesn't wait for the retry" {
  with_hostname_a(() => {
    _ = sign_in("bo")
    next_run(Script { code: 1, steps: [:read_to_end, :stderr("no link\n")] })
    heard = ask("ann", "sync")
    expect heard.lines()[0] == will_apply and heard.ends_with("Z {not_restored}: no link")
    expect ask("ann", "status").ends_with("{may_not_have} exit code 1: no link")
    expect send("bo", "").ends_with("Z {not_restored}: no link\n[view] ")

    expect ask("ann", "sync").lines()[0] == will_apply
    expect hostnames_given() == "a a a"
    expect ask("ann", "status").ends_with(restored)
    wait(1m)
    close("bo")
    expect hostnames_given() == "a a a"
    expect later_history() == ["{not_restored}: no link", restored]
  })
}

test "a sync that fails is retried every five seconds" {
  with_hostname_a(() => {
    for _ in 0..2 { next_run(exits_with_1) }
    _ = ask("ann", "sync")
    wait(9s)
    expect hostnames_given() == "a a a" and later_history() == [not_restored]
    wait(1m)
    expect hostnames_given() == "a a a a" and later_history() == [not_restored, restored]
  })
}

test "sync after a revert applies the confirmed settings, and leaves the edits to recall" {
  with_hostname_a(() => {
    _ = try_hostname("b")
    expect ask("ann", "revert") == "Trial 2 is reverted."
    expect ask("ann", "sy") == will_apply
    expect hostnames_given() == "a b a a"
    expect ask("ann", "recall") == "- system hostname a\n+ system hostname b"
  })
}

test "sync works once a trial is over, though its run is still being stopped and no write works" {
  with_hostname_a(() => {
    next_run(Script { ..hangs, ignores_signals: true })
    expect try_hostname("b", "1100ms") == ""
    set_disk_fault(:full)
    expect visit("sync") == will_apply and hostnames_given() == "a b"
    wait(1m)
    expect hostnames_given() == "a b a"
  })
}

test "a sync that's waiting for its turn gets its run before a later trial's" {
  with_hostname_a(() => {
    next_run(succeeds_in_10s)
    for _ in 0..2 { expect ask("ann", "sync") == will_apply }
    expect try_hostname("b") == ""
    wait(1m)
    expect send("ann", "").starts_with("Trial 2 is live.") and hostnames_given() == "a a a b"
  })
}

// ## Refusals

test "sync takes no operands" {
  with_hostname_a(() => {
    expect ask("ann", "sync now") == "error: usage: sync"
    wait(1m)
    expect hostnames_given() == "a"
  })
}

test "sync is refused without a program, whether or not a trial is running" {
  with_server(() => {
    if each(true, false) { start_second_trial() }
    expect visit("sync") == "error: this server has no program to apply settings"
  })
}

test "sync is refused during a trial, which stays on the machine" {
  with_hostname_a(() => {
    next_run(each(succeeds_at_once, succeeds_in_10s))
    heard_at_once = try_hostname("b")
    expect visit("sync") == "error: trial 2 has to be confirmed or reverted first"
    wait(1m)
    expect (heard_at_once + send("ann", "")).starts_with("Trial 2 is live.")
    expect ask("ann", "confirm") == "Trial 2 is confirmed." and hostnames_given() == "a b"
    expect visit("sync") == will_apply and hostnames_given() == "a b b"
  })
}

// ## Races

test "when a sync meets a trial, it's run first or refused, and the machine keeps the trial" {
  with_hostname_a(() => {
    _ = sign_in("bo")
    enter("ann", ["set system hostname b"])
    delay = each(0s, 1ms, 50ms)
    (_, heard_at_once) = simulate(only: [], () => {
      tasks.all(
        () => ask("ann", "trial 5m"),
        () => {
          wait(delay)
          ask("bo", "sync")
        },
      )
    })

    wait(10s)
    reply = heard_at_once + send("bo", "")  // The simulation can hold it up for over a second.
    close("bo")
    if reply.contains(will_apply) {
      expect hostnames_given() == "a a b"
    } else {
      expect reply.contains("error: trial 2 has to be") and hostnames_given() == "a b"
    }

    expect_machine_has_live_settings()
  })
}

test "a sync that meets the end of a run, or a shutdown, gets a run just if it was promised one" {
  with_hostname_a(() => {
    next_run(Script { steps: [:read_to_end, :sleep(1s)] })
    expect ask("ann", "sync") == will_apply
    (delay, is_stopping) = (each(0s, 899ms, 900ms, 2s), each(true, false))
    (reply, _) = simulate(only: [], () => {
      wait(delay)
      tasks.all(() => ask("ann", "sync"), () => if is_stopping { send_sigterm() })
    })

    wait(10s)
    is_promised = reply.contains(will_apply)
    expect is_promised or is_stopping
    expect hostnames_given() == if is_promised { "a a a" } else { "a a" }
  })
}
