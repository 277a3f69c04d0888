// Which `confirm` keeps a trial, and which doesn't.
import exec { Script }
import tasks
import server/scenarios { close, power_loss, start, wait, write_bytes }
import ./helpers/fake_program {
  every_run, expect_machine_has_live_settings, hostnames_given, next_run, succeeds_in_1s,
  try_hostname, with_hostname_a, with_program,
}
import ./helpers/host { with_server }
import ./helpers/operators {
  ask, drop_notices, enter, later_history, send, sign_in, sign_in_on, visit,
}
import ./helpers/sample_trials {
  confirmed_settings, expired, prepare_draft, second_is_live, start_second_trial, trial_settings,
}

with scenarios

// ## Who can confirm which trial

test "a trial's owner can confirm it from a new connection, and then it outlasts a power failure" {
  with_server(() => {
    start_second_trial()
    expect visit("show") == trial_settings
    expect visit("confirm") == "error: only ann can confirm this trial"

    close("ann")
    _ = sign_in("ann")
    expect ask("ann", "conf") == "error: `conf` is ambiguous: configure, confirm"
    expect ask("ann", "confir") == "Trial 2 is confirmed."
    power_loss()
    start([])
    wait(2m)
    expect visit("show") == trial_settings
    expect later_history() == ["trial 2 started by ann, for 1m0s", "trial 2 confirmed by ann"]
  })
}

test "a confirm that was held up until its trial had ended doesn't keep her next one" {
  with_server(() => {
    start_second_trial()
    expect send("ann", "confirm") == ""  // The trial cuts her off before the newline gets through.
    wait(1m)

    _ = sign_in_on("ann again", "ann")
    enter("ann again", ["configure", "set system hostname untested"])
    expect ask("ann again", "trial 1m").starts_with("Trial 3 is live.")

    drop_notices("ann")
    expect ask("ann", "") == "error: trial 3 began on another connection, so check `status` first"
    wait(1m)
    expect visit("show") == confirmed_settings
  })
}

// ## Races and faults
// `simulate` runs each of these many times. With `only: []`, just the order of tasks changes.
// Otherwise there's a crash, a power loss, a full disk or a failed sync at each write in turn.

test "when a confirm meets a revert or the deadline, the settings agree with what she was told" {
  with_server(() => {
    _ = sign_in("bo")
    start_second_trial()
    wait(each(0s, 59_899ms, 59_900ms))  // Reading her reply took 100 ms of the trial.
    (confirm, revert) = simulate(only: [], () => {
      tasks.all(() => ask("ann", "confirm"), () => ask("bo", "revert"))
    })

    close("bo")
    is_kept = confirm.contains("Trial 2 is confirmed.")
    expect not (is_kept and revert.contains("Trial 2 is reverted."))
    expect visit("show") == if is_kept { trial_settings } else { confirmed_settings }
    expect later_history().size == 2
  })
}

test "when a run's end meets a confirm, a revert and the deadline, the machine gets what's live" {
  with_program(() => {
    code = each(0, 1)
    next_run(Script { code, steps: [:read_to_end, :sleep(2s)] })
    expect try_hostname("a", each("2s", "5s")) == ""
    _ = sign_in("bo")
    _ = sign_in_on("again", "ann")
    (confirm, _) = simulate(only: [], () => {
      wait(600ms)  // Her line took a second, and each sign-in 200 ms.
      tasks.all(() => ask("again", "confirm"), () => ask("bo", "revert"))
    })

    close("bo")
    wait(10s)
    is_kept = confirm.contains("Trial 1 is confirmed.")
    expect not is_kept or code == 0
    expect hostnames_given() == if is_kept { "a" } else { "a -" }
    expect_machine_has_live_settings()
  })
}

test "whatever fails, a confirm keeps the whole trial or none of it, and holds once it's answered" {
  with_server(() => {
    start_second_trial()
    reply = simulate(() => ask("ann", "confirm"))

    wait(2m)
    [_, ending] = later_history()[..] else panic("the trial didn't end exactly once")
    is_kept = ending == "trial 2 confirmed by ann"
    if reply.contains("Trial 2 is confirmed.") { expect is_kept }
    if reply.contains("nothing has changed") { expect not is_kept }

    power_loss()
    start([])
    expect visit("show") == if is_kept { trial_settings } else { confirmed_settings }
  })
}

// ## A confirm that's sent ahead

const sent_ahead = "error: that confirm was sent before trial 2 was live, so enter it again"

test "a pasted confirm doesn't keep a trial that cuts her off" {
  with_hostname_a(() => {
    every_run(succeeds_in_1s)
    enter("ann", ["set system hostname b"])
    _ = write_bytes("ann", "trial 3s\nconfirm\n", 300ms)
    close("ann")
    wait(2_600ms)
    expect hostnames_given() == "a b"
    wait(200ms)
    expect hostnames_given() == "a b a" and later_history()[1..] == [expired]
  })
}

test "a pasted confirm is refused, and she can enter it again" {
  with_hostname_a(() => {
    every_run(succeeds_in_1s)
    enter("ann", ["set system hostname b"])
    expect write_bytes("ann", "trial 1m\nstatus\nconfi\n", 2s).bytes().utf8_lossy().lines() == [
      second_is_live,
      "[edit] Trial 2 is live, and ann has 59s left to confirm it:",
      "- system hostname a",
      "+ system hostname b",
      "[edit] {sent_ahead}",
      "[edit] ",
    ]
    expect ask("ann", "confirm") == "Trial 2 is confirmed."
  })
}

test "without a program, a pasted confirm keeps the trial" {
  with_server(() => {
    prepare_draft()
    expect ask("ann", "trial 1m\nstatus\nconfi").ends_with("\nTrial 2 is confirmed.")
  })
}

test "a confirm can't keep the second of two trials that were pasted with it" {
  with_program(() => {
    lines = ["set sys host a", "trial 1m", "revert", "set sys host b", "trial 1m", "confirm"]
    expect ask("ann", lines.join("\n")).lines()[1..]
      == ["Trial 1 is reverted.", second_is_live, sent_ahead]
    expect ask("ann", "confirm") == "Trial 2 is confirmed."
  })
}

// What she may send behind `trial`. A `pause` ends one write, and begins another a little later.
type Ahead = confirm | confi | quoted | status | blank | nonsense | second_trial | bulk | pause

fn Ahead.text(self) -> Text {
  match self {
    :confirm | :confi | :status | :nonsense => "{self}\n"
    :quoted => " 'confir'\r\n"
    :blank => "\n"
    :second_trial => "trial 1h\n"
    :bulk => "{" ".repeat(3_000)}\n"
    :pause => ""
  }
}

// They fit in the 64 KB that a scene's network delivers to a server that isn't reading.
type LinesAhead = List<Ahead> where it.size <= 20

test "every confirm that arrives before the trial's reply is refused, and no later one is" (
  lines: LinesAhead,
  is_cut_off: Bool,
) {
  with_hostname_a(() => {
    every_run(succeeds_in_1s)
    enter("ann", ["set system hostname b"])
    var unsent: Text = "trial 1m\n"
    for line in lines + [:confirm, :pause] {
      unsent += line.text()
      if line is :pause {
        expect write_bytes("ann", replace(edit unsent, ""), 40ms).bytes() == ""
      }
    }

    if is_cut_off {
      close("ann")
      wait(62s)
      expect hostnames_given() == "a b a" and later_history()[1..] == [expired]
    } else {
      replies = send("ann", "")
      confirm_count = lines.count(line => line is :confirm | :confi | :quoted) + 1
      expect replies.starts_with(second_is_live) and replies.count(sent_ahead) == confirm_count
      expect ask("ann", "confirm") == "Trial 2 is confirmed."
    }
  })
}

test "a confirm is refused though it's behind 100 KB of other lines" {
  with_hostname_a(() => {
    enter("ann", ["set system hostname b"])
    expect ask("ann", "trial 1m\n{Ahead.bulk.text().repeat(34)}confirm")
      == "{second_is_live}\n{sent_ahead}"
    expect ask("ann", "confirm") == "Trial 2 is confirmed."
  })
}

test "a confirm that's ended after the trial's reply keeps the trial" {
  with_hostname_a(() => {
    enter("ann", ["set system hostname b"])
    expect send("ann", "trial 1m\nstatus\nconfirm").starts_with(second_is_live)
    expect ask("ann", "") == "Trial 2 is confirmed."
  })
}

test "whatever fails, a confirm that's waiting behind its trial doesn't keep it" {
  with_hostname_a(() => {
    enter("ann", ["set system hostname b"])
    simulate(() => {
      _ = send("ann", "trial 2s\nconfirm\nstatus\nconfirm\n")
      wait(3s)
    })

    wait(2m)
    expect visit("show") == "system hostname a"
    expect_machine_has_live_settings()
  })
}
