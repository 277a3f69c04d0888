// How a trial begins, how it's undone, and what operators hear of it.
import tasks
import server/scenarios { close, move_clock, power_loss, start, wait }
import ./helpers/host { with_server }
import ./helpers/operators { ask, enter, later_history, send, sign_in, visit }
import ./helpers/sample_trials {
  confirmed_settings, expired, prepare_draft, restarted, start_second_trial, started,
  trial_differences, trial_settings,
}

with scenarios

// ## Beginning

test "a refused trial changes nothing, and keeps the draft" {
  with_server(() => {
    prepare_draft()
    for length in ["5", "0s", "-1m", "soon"] {
      expect ask("ann", "trial {length}")
        == "error: a trial needs a length of time, such as 90s, 5m or 1h30m"
    }

    enter("ann", ["delete interface eth1"])
    expect ask("ann", "trial 1m").ends_with("refers to `interface eth1`, which doesn't exist")
    expect visit("show") == confirmed_settings and later_history().is_empty()

    enter("ann", ["set interface eth1"])
    expect ask("ann", "trial 1m").starts_with("Trial 2 is live.")
    expect visit("show") == trial_settings
  })
}

test "of two trials that are asked for at once, only one goes live" {
  with_server(() => {
    operators = ["ann", "bo"]
    for operator in operators {
      _ = sign_in(operator)
      enter(operator, ["configure", "set interface {operator}"])
    }

    replies = simulate(only: [], () => tasks.map(operators, operator => ask(operator, "trial 1m")))
    winner =
      replies.find_where(reply => reply.starts_with("Trial 1 is live.")) else panic("no winner")
    expect replies[1 - winner].contains("error: trial 1 has to be confirmed or reverted first")
    close("bo")
    expect visit("show") == "interface {operators[winner]}"
  })
}

// ## Undoing

test "anyone can see what a trial changes, and revert it" {
  with_server(() => {
    start_second_trial()
    wait(20s)
    expect visit("status")
      == "Trial 2 is live, and ann has 40s left to confirm it:\n{trial_differences}"
    expect visit("revert") == "Trial 2 is reverted."
    expect visit("show") == confirmed_settings
    expect visit("status").ends_with("trial 2 reverted: bo asked for that")
    expect visit("revert") == "error: no trial is running"
  })
}

test "an operator who is cut off gets the confirmed settings back on time, whatever the date does" {
  with_server(() => {
    start_second_trial()
    close("ann")
    move_clock(each(0s, -24h, 24h))
    wait(59s)
    expect visit("show") == trial_settings
    wait(1s)
    expect visit("show") == confirmed_settings
    expect later_history() == [started, expired]

    _ = sign_in("ann")
    expect ask("ann", "confirm") == "error: no trial is running"
  })
}

test "whatever fails, an unconfirmed trial leaves the confirmed settings and a reason" {
  with_server(() => {
    prepare_draft()
    reply = simulate(() => {
      answer = ask("ann", "trial 2s")
      wait(3s)
      answer
    })

    wait(10s)
    expect visit("show") == confirmed_settings
    match later_history()[..] {
      [] => expect not reply.contains("Trial 2 is live.")
      [_, ending] => expect ending == expired or ending == restarted
      else => panic("the trial didn't end exactly once")
    }
  })
}

test "a reverted trial's edits can be recalled after a restart, mended and tried again" {
  with_server(() => {
    nothing = "error: the latest trial wasn't reverted, so there's nothing to recall"
    start_second_trial()
    expect ask("ann", "recall") == nothing
    power_loss()
    start([])

    close("ann")
    _ = sign_in("ann")
    enter("ann", ["configure", "set interface other"])
    expect ask("ann", "recall") == "error: your draft would be lost, so `discard` it first"
    enter("ann", ["discard"])
    expect ask("ann", "recall").starts_with("- interface eth0\n")
    expect ask("ann", "show") == trial_settings

    enter("ann", ["delete system"])
    expect ask("ann", "trial 1m").starts_with("Trial 3 is live.")
    expect ask("ann", "confirm") == "Trial 3 is confirmed."
    expect visit("show") == "interface eth1"
    expect ask("ann", "recall") == nothing
  })
}

// ## Notices and the history

test "operators are told what happens to a trial, at once or when they come back" {
  with_server(() => {
    start_second_trial()
    expect sign_in("bo").ends_with(
      "\nTrial 2 is live, and ann has 1m0s left to confirm it. `status` lists what it changes."
    )
    expect send("bo", "hist") == ""  // He has typed half of a line.

    wait(1m)
    for (operator, prompt) in [("ann", "[edit] "), ("bo", "[view] ")] {
      notice = send(operator, "")
      expect notice.starts_with("\n* 2027-") and notice.ends_with("Z {expired}\n{prompt}")
      expect notice.lines().size == 3
    }

    expect ask("bo", "ory 1").ends_with(expired)
    close("ann")
    expect sign_in("ann").ends_with(expired)
  })
}

test "a new server has no history" {
  with_server(() => {
    _ = sign_in("ann")
    expect send("ann", "history\n") == "There have been no trials.\n[view] "
  })
}

test "history shows the latest 20 events unless it's given a count" {
  with_server(() => {
    _ = sign_in("ann")
    enter("ann", ["configure"])
    for number in 1..=11 { _ = ask("ann", "set interface {number}\ntrial 1m\nconfirm") }
    events = ask("ann", "history 99").lines().map(line => Text(line))
    expect events.size == 22 and ask("ann", "history") == events[2..].join("\n")
  })
}
