// These tests run the real main on a simulated network, disk and clock.
import exec { Script }
import random
import tasks
import server/scenarios { close, power_loss, send_sigterm, set_disk_fault, start, wait }
import ./model { Command, Item, Model, Seat }
import ./scenes/helpers/fake_program {
  being_applied, every_run, exits_with_1, expect_machine_has_live_settings, hangs, hostnames_given,
  inputs, may_not_have, next_run, no_trials, not_restored, restored, start_with_program,
  succeeds_at_once, succeeds_in_10s, try_hostname, will_apply, with_hostname_a,
}
import ./scenes/helpers/host { with_installed_server, with_server }
import ./scenes/helpers/operators {
  ask, drop_notices, enter, later_history, send, sign_in, sign_in_on, sign_in_to_edit, visit,
}
import ./scenes/helpers/sample_trials { start_second_trial }

with scenarios

// ## Against a plain model

// Edits and trials are the likeliest, so that drafts often outlive a change to what's live.
fn random_command(edit rng: random.Rng) -> Command {
  item = Item.all[rng.below(2)]
  match rng.below(21) {
    0..=3 => :set_mtu(item, 1500 + rng.below(2))
    4..=5 => :set_ssh_interface(item)
    6..=7 => :delete("interface {item.name}")
    8 => :delete("system")
    9..=10 => :diff
    11 => :discard
    12 => :recall
    13..=16 => :trial
    17..=18 => :confirm
    19 => :revert
    else => :sync
  }
}

fn random_seat(edit rng: random.Rng) -> Seat { Seat.all[rng.below(Seat.all.size)] }

fn start_editing() {
  for seat in Seat.all {
    _ = sign_in_on(seat.name, seat.operator)
    enter(seat.name, ["configure"])
  }
}

// It's given in a nested mode if it takes no place, since that mustn't make any difference.
fn ask_in_mode(connection: Str, command: Command, mode: Str) -> Text {
  if command is :set_mtu(_, _) | :set_ssh_interface(_) | :delete(_) {
    return ask(connection, command.line())
  }

  enter(connection, ["edit {mode}"])
  reply = ask(connection, command.line())
  enter(connection, ["top"])
  reply
}

fn compare_with_model(seed: u32, has_program: Bool) -> Model {
  var rng = random.new(seed), model = Model(has_program)
  start_editing()
  for _ in 0..150 {
    event_count = model.history.size
    match rng.below(30) {
      0 => {
        wait(2m)
        model.wait_for_deadline()
      }
      1 => {
        power_loss()
        start([])
        for seat in Seat.all { close(seat.name) }
        start_editing()
        model.restart()
      }
      2..=3 => {
        seat = random_seat(edit rng)
        expect ask(seat.name, "status").starts_with(model.status(seat))
      }
      else => {
        (seat, command) = (random_seat(edit rng), random_command(edit rng))
        mode: Str = if rng.below(2) == 0 { "system" } else { "interface a" }
        expect ask_in_mode(seat.name, command, mode) == model.run(seat, command)
      }
    }

    for seat in Seat.all {
      if model.history.size > event_count { drop_notices(seat.name) }
      expect ask(seat.name, "show") == model.show(seat)
    }
  }

  events = ask("ann", "history 300").lines().filter(line => line.starts_with("2027-"))
  expect events.map(line => Text(line.cut(' ').1 else "")) == model.history
  model
}

test "two operators on three connections get the replies, settings and history of a plain model" (
  seed: u32,
) {
  with_server(() => {
    _ = compare_with_model(seed, has_program: false)
    expect inputs().is_empty()
  })
}

test "a program that always succeeds changes no reply, and gets the model's inputs" (seed: u32) {
  with_installed_server(false, () => {
    every_run(succeeds_at_once)
    start_with_program()
    model = compare_with_model(seed, has_program: true)
    expect inputs() == model.inputs
  })
}

// ## Sync

test "sync gives the program the confirmed settings once more, and saves nothing" {
  with_hostname_a(() => {
    _ = sign_in("bo")
    before = ask("bo", "history\nstatus")
    set_disk_fault(each(:ok, :full))
    expect send("bo", "sync\n") == "{will_apply}\n[view] "
    expect inputs()[1..] == [`{"system":{"hostname":"a"}}`]
    wait(1m)
    expect hostnames_given() == "a a" and send("ann", "") == ""
    expect ask("bo", "history\nstatus") == before
  })
}

test "sync leaves a draft as it is, and calls for no fresh diff" {
  with_hostname_a(() => {
    enter("ann", ["edit system", "set hostname b"])
    expect send("ann", "sync\n") == "{will_apply}\n[edit system] "
    expect hostnames_given() == "a a"
    expect ask("ann", "show") == "system hostname b"
    expect ask("ann", "trial 5m")
      == "Trial 2 is live. It will be reverted unless you confirm it within 5m0s."
  })
}

test "sync doesn't wait for its run, and all that come during a run share one more" {
  with_hostname_a(() => {
    _ = sign_in("bo")
    every_run(Script { steps: [:read_to_end, :sleep(2s)] })
    expect ask("ann", "sync") == will_apply
    expect ask("ann", "status").ends_with(being_applied)
    for operator in ["ann", "ann", "bo"] { expect ask(operator, "sync") == will_apply }
    wait(1_400ms)
    expect hostnames_given() == "a a"
    wait(200ms)
    expect hostnames_given() == "a a a" and sign_in_on("later", "bo").ends_with(being_applied)

    wait(2s)
    expect ask("ann", "status").ends_with("trial 1 confirmed by ann")
    wait(1m)
    expect hostnames_given() == "a a a"
  })
}

test "a sync that fails is a failure to restore, and another doesn't wait for the retry" {
  with_hostname_a(() => {
    _ = sign_in("bo")
    next_run(Script { code: 1, steps: [:read_to_end, :stderr("no link\n")] })
    heard = ask("ann", "sync")
    expect heard.lines()[0] == will_apply and heard.ends_with("Z {not_restored}: no link")
    expect ask("ann", "status").ends_with("{may_not_have} exit code 1: no link")
    expect send("bo", "").ends_with("Z {not_restored}: no link\n[view] ")

    expect ask("ann", "sync").lines()[0] == will_apply
    expect hostnames_given() == "a a a"
    expect ask("ann", "status").ends_with(restored)
    wait(1m)
    close("bo")
    expect hostnames_given() == "a a a"
    expect later_history() == ["{not_restored}: no link", restored]
  })
}

test "a sync that fails is retried every five seconds" {
  with_hostname_a(() => {
    for _ in 0..2 { next_run(exits_with_1) }
    _ = ask("ann", "sync")
    wait(9s)
    expect hostnames_given() == "a a a" and later_history() == [not_restored]
    wait(1m)
    expect hostnames_given() == "a a a a" and later_history() == [not_restored, restored]
  })
}

test "sync after a revert applies the confirmed settings, and leaves the edits to recall" {
  with_hostname_a(() => {
    _ = try_hostname("b")
    expect ask("ann", "revert") == "Trial 2 is reverted."
    expect ask("ann", "sy") == will_apply
    expect hostnames_given() == "a b a a"
    expect ask("ann", "recall") == "- system hostname a\n+ system hostname b"
  })
}

test "sync takes no operands" {
  with_hostname_a(() => {
    expect ask("ann", "sync now") == "error: usage: sync"
    wait(1m)
    expect hostnames_given() == "a"
  })
}

test "sync is refused without a program, whether or not a trial is running" {
  with_server(() => {
    if each(true, false) { start_second_trial() }
    expect visit("sync") == "error: this server has no program to apply settings"
  })
}

test "sync is refused during a trial, which stays on the machine" {
  with_hostname_a(() => {
    next_run(each(succeeds_at_once, succeeds_in_10s))
    heard_at_once = try_hostname("b")
    expect visit("sync") == "error: trial 2 has to be confirmed or reverted first"
    wait(1m)
    expect (heard_at_once + send("ann", "")).starts_with("Trial 2 is live.")
    expect ask("ann", "confirm") == "Trial 2 is confirmed." and hostnames_given() == "a b"
    expect visit("sync") == will_apply and hostnames_given() == "a b b"
  })
}

test "sync works once a trial is over, though its run is still being stopped and no write works" {
  with_hostname_a(() => {
    next_run(Script { ..hangs, ignores_signals: true })
    expect try_hostname("b", "1100ms") == ""
    set_disk_fault(:full)
    expect visit("sync") == will_apply and hostnames_given() == "a b"
    wait(1m)
    expect hostnames_given() == "a b a"
  })
}

test "a sync that's waiting for its turn gets its run before a later trial's" {
  with_hostname_a(() => {
    next_run(succeeds_in_10s)
    for _ in 0..2 { expect ask("ann", "sync") == will_apply }
    expect try_hostname("b") == ""
    wait(1m)
    expect send("ann", "").starts_with("Trial 2 is live.") and hostnames_given() == "a a a b"
  })
}

// ## What must hold of the machine, whatever happens

const moods: List<Script> = [
  succeeds_at_once,
  Script { steps: [:read_to_end, :sleep(1_500ms)] },
  exits_with_1,
  Script { code: 1, steps: [:read_to_end, :sleep(1_500ms)] },
  Script { ..hangs, code: 1, ignores_signals: true },
]

test "with an unreliable program, only what it accepted is confirmed, and status is true" (
  seed: u32,
) {
  with_installed_server(false, () => {
    var rng = random.new(seed)
    scripts = List.filled_by(200, _ => moods[rng.below(moods.size)])
    for script in scripts { next_run(script) }
    start_with_program("--apply-timeout 3s")
    sign_in_to_edit("ann")
    _ = sign_in_on("again", "ann")

    var runs_promised = 0
    for step in 0..40 {
      match rng.below(7) {
        0..=1 => {
          _ = send("ann", "set sys host h{step}\ndiff\ntrial {1 + rng.below(6)}s\n")
        }
        2..=3 => { _ = send("again", "status\nconfirm\n") }
        4 => {
          reply = send("again", "revert\n")
          expect reply.contains("is reverted.") or reply.contains("error: no trial is running")
        }
        5 => {
          runs_begun = inputs().size
          if send("again", "sync\n").contains(will_apply) { runs_promised = runs_begun + 1 }
        }
        else => wait(1ms * rng.below(4_000))
      }

      runs = inputs()
      reply = visit("history 1\nstatus\nshow")
      hostname = reply.lines().last()?.strip_prefix("system hostname ")
      live = hostname.map(name => `{"system":{"hostname":"` + name + `"}}`) else `{}`
      if reply.contains("No trial is running.") and hostname is not none {
        expect runs.find(live) is some(first) and scripts[first].code == 0
      }

      if reply.contains(no_trials) {
        expect runs.is_empty() and runs_promised == 0 and not reply.contains("live settings")
      } else if not reply.contains("live settings") and inputs() == runs {
        expect runs.last() == live and scripts[runs.size - 1].code == 0
        expect runs.size >= runs_promised
      }
    }

    wait(2m)
    expect inputs().size >= runs_promised
    expect_machine_has_live_settings()
  })
}

test "when a sync meets a trial, it's run first or refused, and the machine keeps the trial" {
  with_hostname_a(() => {
    _ = sign_in("bo")
    enter("ann", ["set system hostname b"])
    delay = each(0s, 1ms, 50ms)
    (_, heard_at_once) = simulate(only: [], () => {
      tasks.all(
        () => ask("ann", "trial 5m"),
        () => {
          wait(delay)
          ask("bo", "sync")
        },
      )
    })

    wait(10s)
    reply = heard_at_once + send("bo", "")  // The simulation can hold it up for over a second.
    close("bo")
    if reply.contains(will_apply) {
      expect hostnames_given() == "a a b"
    } else {
      expect reply.contains("error: trial 2 has to be") and hostnames_given() == "a b"
    }

    expect_machine_has_live_settings()
  })
}

test "a sync that meets the end of a run, or a shutdown, gets a run just if it was promised one" {
  with_hostname_a(() => {
    next_run(Script { steps: [:read_to_end, :sleep(1s)] })
    expect ask("ann", "sync") == will_apply
    (delay, is_stopping) = (each(0s, 899ms, 900ms, 2s), each(true, false))
    (reply, _) = simulate(only: [], () => {
      wait(delay)
      tasks.all(() => ask("ann", "sync"), () => if is_stopping { send_sigterm() })
    })

    wait(10s)
    is_promised = reply.contains(will_apply)
    expect is_promised or is_stopping
    expect hostnames_given() == if is_promised { "a a a" } else { "a a" }
  })
}
