// Long sessions of random commands, which are checked after every step.
import exec { Script }
import random
import server/scenarios { close, power_loss, start, wait }
import ../model { Command, Item, Model, Seat }
import ./helpers/fake_program {
  every_run, exits_with_1, expect_machine_has_live_settings, hangs, inputs, next_run, no_trials,
  start_with_program, succeeds_at_once, will_apply,
}
import ./helpers/host { with_installed_server, with_server }
import ./helpers/operators { ask, drop_notices, enter, send, sign_in_on, sign_in_to_edit, visit }

with scenarios

// ## Against a plain model

// Edits and trials are the likeliest, so that drafts often outlive a change to what's live.
fn random_command(edit rng: random.Rng) -> Command {
  item = Item.all[rng.below(2)]
  match rng.below(21) {
    0..=3 => :set_mtu(item, 1500 + rng.below(2))
    4..=5 => :set_ssh_interface(item)
    6..=7 => :delete("interface {item.name}")
    8 => :delete("system")
    9..=10 => :diff
    11 => :discard
    12 => :recall
    13..=16 => :trial
    17..=18 => :confirm
    19 => :revert
    else => :sync
  }
}

fn random_seat(edit rng: random.Rng) -> Seat { Seat.all[rng.below(Seat.all.size)] }

fn start_editing() {
  for seat in Seat.all {
    _ = sign_in_on(seat.name, seat.operator)
    enter(seat.name, ["configure"])
  }
}

// It's given in a nested mode if it takes no place, since that mustn't make any difference.
fn ask_in_mode(connection: Str, command: Command, mode: Str) -> Text {
  if command is :set_mtu(_, _) | :set_ssh_interface(_) | :delete(_) {
    return ask(connection, command.line())
  }

  enter(connection, ["edit {mode}"])
  reply = ask(connection, command.line())
  enter(connection, ["top"])
  reply
}

fn compare_with_model(seed: u32, has_program: Bool) -> Model {
  var rng = random.new(seed), model = Model(has_program)
  start_editing()
  for _ in 0..150 {
    event_count = model.history.size
    match rng.below(30) {
      0 => {
        wait(2m)
        model.wait_for_deadline()
      }
      1 => {
        power_loss()
        start([])
        for seat in Seat.all { close(seat.name) }
        start_editing()
        model.restart()
      }
      2..=3 => {
        seat = random_seat(edit rng)
        expect ask(seat.name, "status").starts_with(model.status(seat))
      }
      else => {
        (seat, command) = (random_seat(edit rng), random_command(edit rng))
        mode: Str = if rng.below(2) == 0 { "system" } else { "interface a" }
        expect ask_in_mode(seat.name, command, mode) == model.run(seat, command)
      }
    }

    for seat in Seat.all {
      if model.history.size > event_count { drop_notices(seat.name) }
      expect ask(seat.name, "show") == model.show(seat)
    }
  }

  events = ask("ann", "history 300").lines().filter(line => line.starts_with("2027-"))
  expect events.map(line => Text(line.cut(' ').1 else "")) == model.history
  model
}

test "two operators on three connections get the replies, settings and history of a plain model" (
  seed: u32,
) {
  with_server(() => {
    _ = compare_with_model(seed, has_program: false)
    expect inputs().is_empty()
  })
}

test "a program that always succeeds changes no reply, and gets the model's inputs" (seed: u32) {
  with_installed_server(false, () => {
    every_run(succeeds_at_once)
    start_with_program()
    model = compare_with_model(seed, has_program: true)
    expect inputs() == model.inputs
  })
}

// ## With an unreliable program

const moods: List<Script> = [
  succeeds_at_once,
  Script { steps: [:read_to_end, :sleep(1_500ms)] },
  exits_with_1,
  Script { code: 1, steps: [:read_to_end, :sleep(1_500ms)] },
  Script { ..hangs, code: 1, ignores_signals: true },
]

test "with an unreliable program, only what it accepted is confirmed, and status is true" (
  seed: u32,
) {
  with_installed_server(false, () => {
    var rng = random.new(seed)
    scripts = List.filled_by(200, _ => moods[rng.below(moods.size)])
    for script in scripts { next_run(script) }
    start_with_program("--apply-timeout 3s")
    sign_in_to_edit("ann")
    _ = sign_in_on("again", "ann")

    var runs_promised = 0
    for step in 0..40 {
      match rng.below(7) {
        0..=1 => {
          _ = send("ann", "set sys host h{step}\ndiff\ntrial {1 + rng.below(6)}s\n")
        }
        2..=3 => { _ = send("again", "status\nconfirm\n") }
        4 => {
          reply = send("again", "revert\n")
          expect reply.contains("is reverted.") or reply.contains("error: no trial is running")
        }
        5 => {
          runs_begun = inputs().size
          if send("again", "sync\n").contains(will_apply) { runs_promised = runs_begun + 1 }
        }
        else => wait(1ms * rng.below(4_000))
      }

      runs = inputs()
      reply = visit("history 1\nstatus\nshow")
      hostname = reply.lines().last()?.strip_prefix("system hostname ")
      live = hostname.map(name => `{"system":{"hostname":"` + name + `"}}`) else `{}`
      if reply.contains("No trial is running.") and hostname is not none {
        expect runs.find(live) is some(first) and scripts[first].code == 0
      }

      if reply.contains(no_trials) {
        expect runs.is_empty() and runs_promised == 0 and not reply.contains("live settings")
      } else if not reply.contains("live settings") and inputs() == runs {
        expect runs.last() == live and scripts[runs.size - 1].code == 0
        expect runs.size >= runs_promised
      }
    }

    wait(2m)
    expect inputs().size >= runs_promised
    expect_machine_has_live_settings()
  })
}
