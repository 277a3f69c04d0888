// Scenes with `--apply`, where a script stands in for each run of the program.
import exec { Script }
import server/scenarios { wait }
import ./host { start_with, with_installed_server }
import ./operators { ask, sign_in_to_edit, visit }

with scenarios

const program_path = "/opt/apply"
pub const apply_flag = "--apply {program_path}"

// ## What the server says about the machine

pub const being_applied = "\nThe live settings are being applied."
pub const may_not_have = "\nThe machine may not have the live settings:"
pub const will_apply = "The settings will be applied again."
pub const not_restored = "confirmed settings couldn't be applied: exit code 1"
pub const restored = "confirmed settings were applied after all"
pub const no_trials = "There have been no trials."

// ## How runs go

pub const succeeds_at_once = Script { steps: [:read_to_end] }
pub const succeeds_in_1s = Script { steps: [:read_to_end, :sleep(1s)] }
pub const succeeds_in_10s = Script { steps: [:read_to_end, :sleep(10s)] }
pub const exits_with_1 = Script { code: 1, steps: [:read_to_end] }
pub const hangs = Script { steps: [:read_to_end, :sleep(24h)] }

pub fn every_run(script: Script) { Exec.register(program_path, script) }

pub fn next_run(script: Script) { Exec.register_once(program_path, script) }

// ## Setting a scene

pub fn start_with_program(flags: Str = "") {
  // If a simulation delays the end of a run's errors, the server takes that for a leftover service.
  Exec.register("cat", Script {})
  start_with("{apply_flag} {flags}")
  wait(100ms)
}

// The server has started with no data, and Ann is editing.
pub fn with_program(scenario: fn()) {
  with_installed_server(false, () => {
    every_run(succeeds_at_once)
    start_with_program()
    sign_in_to_edit("ann")
    scenario()
  })
}

// The hostname `a` is confirmed, all runs have ended, and Ann is editing.
pub fn with_hostname_a(scenario: fn()) {
  with_program(() => {
    expect try_hostname("a").starts_with("Trial 1 is live.")
    expect ask("ann", "confirm") == "Trial 1 is confirmed."
    scenario()
  })
}

// Returns the reply to `trial`, if that comes within a second.
pub fn try_hostname(name: Str, length: Str = "5m") -> Text {
  _ = ask("ann", "set system hostname {name}")
  ask("ann", "trial {length}")
}

// ## What the program was given

// Returns what each run was given, oldest first.
pub fn inputs() -> List<Text> {
  starts = List.filled_by(Exec.calls.size, child => child)
  starts.filter(child => Exec.calls[child] != ["cat"]).map(child => Exec.stdin_of(child))
}

// Returns the hostname that each run was given, or `-` for an empty tree.
pub fn hostnames_given() -> Text {
  inputs()
    .map(
      input => input.replace(`{}`, "-").replace(`{"system":{"hostname":"`, "").replace(`"}}`, "")
    )
    .join(" ")
}

pub fn expect_machine_has_live_settings() {
  if visit("history") == no_trials {
    expect inputs().is_empty()
    return
  }

  live = visit("show").replace("Nothing is set.", "-").replace("system hostname ", "")
  expect hostnames_given().words().last() == live
}
