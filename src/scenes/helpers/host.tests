// Sets up a scene, which runs the real main on a simulated network, disk and clock.
import server/scenarios { main_host, start, wait }
import ../../examples { schema_text }
import ../../main

// If a flag is given again after these, the later one counts.
pub const usual_flags = "--listen 127.0.0.1:8090 --schema schema.json"

pub fn token_of(operator: Str) -> Text { "{operator}-0123456789abcdef" }

pub fn with_server(scenario: fn()) { with_installed_server(true, scenario) }

pub fn with_installed_server(autostart: Bool, scenario: fn()) {
  settings = "{usual_flags} TOKENS=ann:{token_of("ann")},bo:{token_of("bo")}"
  scenarios.run(
    main.main,
    autostart,
    settings: settings.words().list(),
    files: [
      ("schema.json", schema_text),
      ("smaller.json", `[{"name":"interface","type":"list","children":[]}]`),
      ("twice.json", `[{"name":"a","type":"text"},{"name":"a","type":"text"}]`),
    ],
    scenario,
  )
}

pub fn start_with(flags: Str) {
  start("{usual_flags} {flags}".words().map(word => Text(word)))
}

pub fn start_in_terminal(flags: Str) -> scenarios.HostProcess {
  server = scenarios.start_command("{usual_flags} {flags}", has_terminal: true)
  wait(100ms)
  server
}

// After this, the store still has the room that it keeps in reserve. Under `set_disk_fault(:full)`
// every write fails, even to that.
pub fn use_up_free_space() { main_host().edit_disk(disk => disk.free_bytes = 0) }
