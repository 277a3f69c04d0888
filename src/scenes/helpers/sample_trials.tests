// The two trials that most scenes without a program begin with, and what's said of the second.
import ./operators { ask, enter, send, sign_in }

pub const confirmed_settings = "interface eth0\ninterface eth0 mtu 1500\nsystem ssh interface eth0"
pub const trial_settings = "interface eth1\nsystem hostname gate\nsystem ssh interface eth1"
pub const trial_differences = """
  - interface eth0
  - interface eth0 mtu 1500
  + interface eth1
  + system hostname gate
  - system ssh interface eth0
  + system ssh interface eth1
  """

pub const second_is_live = "Trial 2 is live. It will be reverted unless you confirm it within 1m0s."

// These are lines of the history.
pub const started = "trial 2 started by ann, for 1m0s"
pub const expired = "trial 2 reverted: it wasn't confirmed in time"
pub const restarted = "trial 2 reverted: the server restarted before it was confirmed"

// Ann confirms `confirmed_settings` as trial 1, and then drafts `trial_settings`.
pub fn prepare_draft() {
  _ = sign_in("ann")
  enter("ann", ["configure", "set int eth0 mtu 1500", "set sys ssh int eth0"])
  expect ask("ann", "trial 1m").starts_with("Trial 1 is live.")
  expect ask("ann", "confirm") == "Trial 1 is confirmed."
  enter("ann", ["del int eth0", "set int eth1", "set sys ssh int eth1", "set sys host gate"])
}

pub fn start_second_trial() {
  prepare_draft()
  expect ask("ann", "trial 1m") == second_is_live
}

// Ann drafts this many interfaces, each with the longest description.
pub fn draft_long_texts(count: Size, letter: Str) {
  text = letter.repeat(1_000)
  lines = List.filled_by(count, number => "set interface {number} description {text}\n")
  expect send("ann", lines.join("")) == "[edit] ".repeat(count)
}
