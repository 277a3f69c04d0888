// The time by which trials are measured. It isn't the date, because a trial may be the very thing
// that sets the machine's date wrong, and that mustn't make it last longer.
import codec
import ./machine { Machine }

// The server's life, from one start to its stop.
pub type Lifetime { id: Text, began: MonotonicTime }

// What the machine made of the latest trial that it has answered for, in this lifetime. It isn't
// saved, so a trial that it rejects is over even if no write works.
pub type Verdict = not_needed | none_yet | accepted(trial: Int) | rejected(trial: Int, why: Text)

pub fn Verdict.accepts(self, trial: Int) -> Bool { self is :not_needed or self == :accepted(trial) }

// All that a trial's standing depends on, apart from what's saved.
pub data Now { lifetime_id: Text, uptime: Duration, verdict: Verdict }

pub fn Lifetime.begin() -> Lifetime {
  Lifetime { id: codec.hex(Random.bytes(16)), began: Clock.monotonic() }
}

pub fn Lifetime.now(self) -> Now { @now_with(Machine.verdict()) }

// This is for a change to the store, which can read the clock but can't ask for the verdict.
pub fn Lifetime.now_with(self, verdict: Verdict) -> Now {
  Now { lifetime_id: @id, uptime: Clock.monotonic() - @began, verdict }
}
