// The time by which trials are measured. It isn't the date, because a trial may be the very thing
// that sets the machine's date wrong, and that mustn't make it last longer.
import codec
import ./machine { Machine, Verdict }

// The server's life, from one start to its stop.
pub type Lifetime { id: Text, began: MonotonicTime }

// All that a trial's standing depends on, apart from what's saved.
pub data Now { lifetime_id: Text, uptime: Duration, has_program: Bool, verdict: Verdict }
  where has_program or verdict is :none_yet

pub fn Lifetime.begin() -> Lifetime {
  Lifetime { id: codec.hex(Random.bytes(16)), began: Clock.monotonic() }
}

pub fn Lifetime.now(self) -> Now { @now_with(Machine.has_program(), Machine.verdict()) }

// This is for a change to the store, which can read the clock but can't ask about the machine.
pub fn Lifetime.now_with(self, has_program: Bool, verdict: Verdict) -> Now {
  Now { lifetime_id: @id, uptime: Clock.monotonic() - @began, has_program, verdict }
}
