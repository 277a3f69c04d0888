// The time by which trials are measured. It isn't the date, because a trial may be the very thing
// that sets the machine's date wrong, and that mustn't make it last longer.
import codec

// One run of the server, from a start to a stop.
pub type Run { id: Text, began: MonotonicTime }

pub data Now { run_id: Text, uptime: Duration }

pub fn Run.begin() -> Run {
  Run { id: codec.hex(Random.bytes(16)), began: Clock.monotonic() }
}

pub fn Run.now(self) -> Now { Now { run_id: @id, uptime: Clock.monotonic() - @began } }
