// Each tick is due at a fixed time from the start, so a late one is made up and none is lost.
import ./sound
import ./studio { Relay }

pub data Schedule { start: MonotonicTime }

// Call this before anything that changes or depends on what a speaker owes. After a hold-up,
// sessions run in any order, and before the missed ticks do.
pub fn Schedule.tell_time(self) {
  Relay.note_time(Size((Clock.monotonic() - @start).ms() / sound.tick_ms))
}
