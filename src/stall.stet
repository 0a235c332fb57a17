// Times the 3 s for which the relay waits for a speaker whose frames have stopped coming.
//
// A speaker is timed twice, since the two waits begin at different moments:
// - Their `Microphone` holds a phrase open from when it runs dry, which after a burst is up to half
//   a second after their last frame came. It sees only the frames that are heard.
// - The `Ledger` counts what they owe from when their last frame came, even if that was on hold or
//   was discarded.
// For a speaker on air who was on time until the stall, both run out at the same tick.
must only panic explicitly

import ./sound

const max_stall = 3 * sound.ticks_per_second

type StallLength = Int where 0 <= it <= max_stall

pub type Stall { pub readonly missed_ticks: StallLength }

pub fn Stall.new() -> Stall { Stall { missed_ticks: 0 } }

// Once this is false, the speaker counts as silent.
pub fn Stall.is_waited_for(self) -> Bool { @missed_ticks < max_stall }

pub fn Stall.after_missed_tick(self) -> Stall {
  Stall { missed_ticks: min(@missed_ticks + 1, max_stall) }
}
