// Counts the 300 ms without a word that end a phrase.
//
// Three places keep such a count. They can't share one, since each counts different frames:
// - `PhraseFinder` counts the mix of both voices as it enters the delay. That's the phrase which a
//   producer dumps or cuts.
// - `OwnPhrase` counts one speaker's frames as they arrive, even those that a full microphone
//   loses. A dump has to mute the rest of a remark whose first words will never reach the mix.
// - `CatchUp` counts one speaker's frames as they leave their microphone, up to half a second after
//   they arrived. It's there that frames are skipped, and the other voice mustn't prevent that.
must only panic explicitly

import ./sound

// A silence that's shorter than this is a gap between words, and doesn't end the phrase.
pub const max_gap = 300 / sound.tick_ms

pub type GapLength = Int where 0 <= it <= max_gap

pub type QuietCount { pub readonly ticks: GapLength }

// No phrase has begun yet.
pub fn QuietCount.new() -> QuietCount { QuietCount { ticks: max_gap } }

pub fn QuietCount.is_in_phrase(self) -> Bool { @ticks < max_gap }

pub fn QuietCount.add(edit self, is_word: Bool) {
  @ticks = if is_word { 0 } else { min(@ticks + 1, max_gap) }
}

pub spec fn QuietCount.has_added(self, before: QuietCount, is_word: Bool) -> Bool {
  @ticks == if is_word { 0 } else { min(before.ticks + 1, 15) }
}
