// Follows one speaker's phrase as it was sent, so that a dump mutes all the rest of it. The delay
// line can't follow a phrase whose words were lost.
must only panic explicitly

import ./quiet_count { QuietCount }

pub type OwnPhrase { quiet: QuietCount = QuietCount(), pub readonly must_mute: Bool = false }

pub fn OwnPhrase.new() -> OwnPhrase { OwnPhrase {} }

pub fn OwnPhrase.mute_rest(edit self) { @must_mute = @quiet.is_in_phrase() }

// Returns whether the frame must be muted.
pub fn OwnPhrase.add(edit self, is_word: Bool, precedes_dump: Bool) -> Bool {
  must_mute = @must_mute or precedes_dump
  @quiet.add(is_word)
  if must_mute { @mute_rest() }
  must_mute
}

// After a frame that must be muted, so must the next, unless 300 ms have passed without a word.
pub spec fn OwnPhrase.goes_on_from(
  self,
  before: OwnPhrase,
  is_word: Bool,
  must_mute: Bool,
) -> Bool {
  @quiet.has_added(before.quiet, is_word) and @must_mute == (must_mute and @quiet.ticks < 15)
}

// The rest of the phrase must be muted, if it's under way.
pub spec fn OwnPhrase.has_muted_rest_of(self, before: OwnPhrase) -> Bool {
  @quiet == before.quiet and @must_mute == (before.quiet.ticks < 15)
}
