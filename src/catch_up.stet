// Decides how far a speaker who is behind may catch up, after a stall or because their clock is
// fast.
must only panic explicitly

import ./microphone { Received }
import ./quiet_count { QuietCount }
import ./sound { Level }

// A backlog that hasn't gone under this many frames for a second isn't needed to even out jitter.
const standing_backlog = 3
const full_patience = sound.ticks_per_second

pub type CatchUp {
  patience: Size = full_patience,
  pub readonly quiet: QuietCount = QuietCount(),  // of the frames that have left the microphone
}

pub fn CatchUp.new() -> CatchUp { CatchUp {} }

// The backlog that catching up could leave now. It skips only the frames of a pause, after the
// 300 ms that end the speaker's phrase.
pub fn CatchUp.least_backlog(self, waiting: Deque<Received>, speech_level: Level) -> Size {
  claim result == waiting.size or (@quiet.ticks == 15 and 0 < result < waiting.size)
  claim every i in 0..waiting.size - result { waiting[i].has_no_word(speech_level) }

  if @patience > 0 or @quiet.is_in_phrase() { return waiting.size }
  var left = waiting.size
  while left >= standing_backlog and waiting[waiting.size - left].is_quiet(speech_level) {
    left -= 1
  }

  left
}

// `backlog` is what a tick finds waiting, once any frames have been skipped.
pub fn CatchUp.note_backlog(edit self, backlog: Size) {
  @patience = if backlog < standing_backlog { full_patience } else { max(@patience - 1, 0) }
}

pub fn CatchUp.note_taken(edit self, taken: Received, speech_level: Level) {
  @quiet.add(is_word: not taken.is_quiet(speech_level))
}
