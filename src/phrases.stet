// Finds where phrases begin and end. A phrase is known by the tick of its first frame.
must only panic explicitly

import ./sound
import ./transcript { Transcript }

// A silence that's shorter than this is a gap between words, and doesn't end the phrase.
pub const max_gap = 300 / sound.tick_ms

// Each silence begins as a gap, so that shortening a pause can't run two phrases together.
pub type Part = speech(phrase: Size) | gap | pause

type GapLength = Int where 0 <= it <= max_gap

pub type PhraseFinder { pub readonly start: Size = 0, quiet_ticks: GapLength = max_gap }

pub fn PhraseFinder.new() -> PhraseFinder { PhraseFinder {} }

pub fn PhraseFinder.is_in_phrase(self) -> Bool { @quiet_ticks < max_gap }

// Says which part of the conversation the frame at tick `now` is.
pub fn PhraseFinder.hear(edit self, now: Size, is_speech: Bool) -> Part {
  if is_speech {
    if not @is_in_phrase() { @start = now }
    @quiet_ticks = 0
    :speech(@start)
  } else if @quiet_ticks < max_gap {
    @quiet_ticks += 1
    :gap
  } else {
    :pause
  }
}

pub spec fn PhraseFinder.ticks_to_pause(self) -> Int { max_gap - @quiet_ticks }

// Whether the finder's count and its start are what looking back through the transcript gives.
pub spec fn PhraseFinder.agrees_with(self, said: Transcript) -> Bool {
  last_speech = said.now() - @quiet_ticks
  is_quiet_since = every at in max(last_speech, said.last_resume) + 1..said.entries.size {
    not said.entries[at].is_speech
  }

  is_quiet_since
    and if @is_in_phrase() {
      last_speech > said.last_resume
        and said.entries[last_speech].is_speech
        and @start == said.phrase_at(said.now())
    }
}

test "it takes 300 ms of quiet to end a phrase" {
  var finder = PhraseFinder()
  expect finder.hear(1, false) == :pause
  expect finder.hear(2, true) == :speech(2)
  for now in 3..17 { expect finder.hear(now, false) == :gap }
  expect finder.hear(17, true) == :speech(2)
  for now in 18..33 { expect finder.hear(now, false) == :gap }
  if each(true, false) { expect finder.hear(33, false) == :pause }
  expect finder.hear(34, true) == :speech(34)
}
