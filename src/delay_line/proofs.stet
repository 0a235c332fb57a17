// Arguments that are only here to be proved.
part of delay_line

// Unless the news is scheduled, 300 ms of quiet and then as much again as the delay is short always
// bring the margin back, whichever of its frames are muted. Nothing calls this.
pub fn quiet_restores_margin(edit line: DelayLine, quiet: [(Frame, Bool)]) -> Bool {
  claim result

  if line.ticks_to_news() is not none or quiet.size < 15 + line.full_delay - line.delay() {
    return true
  }

  for done, (frame, must_mute) in quiet {
    invariant line.ticks_to_news() is none and line.full_delay == old line.full_delay
    invariant line.log.finder.ticks_to_pause() <= max(15 - done, 0)
    invariant line.delay() >= min(old line.delay() + max(done - 15, 0), line.full_delay)

    _ = line.tick(frame, Heard { must_mute })
  }

  line.has_margin()
}

proof fn cut_keeps_other_words(start: Int, number: Int, slots: [Slot], transcript: Transcript) {
  require transcript.has_number(start, number)
  claim words_outside(number, without_phrase(start, slots, transcript), transcript)
    == words_outside(number, slots, transcript)

  if slots.size > 0 {
    cut_keeps_other_words(start, number, slots[..slots.size - 1], transcript)
  }
}
