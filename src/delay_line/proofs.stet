// Arguments that are only here to be proved.
part of delay_line

// Unless the news is scheduled, 300 ms of quiet and then as much again as the delay is short always
// bring the margin back, whichever of its frames are muted. Nothing calls this.
pub fn quiet_restores_margin(edit line: DelayLine, quiet: [(Frame, Bool)]) -> Bool {
  claim result

  if line.ticks_to_news() is not none or quiet.size < 15 + line.full_delay - line.delay() {
    return true
  }

  for done, (frame, must_mute) in quiet {
    invariant line.ticks_to_news() is none and line.full_delay == old line.full_delay
    invariant line.log.finder.ticks_to_pause() <= max(15 - done, 0)
    invariant line.delay() >= min(old line.delay() + max(done - 15, 0), line.full_delay)

    _ = line.tick(frame, Heard { must_mute })
  }

  line.has_margin()
}

proof fn cut_keeps_other_words(start: Int, number: Int, slots: [Slot], transcript: Transcript) {
  require transcript.has_number(start, number)
  claim words_outside(number, without_phrase(start, slots, transcript), transcript)
    == words_outside(number, slots, transcript)

  if slots.size > 0 {
    cut_keeps_other_words(start, number, slots[..slots.size - 1], transcript)
  }
}

// The two steps in the proof of a tick. First, the transcript agrees with the finder, and a gap is
// in the same phrase as the frame that it may be merged with.
spec fn is_heard_truly(part: Part, is_muted: Bool, held: [Slot], transcript: Transcript) -> Bool {
  now = transcript.now()
  transcript.is_word(now) == (part is :speech(_) and not is_muted)
    and if part is :gap and not is_muted and held.last() is some(last) {
      transcript.is_part_of(transcript.phrase_at(last.said_at), now)
    }
}

// Then, however the new frame was paced, all that's held is marked and timed as it should be.
spec fn is_taken_in_truly(before: [Slot], after: [Slot], transcript: Transcript) -> Bool {
  (every slot in after { is_marked_truly(slot, transcript) })
    and (every slot in after { slot.is_filler or ends_in_same_phrase(slot, transcript) })
    and is_timed(before, after, transcript)
}
