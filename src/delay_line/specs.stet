// The terms that the delay line's claims use. They never run, and are kept apart from the code that
// they check.
part of delay_line

// Of the line as a whole.

spec fn ends_in_same_phrase(slot: Slot, transcript: Transcript) -> Bool {
  slot.ends_at == slot.said_at
    or transcript.is_part_of(transcript.phrase_at(slot.said_at), slot.ends_at)
}

spec fn is_marked_truly(slot: Slot, transcript: Transcript) -> Bool {
  if transcript.is_word(slot.said_at) {
    slot.phrase == transcript.phrase_at(slot.said_at)
  } else {
    slot.phrase is none
  }
}

// The time from a phrase's start to the end of its last word among those that have aired.
spec fn aired_of(start: Int, aired_speech: [Slot]) -> Int {
  claim result == 0 or any aired in aired_speech {
    aired.phrase == start and result == aired.said_at - start + 1
  }

  last = aired_speech.last() else return 0
  if last.phrase == start { return last.said_at - start + 1 }
  aired_of(start, aired_speech[..aired_speech.size - 1])
}

spec fn DelayLine.is_taking_in_phrase(self) -> Bool {
  @intake is :open and @log.finder.is_in_phrase()
}

// Whether the frame is wholly before that tick, if it counts as before it.
spec fn is_on_one_side(slot: Slot, tick: Int) -> Bool {
  slot.said_at >= tick or slot.ends_at < tick
}

spec fn are_in_order(slots: [Slot]) -> Bool {
  every i, slot in slots {
    every j in i..slots.size { is_in_order(slot, slots[j]) }
  }
}

spec fn is_in_order(first: Slot, second: Slot) -> Bool {
  first.said_at <= second.said_at
    and (if second.phrase is some(start) { is_on_one_side(first, start) })
    and if first.phrase is some(earlier) and second.phrase is some(later) { earlier <= later }
}

// Whether the frame has been said, in a phrase that had begun by then and isn't after the open one.
spec fn DelayLine.is_past(self, slot: Slot) -> Bool {
  slot.said_at <= slot.ends_at <= @log.now
    and (if @is_taking_in_phrase() { is_on_one_side(slot, @log.finder.start) })
    and if slot.phrase is some(phrase) {
      phrase <= slot.said_at and if @log.finder.is_in_phrase() { phrase <= @log.finder.start }
    }
}

spec fn is_covered_by(aired: Slot, last: AiredPhrase?) -> Bool {
  last is some(known)
    and aired.phrase is some(phrase)
    and phrase <= known.start
    and aired.said_at < known.start + known.length
}

spec fn progress(aired: Slot) -> AiredPhrase? {
  phrase = try aired.phrase
  AiredPhrase { start: phrase, length: aired.said_at - phrase + 1 }
}

// Of a tick.

// The whole delay is there, and the wind-down hasn't begun. That takes 20 times the delay plus ten
// seconds.
pub spec fn DelayLine.is_safe_for_new_caller(self) -> Bool {
  @held.size == @full_delay
    and if @ticks_to_news() is some(ticks) { ticks >= 20 * @full_delay + 500 }
}

// The sound that's held, from the next frame to air.
pub spec fn DelayLine.frames(self) -> [Frame] { @held.items().map(slot => slot.frame) }

// Whether the next frame to come in is replaced by silence, even if no dump covers it.
pub spec fn DelayLine.stays_muted(self) -> Bool {
  match @intake {
    :open => false
    :muting => @log.transcript.is_in_phrase()
    :closed => true
  }
}

pub spec fn DelayLine.was_last_tick_muted(self) -> Bool {
  @log.transcript.entries[@log.now].is_muted
}

// The delay that's aimed for in the coming tick.
spec fn target_delay(full_delay: Int, ticks_to_news: Size?) -> Int {
  ticks = ticks_to_news else return full_delay
  min(max(ticks - 1 - 500, 0) / 20, full_delay)
}

// Whether `after` is `before` with `incoming` added in one of the ways that are allowed.
spec fn is_paced(
  before: [Frame],
  after: [Frame],
  incoming: Frame,
  is_spare: Bool,
  is_news_near: Bool,
) -> Bool {
  if after == before + [incoming] { return true }
  if is_spare and (after == before or after == before + [incoming, incoming]) { return true }
  last = before.last() else return false
  is_news_near and after == before[..before.size - 1] + [sound.crossfade(last, incoming)]
}

// Whether each frame is as it was, or else bears the time of the sound that has just gone into it.
spec fn is_timed(before: [Slot], after: [Slot], transcript: Transcript) -> Bool {
  now = transcript.now()
  every i, slot in after {
    if before.get(i) is some(earlier) {
      slot == earlier
        or (slot.ends_at == now
          and slot.said_at == if transcript.is_word(now) { now } else { earlier.said_at })
    } else {
      slot.said_at == now and slot.ends_at == now
    }
  }
}

// Of a dump or a cut.

// Just the frames from before the latest phrase are left, and they hold none of its sound.
pub spec fn DelayLine.has_dumped(self, before: DelayLine) -> Bool {
  start = before.latest_phrase()
  @held.items().is_prefix_of(before.held.items())
    and (every i, slot in before.held { (i < @held.size) == (slot.said_at < start) })
    and every slot in @held { slot.ends_at < start }
}

spec fn is_latest_phrase(start: Int, slots: [Slot], transcript: Transcript) -> Bool {
  is_last = every slot in slots {
    if transcript.is_word(slot.said_at) { transcript.phrase_at(slot.said_at) <= start }
  }

  is_last
    and (start == 0 or any slot in slots {
      transcript.is_word(slot.said_at) and transcript.phrase_at(slot.said_at) == start
    })
}

// The time from the start of the latest phrase to the end of the last word that aired.
pub spec fn DelayLine.aired_of_latest_phrase(self) -> Int {
  last = @aired_speech.last() else return 0
  max(last.said_at + 1 - @latest_phrase(), 0)
}

// All that was said in those ticks is gone, back to the start of a phrase that lasted into them,
// and nothing else.
pub spec fn DelayLine.has_dumped_last(self, before: DelayLine, ticks: Int) -> Bool {
  opaque

  first_tick = @log.now - ticks + 1
  phrase = @log.transcript.phrase_at(first_tick)
  start = if @log.transcript.is_part_of(phrase, first_tick) { phrase } else { first_tick }
  @held.items() == before.held.items()
      .filter(slot => @log.transcript.is_filler(slot.said_at) or slot.said_at < start)
    and (every slot in @held { slot.is_filler or slot.ends_at < start })
    and @has_recorded_removal(before)
}

// The log has each phrase that those ticks can reach, once.
pub spec fn DelayLine.aired_of_last(self, ticks: Int) -> Int {
  opaque

  aired_since(@log.now - ticks + 1, @log.recent, @aired_speech)
}

// The total of that for the phrases that lasted to that tick or later.
spec fn aired_since(tick: Int, phrases: [Phrase], aired_speech: [Slot]) -> Int {
  phrases.sum(phrase => if phrase.end >= tick { aired_of(phrase.start, aired_speech) } else { 0 })
}

// Whether a phrase has that number, and ended no more than two minutes ago.
pub spec fn DelayLine.knows_phrase(self, number: Int) -> Bool {
  opaque

  any at, entry in @log.transcript.entries {
    entry.is_part_of_phrase
      and @log.now - at <= 6000
      and @log.transcript.has_number(entry.phrase, number)
  }
}

// All that was said while that phrase lasted is gone, and nothing else. Muting has begun just if
// the phrase is under way, and is only for its rest.
pub spec fn DelayLine.has_cut(self, before: DelayLine, number: Int) -> Bool {
  opaque

  start = before.log.transcript.start_of(number)
  @held.items() == without_phrase(start, before.held.items(), @log.transcript)
    and (every slot in @held {
      slot.is_filler or not @log.transcript.is_part_of(start, slot.ends_at)
    })
    and @has_recorded_removal(before)
    and if @log.transcript.is_under_way(start) and before.intake is :open {
      @intake == :muting
    } else {
      @intake == before.intake
    }
}

pub spec fn DelayLine.aired_of_numbered(self, number: Int) -> Int {
  opaque

  aired_of(@log.transcript.start_of(number), @aired_speech)
}

spec fn without_phrase(start: Int, slots: [Slot], transcript: Transcript) -> [Slot] {
  slots.filter(
    slot => transcript.is_filler(slot.said_at) or not transcript.is_part_of(start, slot.said_at)
  )
}

spec fn words_outside(number: Int, slots: [Slot], transcript: Transcript) -> [Slot] {
  slots.filter(slot => {
    transcript.is_word(slot.said_at)
      and not transcript.has_number(transcript.phrase_at(slot.said_at), number)
  })
}

// Each frame that has gone is recorded as removed, and so can never air.
spec fn DelayLine.has_recorded_removal(self, before: DelayLine) -> Bool {
  before.removed_ticks.is_prefix_of(@removed_ticks)
    and every slot in before.held { @held.items().has(slot) or @removed_ticks.has(slot.said_at) }
}
