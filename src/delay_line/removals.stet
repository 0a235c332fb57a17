// Dumps and cuts, which take sound out of the delay.
part of delay_line

// Removes everything from the start of the latest phrase on. It also mutes whatever is still to
// come of a phrase.
pub fn DelayLine.dump(edit self) -> Removal {
  spec before = old @held.items()
  spec start = old @latest_phrase()

  // `start` is when the phrase of the latest word began, among those that are held or have aired.
  claim is_latest_phrase(start, before + @aired_speech, @log.transcript)

  // No sound from then on is left, and all that came before is.
  claim @has_dumped(old self)
  claim @removed_ticks == old @removed_ticks + before[@held.size..].map(slot => slot.said_at)
  claim result.removed == before.size - @held.size
  claim @is_muted() and @is_closed() == old @is_closed()

  // A dump never cuts between two words that were said within 300 ms of each other.
  claim every kept in @held {
    every gone in before[@held.size..] {
      if @log.transcript.is_word(kept.said_at) and @log.transcript.is_word(gone.said_at) {
        not @log.transcript.is_close(kept.said_at, gone.said_at)
      }
    }
  }

  // The producer is told exactly how far into that phrase the last word to air was.
  claim result.aired == old @aired_of_latest_phrase()
  claim every aired in @aired_speech { aired.said_at < start + result.aired }

  delay_before = @held.size
  phrase = @latest_phrase()
  while @held.last() is some(slot) and slot.said_at >= phrase {
    invariant @held.size <= before.size and @held.items() == before[..@held.size]
    invariant every i in @held.size..before.size { before[i].said_at >= phrase }

    @held.pop_back()
  }

  prove @log.transcript.phrase_at(start) == start
  prove every gone in before[@held.size..] { @log.transcript.phrase_at(gone.said_at) >= start }
  @removed_ticks = proof_only(@removed_ticks + before[@held.size..].map(slot => slot.said_at))
  @intake = @intake.after_removal()

  aired = if @log.last_aired is some(last) and last.start == phrase { last.length } else { 0 }
  Removal { removed: delay_before - @held.size, aired }
}

// Removes all that was said in that many ticks up to now, and the start of a phrase that was under
// way when they began. It mutes as `dump` does.
pub fn DelayLine.dump_last(edit self, ticks: Reach) -> Removal {
  claim @has_dumped_last(old self, ticks)
  claim result.removed == old @delay() - @delay() and result.aired == old @aired_of_last(ticks)
  claim @is_muted() and @is_closed() == old @is_closed()

  first_tick = @log.now - ticks + 1
  var start = first_tick, aired = 0
  for done, phrase in @log.recent {
    invariant aired == aired_since(first_tick, @log.recent[..done], @aired_speech)
    invariant aired <= if done == 0 { 0 } else { @log.recent[done - 1].end }
    invariant start <= first_tick
    invariant every seen in @log.recent[..done] {
      if seen.end >= first_tick { start <= seen.start }
    }

    invariant start == first_tick or @log.transcript.is_part_of(start, first_tick)

    if phrase.end >= first_tick {
      start = min(start, phrase.start)
      aired += phrase.aired
    }
  }

  @intake = @intake.after_removal()
  Removal { removed: @remove_said(start, @log.now), aired }
}

// Removes what's held of one phrase, and mutes whatever is still to come of it. Returns none if no
// recent phrase has that number.
pub fn DelayLine.cut(edit self, number: PhraseNumber) -> Removal? {
  claim (result is not none) == old @knows_phrase(number)
  claim if result is some(removal) {
    @has_cut(old self, number)
      and removal.removed == old @delay() - @delay()
      and removal.aired == old @aired_of_numbered(number)
  } else {
    identical(self, old self)
  }

  // A cut takes no word from any other phrase, and leaves them in order.
  claim words_outside(number, @held.items(), @log.transcript)
    == words_outside(number, old @held.items(), @log.transcript)

  phrase = try @log.find(number)
  prove @log.transcript.has_number(phrase.start, number)
    and @log.transcript.start_of(number) == phrase.start
  prove @log.transcript.is_part_of(phrase.start, phrase.end) and @log.now - phrase.end <= 6000
  prove @knows_phrase(number)
  prove every slot in @held {
    @log.transcript.is_part_of(phrase.start, slot.said_at)
      == (phrase.start <= slot.said_at <= phrase.end)
  }

  is_under_way = @log.finder.is_in_phrase() and @log.finder.start == phrase.start
  if is_under_way { @intake = @intake.after_removal() }
  proof cut_keeps_other_words(phrase.start, number, @held.items(), @log.transcript)
  Removal { removed: @remove_said(phrase.start, phrase.end), aired: phrase.aired }
}

// Removes what was said from tick `first` to tick `last`, and returns how many frames that was.
// Filler stays, since it's the delay that has been rebuilt.
fn DelayLine.remove_said(edit self, first: Int, last: Int) -> Int {
  proved require if @is_taking_in_phrase() { last < @log.finder.start }
  spec before = old @held.items()
  claim @held.items()
    == before.filter(slot => slot.is_filler or not (first <= slot.said_at <= last))
  claim result == before.size - @held.size
  claim identical(self, DelayLine { ..old self, held: @held, removed_ticks: @removed_ticks })
  claim @has_recorded_removal(old self)

  delay_before = @held.size
  @held.retain(slot => slot.is_filler or not (first <= slot.said_at <= last))
  @removed_ticks = proof_only(
    @removed_ticks
      + before
        .filter(slot => not slot.is_filler and first <= slot.said_at <= last)
        .map(slot => slot.said_at)
  )
  delay_before - @held.size
}

// With no speech held, the producer is too late, and the phrase is the one that aired last. If
// there has been none, it's 0, so a dump still removes whatever was too soft to count as speech.
fn DelayLine.latest_phrase(self) -> Size {
  claim is_latest_phrase(result, @held.items() + @aired_speech, @log.transcript)

  for i in reverse 0..@held.size {
    if @held[i].phrase is some(phrase) { return phrase }
  }

  @log.last_aired?.start else 0
}
