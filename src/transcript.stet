// All that has been said, for proofs alone. It defines a phrase by looking back at the times of the
// words, so that claims needn't trust the marks that the code puts on frames.
import ./phrases { Heard }

// What the microphones gave at one tick. `phrase` is when the latest phrase so far began. The
// 300 ms are measured in `time`, which counts every tick but the missing ones that had no speech.
// They start again at speech, and at words that were lost in the middle of a phrase.
// `numbered` is how many phrases have begun unmuted so far.
pub spec data Entry {
  is_speech: Bool,
  restarts_count: Bool,
  is_muted: Bool,
  is_part_of_phrase: Bool,
  last_resume: Int,
  phrase: Int,
  time: Int,
  numbered: Int,
}

// There's an entry for each tick, and a blank one for tick 0.
pub spec type Transcript { pub readonly entries: List<Entry>, pub readonly last_resume: Int }
  claim 0 <= @last_resume < @entries.size
  claim every at, entry in @entries {
    0 <= entry.phrase <= at and entry.last_resume <= @last_resume
  }
  claim every entry in @entries { @entries.get(entry.phrase)?.phrase == entry.phrase }
  claim every later, entry in @entries {
    every earlier in 0..later {
      @entries[earlier].phrase <= entry.phrase and @entries[earlier].time <= entry.time
    }
  }

  // A phrase lasts through all of its words, and each that begins unmuted has a higher number.
  claim every entry in @entries {
    if entry.is_speech { entry.is_part_of_phrase }
  }
  claim every later, entry in @entries {
    every earlier in 0..later {
      @entries[earlier].numbered + (if @is_numbered(later) { 1 } else { 0 }) <= entry.numbered
    }
  }

  // No phrase begins within 300 ms of earlier speech, heard or lost, unless there was a resume in
  // between.
  claim every entry in @entries {
    if entry.is_speech { entry.restarts_count }
  }
  claim every earlier, entry in @entries {
    every later in earlier..@entries.size {
      if entry.restarts_count and @is_close(earlier, later) {
        @entries[later].phrase == entry.phrase
      }
    }
  }

pub spec fn Transcript.new() -> Transcript {
  blank = Entry {
    is_speech: false,
    restarts_count: false,
    is_muted: false,
    is_part_of_phrase: false,
    last_resume: 0,
    phrase: 0,
    time: 0,
    numbered: 0,
  }

  Transcript { entries: [blank], last_resume: 0 }
}

pub spec fn Transcript.now(self) -> Int { @entries.size - 1 }

pub spec fn Transcript.time_at(self, at: Int) -> Int { @entries.get(at)?.time else 0 }

pub spec fn Transcript.time_since(self, at: Int) -> Int { @time_at(@now()) - @time_at(at) }

// Whether there has been speech in the last 300 ms, and since the last resume.
pub spec fn Transcript.is_in_phrase(self) -> Bool { @is_in_phrase_after(0) }

// Whether that would still be so after that many more quiet ticks.
spec fn Transcript.is_in_phrase_after(self, ticks: Int) -> Bool {
  any at in @last_resume + 1..@entries.size {
    @entries[at].restarts_count and @time_since(at) + ticks < 15
  }
}

// Speech begins a phrase unless one is under way. A hold-up in a phrase counts as speech.
pub spec fn Transcript.after_tick(self, heard: Heard, is_muted: Bool) -> Transcript {
  is_speech = heard.is_speech or (heard.kind is :held_up and @is_in_phrase())
  is_first_word = is_speech and not @is_in_phrase()
  phrase = if is_first_word { @now() + 1 } else { @entries[@now()].phrase }
  elapsed = if heard.is_missing and not is_speech { 0 } else { 1 }
  time = @time_at(@now()) + elapsed
  restarts_count = is_speech or (heard.precedes_lost_words and @is_in_phrase_after(elapsed))
  entry = Entry {
    is_speech,
    restarts_count,
    is_muted,
    is_part_of_phrase: is_speech or @is_in_phrase(),
    last_resume: @last_resume,
    phrase,
    time,
    numbered: @entries[@now()].numbered + if is_first_word and not is_muted { 1 } else { 0 },
  }

  Transcript { entries: @entries + [entry], last_resume: @last_resume }
}

pub spec fn Transcript.after_resume(self) -> Transcript {
  Transcript { entries: @entries, last_resume: @now() }
}

// A word is a tick of speech that wasn't muted.
pub spec fn Transcript.is_word(self, at: Int) -> Bool {
  @entries.get(at) is some(entry) and entry.is_speech and not entry.is_muted
}

pub spec fn Transcript.phrase_at(self, at: Int) -> Int { @entries.get(at)?.phrase else 0 }

// Whether that tick is in the phrase that began at `start`, which lasts from its first word to the
// end of the 300 ms that close it, or to a resume.
pub spec fn Transcript.is_part_of(self, start: Int, at: Int) -> Bool {
  @entries.get(at) is some(entry) and entry.is_part_of_phrase and entry.phrase == start
}

pub spec fn Transcript.is_under_way(self, start: Int) -> Bool {
  @is_in_phrase() and @phrase_at(@now()) == start
}

// Whether a phrase began at that tick, and not while muted.
pub spec fn Transcript.is_numbered(self, start: Int) -> Bool {
  @is_word(start) and @phrase_at(start) == start
}

pub spec fn Transcript.has_number(self, start: Int, number: Int) -> Bool {
  @is_numbered(start) and @entries[start].numbered == number
}

// When the phrase with that number began, or 0 if there's none.
pub spec fn Transcript.start_of(self, number: Int) -> Int {
  claim every start in 0..@entries.size {
    if @has_number(start, number) { result == start }
  }

  range_list(0, @entries.size).find_where(start => @has_number(start, number)) else 0
}

// Whether the relay put in silence of its own for that tick.
pub spec fn Transcript.is_filler(self, at: Int) -> Bool {
  at == 0 or (@entries.get(at) is some(entry) and entry.is_muted)
}

// Whether two ticks are at most 300 ms apart, with no resume between them.
pub spec fn Transcript.is_close(self, earlier: Int, later: Int) -> Bool {
  earlier <= later
    and @time_at(later) <= @time_at(earlier) + 15
    and @entries.get(later) is some(entry)
    and entry.last_resume < earlier
}
