// All that has been said, for proofs alone. It defines a phrase by looking back at the times of the
// words, so that claims needn't trust the marks that the code puts on frames.
import ./phrases { Heard }

// What the microphones gave at one tick. `phrase` is when the latest phrase so far began. The
// 300 ms are measured in `time`, which counts every tick but the missing ones that had no speech.
// They start again at speech, and at words that were lost in the middle of a phrase.
pub spec data Entry {
  is_speech: Bool,
  restarts_count: Bool,
  is_muted: Bool,
  last_resume: Int,
  phrase: Int,
  time: Int,
}

// There's an entry for each tick, and a blank one for tick 0.
pub spec type Transcript { pub readonly entries: List<Entry>, pub readonly last_resume: Int }
  claim 0 <= @last_resume < @entries.size
  claim every at, entry in @entries {
    0 <= entry.phrase <= at and entry.last_resume <= @last_resume
  }
  claim every entry in @entries { @entries.get(entry.phrase)?.phrase == entry.phrase }
  claim every later, entry in @entries {
    every earlier in 0..later {
      @entries[earlier].phrase <= entry.phrase and @entries[earlier].time <= entry.time
    }
  }

  // No phrase begins within 300 ms of earlier speech, heard or lost, unless there was a resume in
  // between.
  claim every entry in @entries {
    if entry.is_speech { entry.restarts_count }
  }
  claim every earlier, entry in @entries {
    every later in earlier..@entries.size {
      if entry.restarts_count and @is_close(earlier, later) {
        @entries[later].phrase == entry.phrase
      }
    }
  }

pub spec fn Transcript.new() -> Transcript {
  blank = Entry {
    is_speech: false,
    restarts_count: false,
    is_muted: false,
    last_resume: 0,
    phrase: 0,
    time: 0,
  }

  Transcript { entries: [blank], last_resume: 0 }
}

pub spec fn Transcript.now(self) -> Int { @entries.size - 1 }

pub spec fn Transcript.time_at(self, at: Int) -> Int { @entries.get(at)?.time else 0 }

pub spec fn Transcript.time_since(self, at: Int) -> Int { @time_at(@now()) - @time_at(at) }

// Whether there has been speech in the last 300 ms, and since the last resume.
pub spec fn Transcript.is_in_phrase(self) -> Bool { @is_in_phrase_after(0) }

// Whether that would still be so after that many more quiet ticks.
spec fn Transcript.is_in_phrase_after(self, ticks: Int) -> Bool {
  any at in @last_resume + 1..@entries.size {
    @entries[at].restarts_count and @time_since(at) + ticks < 15
  }
}

// Speech begins a phrase unless one is under way.
pub spec fn Transcript.after_tick(self, heard: Heard, is_muted: Bool) -> Transcript {
  is_speech = heard.is_speech
  phrase = if is_speech and not @is_in_phrase() { @now() + 1 } else { @entries[@now()].phrase }
  elapsed = if heard.is_missing and not is_speech { 0 } else { 1 }
  time = @time_at(@now()) + elapsed
  restarts_count = is_speech or (heard.precedes_lost_words and @is_in_phrase_after(elapsed))
  entry = Entry { is_speech, restarts_count, is_muted, last_resume: @last_resume, phrase, time }
  Transcript { entries: @entries + [entry], last_resume: @last_resume }
}

pub spec fn Transcript.after_resume(self) -> Transcript {
  Transcript { entries: @entries, last_resume: @now() }
}

// A word is a tick of speech that wasn't muted.
pub spec fn Transcript.is_word(self, at: Int) -> Bool {
  @entries.get(at) is some(entry) and entry.is_speech and not entry.is_muted
}

pub spec fn Transcript.phrase_at(self, at: Int) -> Int { @entries.get(at)?.phrase else 0 }

// Whether two ticks are at most 300 ms apart, with no resume between them.
pub spec fn Transcript.is_close(self, earlier: Int, later: Int) -> Bool {
  earlier <= later
    and @time_at(later) <= @time_at(earlier) + 15
    and @entries.get(later) is some(entry)
    and entry.last_resume < earlier
}
