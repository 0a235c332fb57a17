// All that has been said, for proofs alone. It defines a phrase by looking back at the times of the
// words, so that claims needn't trust the marks that the code puts on frames.

// What the microphones gave at one tick. `phrase` is when the latest phrase so far began.
pub spec data Entry { is_speech: Bool, is_muted: Bool, last_resume: Int, phrase: Int }

// There's an entry for each tick, and a blank one for tick 0.
pub spec type Transcript { pub readonly entries: List<Entry>, pub readonly last_resume: Int }
  claim 0 <= @last_resume < @entries.size
  claim every at, entry in @entries {
    0 <= entry.phrase <= at and entry.last_resume <= @last_resume
  }
  claim every entry in @entries { @entries.get(entry.phrase)?.phrase == entry.phrase }
  claim every later, entry in @entries {
    every earlier in 0..later { @entries[earlier].phrase <= entry.phrase }
  }

  // No phrase begins within 300 ms of earlier speech, unless there was a resume in between.
  claim every earlier, entry in @entries {
    every later in earlier..@entries.size {
      if entry.is_speech and @is_close(earlier, later) { @entries[later].phrase == entry.phrase }
    }
  }

pub spec fn Transcript.new() -> Transcript {
  blank = Entry { is_speech: false, is_muted: false, last_resume: 0, phrase: 0 }
  Transcript { entries: [blank], last_resume: 0 }
}

pub spec fn Transcript.now(self) -> Int { @entries.size - 1 }

// Whether there has been speech in the last 300 ms, and since the last resume.
pub spec fn Transcript.is_in_phrase(self) -> Bool {
  any at in max(@now() - 15, @last_resume) + 1..@entries.size { @entries[at].is_speech }
}

// Speech begins a phrase unless one is under way.
pub spec fn Transcript.after_tick(self, is_speech: Bool, is_muted: Bool) -> Transcript {
  phrase = if is_speech and not @is_in_phrase() { @now() + 1 } else { @entries[@now()].phrase }
  entry = Entry { is_speech, is_muted, last_resume: @last_resume, phrase }
  Transcript { entries: @entries + [entry], last_resume: @last_resume }
}

pub spec fn Transcript.after_resume(self) -> Transcript {
  Transcript { entries: @entries, last_resume: @now() }
}

// A word is a tick of speech that wasn't muted.
pub spec fn Transcript.is_word(self, at: Int) -> Bool {
  @entries.get(at) is some(entry) and entry.is_speech and not entry.is_muted
}

pub spec fn Transcript.phrase_at(self, at: Int) -> Int { @entries.get(at)?.phrase else 0 }

// Whether two ticks are at most 300 ms apart, with no resume between them.
pub spec fn Transcript.is_close(self, earlier: Int, later: Int) -> Bool {
  earlier <= later <= earlier + 15
    and @entries.get(later) is some(entry)
    and entry.last_resume < earlier
}
