// Follows the conversation tick by tick. It numbers the phrases and remembers the recent ones, so
// that a producer can say which one is meant, and be told how much of it has aired. All times here
// are counted in ticks.
must only panic explicitly

import ./phrases { Heard, Part, PhraseFinder }
import ./sound
import ./transcript { Transcript }

// A phrase is remembered for this long after it has ended, which is longer than any delay.
const memory = 2 * 60 * sound.ticks_per_second

pub type PhraseNumber = Size

// A time back from now that's short enough for all of its phrases to be remembered.
pub type Reach = Int where 1 <= it <= memory

pub type Who = host | caller | both

pub data Phrase {
  number: PhraseNumber?,  // none if it began while muted
  start: Size,
  last_word: Size,
  end: Size,  // the last tick that it has lasted to, so far
  has_host_speech: Bool = false,
  has_caller_speech: Bool = false,
  aired: Size = 0,  // from its start to the end of the last word that has aired
}

// Two voices that are each too soft can still add up to speech.
pub fn Phrase.who(self) -> Who {
  if @has_host_speech == @has_caller_speech { return :both }
  if @has_host_speech { :host } else { :caller }
}

pub fn Phrase.length(self) -> Int { @last_word - @start + 1 }

// The phrase's start, and the time from there to the end of its last word to have aired.
pub data AiredPhrase { start: Size, length: Int }

// `last_aired` repeats the `aired` of one phrase, since it has to outlast it. `recent` forgets a
// phrase after two minutes, but a plain dump that finds no speech held reports the one that aired
// last, however long ago that was.
pub type PhraseLog {
  pub readonly now: Size = 0,
  pub readonly finder: PhraseFinder = PhraseFinder(),
  pub readonly recent: List<Phrase> = [],
  pub readonly last_aired: AiredPhrase? = none,
  last_number: PhraseNumber = 0,
  pub readonly transcript: ProofOnly<Transcript> = proof_only(Transcript()),
}
  // The finder's phrases are the transcript's.
  claim @transcript.now() == @now and @finder.agrees_with(@transcript)
  claim @finder.start <= @now
  claim if @finder.is_in_phrase() { @transcript.is_part_of(@finder.start, @now) }

  // It has just the phrases of the last two minutes, once each, with their true times and numbers.
  claim every phrase in @recent { is_logged_truly(phrase, @transcript) }
  claim every phrase in @recent { @transcript.now() - phrase.end <= 6000 }
  claim every later, phrase in @recent {
    every earlier in 0..later { @recent[earlier].end < phrase.start }
  }
  claim every at, entry in @transcript.entries {
    if entry.is_part_of_phrase and @transcript.now() - at <= 6000 {
      any phrase in @recent { phrase.start == entry.phrase }
    }
  }
  claim @last_number == @transcript.entries[@transcript.now()].numbered

pub fn PhraseLog.new() -> PhraseLog { PhraseLog {} }

// Records the next tick, and returns which part of the conversation it is.
pub fn PhraseLog.note_tick(edit self, heard: Heard, is_muted: Bool) -> Part {
  claim @transcript == (old @transcript).after_tick(heard, is_muted)
  claim result
    == if @transcript.entries[@now].is_speech {
      :speech(@finder.start)
    } else if old @transcript.is_in_phrase() {
      :gap
    } else {
      :pause
    }

  claim if result is :speech(start) { start == @transcript.phrase_at(@now) }
  claim every phrase in @recent {
    (phrase.start == @now and phrase.aired == 0) or any before in old @recent {
      before.start == phrase.start and before.aired == phrase.aired
    }
  }

  @now += 1
  now = @now
  @transcript = proof_only(@transcript.after_tick(heard, is_muted))
  part = @finder.hear(now, heard)
  if part == :speech(now) {
    if not is_muted { @last_number += 1 }
    number = if is_muted { none } else { @last_number }
    @recent.push(Phrase { number, start: now, last_word: now, end: now })
  }

  if part is not :pause and edit @recent.last() is some(phrase) {
    phrase.end = now
    if part is :speech(_) { phrase.last_word = now }
    if heard.has_host_speech { phrase.has_host_speech = true }
    if heard.has_caller_speech { phrase.has_caller_speech = true }
  }

  @recent.retain(phrase => now - phrase.end <= memory)
  part
}

// Ends the phrase that's under way, so that the next word begins a new one.
pub fn PhraseLog.note_resume(edit self) {
  @finder = PhraseFinder()
  @transcript = proof_only(@transcript.after_resume())
}

// The word that was said at that tick has aired, and so has all of its phrase that came before it.
pub fn PhraseLog.note_aired(edit self, start: Size, said_at: Size) {
  proved require start <= said_at <= @now
  claim @transcript == old @transcript and @recent.size == old @recent.size
  claim every i, phrase in @recent {
    before = (old @recent)[i]
    phrase.start == before.start
      and phrase.aired == if phrase.start == start { said_at - start + 1 } else { before.aired }
  }

  length = said_at - start + 1
  @last_aired = AiredPhrase { start, length }
  if edit @recent.last_where(phrase => phrase.start == start) is some(phrase) {
    phrase.aired = length
  }
}

// Returns none if the number hasn't been given, or its phrase has been forgotten.
pub fn PhraseLog.find(self, number: PhraseNumber) -> Phrase? {
  @recent.first_where(phrase => phrase.number == number)
}

spec fn is_logged_truly(phrase: Phrase, transcript: Transcript) -> Bool {
  1 <= phrase.start <= phrase.end <= transcript.now()
    and (every at in 0..transcript.entries.size {
      transcript.is_part_of(phrase.start, at) == (phrase.start <= at <= phrase.end)
    })
    and match phrase.number {
      some(number) => transcript.has_number(phrase.start, number)
      none => not transcript.is_numbered(phrase.start)
    }
}
