// Numbers the phrases and remembers the recent ones, so that a producer can say which one is meant.
// All times here are counted in ticks.
must only panic explicitly

import ./phrases { Heard, Part }
import ./sound

// A phrase is remembered for this long after it has ended, which is longer than any delay.
const memory = 2 * 60 * sound.ticks_per_second

pub type PhraseNumber = Size

// A time back from now that's short enough for all of its phrases to be remembered.
pub type Reach = Int where 1 <= it <= memory

pub type Who = host | caller | both

pub data Phrase {
  number: PhraseNumber?,  // none if it began while muted
  start: Size,
  last_word: Size,
  end: Size,  // the last tick that it has lasted to, so far
  has_host_speech: Bool = false,
  has_caller_speech: Bool = false,
  aired: Size = 0,  // from its start to the end of the last word that has aired
}

// Two voices that are each too soft can still add up to speech.
pub fn Phrase.who(self) -> Who {
  if @has_host_speech == @has_caller_speech { return :both }
  if @has_host_speech { :host } else { :caller }
}

pub fn Phrase.length(self) -> Int { @last_word - @start + 1 }

pub type PhraseLog { pub readonly recent: List<Phrase> = [], last_number: PhraseNumber = 0 }

pub fn PhraseLog.new() -> PhraseLog { PhraseLog {} }

// Records the tick `now`, which the finder took for that `part` of the conversation.
pub fn PhraseLog.note_tick(edit self, now: Size, part: Part, heard: Heard, is_muted: Bool) {
  if part == :speech(now) {
    if not is_muted { @last_number += 1 }
    number = if is_muted { none } else { @last_number }
    @recent.push(Phrase { number, start: now, last_word: now, end: now })
  }

  if part is not :pause and edit @recent.last() is some(phrase) {
    phrase.end = now
    if part is :speech(_) { phrase.last_word = now }
    if heard.has_host_speech { phrase.has_host_speech = true }
    if heard.has_caller_speech { phrase.has_caller_speech = true }
  }

  @recent.retain(phrase => now - phrase.end <= memory)
}

pub fn PhraseLog.note_aired(edit self, start: Size, length: Size) {
  if edit @recent.last_where(phrase => phrase.start == start) is some(phrase) {
    phrase.aired = length
  }
}

// Returns none if the number hasn't been given, or its phrase has been forgotten.
pub fn PhraseLog.find(self, number: PhraseNumber) -> Phrase? {
  @recent.first_where(phrase => phrase.number == number)
}
