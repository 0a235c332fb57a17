// Finds where phrases begin and end. A phrase is known by the tick of its first frame.
must only panic explicitly

import ./hold_ups { TickKind }
import ./quiet_count { QuietCount }
import ./transcript { Transcript }

// Each silence begins as a gap, so that shortening a pause can't run two phrases together.
pub type Part = speech(phrase: Size) | gap | pause

// What the microphones gave at one tick, besides the sound. A tick `is_missing` if a speaker's
// frame hasn't come, and so may have been speech. It `precedes_lost_words` if a microphone had no
// room for speech that came just after its frame. It `must_mute` if a dump covers a frame in it,
// or one that's still to come. `is_speech` is about the mix, and the last two are about each
// speaker's own frame.
pub data Heard {
  kind: TickKind = :ordinary,
  is_speech: Bool = false,
  is_missing: Bool = false,
  precedes_lost_words: Bool = false,
  must_mute: Bool = false,
  has_host_speech: Bool = false,
  has_caller_speech: Bool = false,
}

pub type PhraseFinder { pub readonly start: Size = 0, quiet: QuietCount = QuietCount() }

pub fn PhraseFinder.new() -> PhraseFinder { PhraseFinder {} }

pub fn PhraseFinder.is_in_phrase(self) -> Bool { @quiet.is_in_phrase() }

// Says which part of the conversation the frame at tick `now` is.
pub fn PhraseFinder.hear(edit self, now: Size, heard: Heard) -> Part {
  if heard.is_speech or (heard.kind.continues_phrase and @is_in_phrase()) {
    if not @is_in_phrase() { @start = now }
    @quiet.add(is_word: true)
    :speech(@start)
  } else if @is_in_phrase() {
    if not heard.is_missing { @quiet.add(is_word: false) }

    // Lost words keep a phrase going. They begin none, since nobody heard them.
    if heard.precedes_lost_words and @is_in_phrase() { @quiet.add(is_word: true) }
    :gap
  } else {
    :pause
  }
}

pub spec fn PhraseFinder.ticks_to_pause(self) -> Int { 15 - @quiet.ticks }

// Whether the finder's count and its start are what looking back through the transcript gives.
pub spec fn PhraseFinder.agrees_with(self, transcript: Transcript) -> Bool {
  since_resume = transcript.last_resume + 1
  is_quiet_since = every at in since_resume..transcript.entries.size {
    if transcript.entries[at].restarts_count { transcript.time_since(at) >= @quiet.ticks }
  }

  is_quiet_since
    and if @is_in_phrase() {
      @start == transcript.phrase_at(transcript.now())
        and any at in since_resume..transcript.entries.size {
          transcript.entries[at].restarts_count and transcript.time_since(at) == @quiet.ticks
        }
    }
}

test "it takes 300 ms of quiet to end a phrase" {
  (word, quiet) = (Heard { is_speech: true }, Heard {})
  var finder = PhraseFinder()
  expect finder.hear(1, quiet) == :pause
  expect finder.hear(2, word) == :speech(2)
  for now in 3..17 { expect finder.hear(now, quiet) == :gap }
  expect finder.hear(17, word) == :speech(2)
  for now in 18..33 { expect finder.hear(now, quiet) == :gap }
  if each(true, false) { expect finder.hear(33, quiet) == :pause }
  expect finder.hear(34, word) == :speech(34)
}

test "missing ticks neither count toward the 300 ms nor restart them" {
  missing = Heard { is_missing: true }
  var finder = PhraseFinder()
  expect finder.hear(1, missing) == :pause
  expect finder.hear(2, Heard { ..missing, is_speech: true }) == :speech(2)
  for now in 3..17 { expect finder.hear(now, Heard {}) == :gap }
  for now in 17..100 { expect finder.hear(now, missing) == :gap }
  expect finder.hear(100, Heard {}) == :gap
  expect finder.hear(101, missing) == :pause
}

test "lost words restart the 300 ms, unless the phrase has ended" {
  (gap, part) = each((14, Part.speech(1)), (15, Part.speech(31)))
  var finder = PhraseFinder()
  _ = finder.hear(1, Heard { is_speech: true })
  for i in 1..=gap + 14 {
    _ = finder.hear(1 + i, Heard { precedes_lost_words: i == gap })
  }

  expect finder.hear(gap + 16, Heard { is_speech: true }) == part
}

test "a held-up tick is a word of the phrase that's under way, and begins none" {
  held_up = Heard { kind: :held_up }
  var finder = PhraseFinder()
  expect finder.hear(1, held_up) == :pause
  expect finder.hear(2, Heard { is_speech: true }) == :speech(2)
  for now in 3..100 { expect finder.hear(now, held_up) == :speech(2) }
}
