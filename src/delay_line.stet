// Holds the conversation on its way to the air. All times here are counted in ticks.
//
// Exactly one frame leaves at each tick, and the delay is changed only where frames come in. So the
// line's length is exactly how long the producer has to dump what's being said now.
import ./phrases { Part, PhraseFinder }
import ./sound { Frame }

pub type Delay = Int where 1 <= it <= 60 * sound.ticks_per_second

// A frame, the tick at which it was said, and its phrase if it's speech.
data Slot { frame: Frame, said_at: Size, phrase: Size? = none }

// The latest phrase to have reached the air, and how much of it has, up to its last word so far.
data AiredPhrase { phrase: Size, length: Int }

// While it's `dumping`, the line takes in silence, until the first pause from that tick on.
type Intake = open | dumping(until: Size)

pub data Dump { removed: Int, aired: Int }

pub type DelayLine {
  pub readonly full_delay: Delay,
  held: Deque<Slot>,
  now: Size = 0,
  finder: PhraseFinder = PhraseFinder(),
  intake: Intake = :open,
  last_aired: AiredPhrase? = none,
}

// The line starts full of silence, so even the show's first words are held for the full delay.
pub fn DelayLine.new(full_delay: Delay) -> DelayLine {
  blank = Slot { frame: sound.silence, said_at: 0 }
  DelayLine { full_delay, held: Deque.of(List.filled(full_delay, blank)) }
}

// How long a frame that's said now will be held.
pub fn DelayLine.delay(self) -> Size { @held.size }

pub fn DelayLine.has_margin(self) -> Bool { @held.size == @full_delay }

pub fn DelayLine.is_muted(self) -> Bool { @intake is not :open }

// Takes in what's being said now, and returns what goes on air now.
pub fn DelayLine.tick(edit self, frame: Frame, is_speech: Bool) -> Frame {
  if @intake is :dumping(until) and @now >= until and not @finder.is_in_phrase() { @intake = :open }
  @now += 1
  part = @finder.hear(@now, is_speech)
  slot = @slot_for(frame, part)
  @held.push_back(slot)

  // Repeating each frame doubles the pause at most, and keeps the sound of the room.
  if part is :pause and @held.size <= @full_delay { @held.push_back(slot) }

  aired = @held.remove(0)
  if aired.phrase is some(phrase) {
    @last_aired = AiredPhrase { phrase, length: aired.said_at - phrase + 1 }
  }

  aired.frame
}

fn DelayLine.slot_for(self, frame: Frame, part: Part) -> Slot {
  if @is_muted() { return Slot { frame: sound.silence, said_at: @now } }
  Slot { frame, said_at: @now, phrase: if part is :speech(phrase) { phrase } else { none } }
}

// Removes everything from the start of the latest phrase on. It also mutes the next `in_transit`
// frames, which have been said but haven't got here yet, and whatever is still to come of a phrase.
pub fn DelayLine.dump(edit self, in_transit: Size) -> Dump {
  delay_before = @held.size
  phrase = @latest_phrase()
  while @held.last() is some(slot) and slot.said_at >= phrase { @held.pop_back() }
  @intake = :dumping(@now + in_transit)

  aired = if @last_aired is some(last) and last.phrase == phrase { last.length } else { 0 }
  Dump { removed: delay_before - @held.size, aired }
}

// With no speech held, the producer is too late, and the phrase is the one that aired last. If
// there has been none, it's 0, so a dump still removes whatever was too soft to count as speech.
fn DelayLine.latest_phrase(self) -> Size {
  for i in reverse 0..@held.size {
    if @held[i].phrase is some(phrase) { return phrase }
  }

  @last_aired?.phrase else 0
}

// Stops muting without waiting for a pause. What's said from now on is a new phrase.
pub fn DelayLine.resume(edit self) {
  if not @is_muted() { return }
  @intake = :open
  @finder = PhraseFinder()
}
