// Holds the conversation on its way to the air. All times here are counted in ticks.
import ./sound { Frame }

pub type Delay = Int where 1 <= it <= 60 * sound.ticks_per_second

pub type DelayLine { pub readonly full_delay: Delay, held: Deque<Frame> }

// The line starts full of silence, so even the show's first words are held for the full delay.
pub fn DelayLine.new(full_delay: Delay) -> DelayLine {
  DelayLine { full_delay, held: Deque.of(List.filled(full_delay, sound.silence)) }
}

// Takes in what's being said now, and returns what goes on air now.
pub fn DelayLine.tick(edit self, frame: Frame) -> Frame {
  @held.push_back(frame)
  @held.remove(0)
}
