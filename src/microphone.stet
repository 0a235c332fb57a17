// Frames cross the network unevenly, so each speaker's wait here to be taken one per tick.
must only panic explicitly

import ./sound { Frame, Level }

const max_waiting = sound.ticks_per_second / 2

// A backlog that hasn't gone under this many frames for a second isn't needed to even out jitter.
const standing_backlog = 3
const full_patience = sound.ticks_per_second

pub type Microphone { waiting: Deque<Frame> = Deque(), patience: Int = full_patience }

pub fn Microphone.new() -> Microphone { Microphone {} }

// Returns false, and discards the frame, if the speaker is too far ahead of the clock.
pub fn Microphone.add(edit self, frame: Frame) -> ignorable Bool {
  if @waiting.size >= max_waiting { return false }
  @waiting.push_back(frame)
  true
}

// A speaker who has sent nothing is silent. One who stays behind, after a stall or because their
// clock is fast, catches up by one quiet frame a second.
pub fn Microphone.next_frame(edit self, speech_level: Level) -> Frame {
  if @waiting.size < standing_backlog {
    @patience = full_patience
  } else if @patience > 1 {
    @patience -= 1
  } else if not sound.is_speech(@waiting[0], speech_level) {
    @waiting.pop_front()
    @patience = full_patience
  }

  @waiting.pop_front() else sound.silence
}

pub fn Microphone.backlog(self) -> Size { @waiting.size }

pub fn Microphone.clear(edit self) { @waiting.clear() }
