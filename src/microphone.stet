// Frames cross the network unevenly, so each speaker's wait here to be taken one per tick.
import ./sound { Frame }

const max_waiting = sound.ticks_per_second / 2

pub type Microphone { waiting: Deque<Frame> = Deque() }

pub fn Microphone.new() -> Microphone { Microphone {} }

// Returns false, and discards the frame, if the speaker is too far ahead of the clock.
pub fn Microphone.add(edit self, frame: Frame) -> ignorable Bool {
  if @waiting.size >= max_waiting { return false }
  @waiting.push_back(frame)
  true
}

// A speaker who has sent nothing is silent.
pub fn Microphone.next_frame(edit self) -> Frame { @waiting.pop_front() else sound.silence }

pub fn Microphone.backlog(self) -> Size { @waiting.size }

pub fn Microphone.clear(edit self) { @waiting.clear() }
