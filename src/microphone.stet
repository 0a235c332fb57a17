// Frames cross the network unevenly, so each speaker's wait here to be taken one per tick.
must only panic explicitly

import ./sound { Frame, Level }

const max_waiting = sound.ticks_per_second / 2

// A backlog that hasn't gone under this many frames for a second isn't needed to even out jitter.
const standing_backlog = 3
const full_patience = sound.ticks_per_second

pub type Microphone {
  waiting: Deque<Frame> = Deque(),
  patience: Int = full_patience,
  // how many at the front were there at a dump
  pub readonly dumped: ProofOnly<Size> = proof_only(0),
}
  claim @dumped <= @waiting.size

  // A dumped frame stays dumped until it has left.
  claim every method except [note_dump] {
    @dumped == max(old @dumped - max(old @waiting.size - @waiting.size, 0), 0)
  }

pub fn Microphone.new() -> Microphone { Microphone {} }

// Returns false, and discards the frame, if the speaker is too far ahead of the clock.
pub fn Microphone.add(edit self, frame: Frame) -> ignorable Bool {
  claim result == (old @backlog() < 25)
  claim @frames() == if result { old @frames() + [frame] } else { old @frames() }

  if @waiting.size >= max_waiting { return false }
  @waiting.push_back(frame)
  true
}

// A speaker who has sent nothing is silent. One who stays behind, after a stall or because their
// clock is fast, catches up by one quiet frame a second.
pub fn Microphone.next_frame(edit self, speech_level: Level) -> Frame {
  claim @follows(old self, speech_level) and result == @taken_since(old self)

  if @waiting.size < standing_backlog {
    @patience = full_patience
  } else if @patience > 1 {
    @patience -= 1
  } else if not sound.is_speech(@waiting[0], speech_level) {
    @waiting.pop_front()
    @dumped = proof_only(max(@dumped - 1, 0))
    @patience = full_patience
  }

  @dumped = proof_only(max(@dumped - 1, 0))
  @waiting.pop_front() else sound.silence
}

pub fn Microphone.backlog(self) -> Size { @waiting.size }

pub fn Microphone.clear(edit self) {
  @waiting.clear()
  @dumped = proof_only(0)
}

// Only proofs see this. It's the delay line that mutes these frames.
pub fn Microphone.note_dump(edit self) { @dumped = proof_only(@waiting.size) }

pub spec fn Microphone.frames(self) -> [Frame] { @waiting.items() }

// Whether just the first frame has left, if there was one, or else a quiet one and the one after.
pub spec fn Microphone.follows(self, before: Microphone, speech_level: Level) -> Bool {
  frames = before.frames()
  if frames.size == 0 { return @frames() == [] }
  @frames() == frames[1..]
    or (frames.size > 1
      and @frames() == frames[2..]
      and not sound.is_speech(frames[0], speech_level))
}

// The last frame to have left.
pub spec fn Microphone.taken_since(self, before: Microphone) -> Frame {
  before.frames().get(before.frames().size - @frames().size - 1) else sound.silence
}

pub spec fn Microphone.is_dumped(self, before: Microphone) -> Bool {
  @frames() == before.frames() and @dumped == @frames().size
}
