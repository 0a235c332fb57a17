// The two microphones, whose frames are taken in step and mixed into one for each tick.
must only panic explicitly

import ./clients { ClientId }
import ./hold_ups { TickKind }
import ./microphone { Microphone, Received }
import ./phrases { Heard }
import ./sound { Frame, Level }

// Whoever is on air has the caller's side.
pub type Side = host | caller

pub type Mixer { pub readonly speech_level: Level, host: Microphone, caller: Microphone }

pub fn Mixer.new(speech_level: Level) -> Mixer {
  Mixer { speech_level, host: Microphone(), caller: Microphone() }
}

// Returns false, and discards the frame, if the speaker is too far ahead of the clock.
pub fn Mixer.add(
  edit self,
  side: Side,
  sender: ClientId,
  frame: Frame,
  precedes_dump: Bool,
) -> Bool {
  edit microphone = if side is :host { @host } else { @caller }
  microphone.add(sender, frame, @speech_level, precedes_dump)
}

// The ids say who has each microphone now.
pub fn Mixer.next_frame(
  edit self,
  host_id: ClientId?,
  caller_id: ClientId?,
  kind: TickKind,
) -> (Frame, Heard) {
  is_missing = @host.is_missing(host_id) or @caller.is_missing(caller_id)

  // Neither speaker catches up past the other, or two who are both behind would get out of step.
  target_backlog = max(@host.least_backlog(@speech_level), @caller.least_backlog(@speech_level))
  host = @host.next_frame(host_id, @speech_level, kind, target_backlog)
  caller = @caller.next_frame(caller_id, @speech_level, kind, target_backlog)
  frame = sound.mix(host.frame, caller.frame)
  heard = Heard {
    kind,
    is_speech: sound.is_speech(frame, @speech_level),
    is_missing,
    precedes_lost_words: host.precedes_lost_words or caller.precedes_lost_words,
    must_mute: host.must_mute or caller.must_mute,
    has_host_speech: sound.is_speech(host.frame, @speech_level),
    has_caller_speech: sound.is_speech(caller.frame, @speech_level),
  }

  (frame, heard)
}

pub fn Mixer.mute(edit self) {
  @host.mute()
  @caller.mute()
}

pub fn Mixer.clear(edit self) {
  @host.clear()
  @caller.clear()
}

pub spec fn Mixer.microphone(self, side: Side) -> Microphone {
  if side is :host { @host } else { @caller }
}

// The last frame to have left that side's microphone.
pub spec fn Mixer.taken_since(self, before: Mixer, side: Side) -> Received {
  @microphone(side).taken_since(before.microphone(side))
}
