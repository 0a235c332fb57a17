// Frames cross the network unevenly, so each speaker's wait here to be taken one per tick.
must only panic explicitly

import ./catch_up { CatchUp }
import ./clients { ClientId }
import ./hold_ups { TickKind }
import ./own_phrase { OwnPhrase }
import ./sound { Frame, Level }
import ./stall { Stall }

const max_waiting = sound.ticks_per_second / 2

// A frame `precedes_lost_words` if there was no room for speech that came just after it.
pub data Received { frame: Frame, precedes_lost_words: Bool = false, must_mute: Bool = false }

pub fn Received.is_quiet(self, speech_level: Level) -> Bool {
  not sound.is_speech(@frame, speech_level) and not @precedes_lost_words
}

pub type Microphone {
  waiting: Deque<Received> = Deque(),
  catch_up: CatchUp = CatchUp(),
  last_sender: ClientId? = none,
  stall: Stall = Stall(),  // since that speaker last sent a frame
  phrase: OwnPhrase = OwnPhrase(),
}

pub fn Microphone.new() -> Microphone { Microphone {} }

// Returns false, and discards the frame, if the speaker is too far ahead of the clock.
pub fn Microphone.add(
  edit self,
  sender: ClientId,
  frame: Frame,
  speech_level: Level,
  precedes_dump: Bool,
) -> Bool {
  claim result == (old @backlog() < 25)
  claim @has_received(old self, sender, frame, speech_level, precedes_dump)

  @last_sender = sender
  @stall = Stall()
  is_word = sound.is_speech(frame, speech_level)
  must_mute = @phrase.add(is_word, precedes_dump)
  if @waiting.size >= max_waiting {
    if is_word { @waiting[@waiting.size - 1].precedes_lost_words = true }
    return false
  }

  @waiting.push_back(Received { frame, must_mute })
  true
}

// Whether `speaker`, who has this microphone now, owes it a frame for the coming tick.
pub fn Microphone.is_missing(self, speaker: ClientId?) -> Bool {
  claim result == @is_waiting_for(speaker)

  speaker is not none and @last_sender == speaker and @waiting.is_empty() and @stall.is_waited_for()
}

// Silence stands in for a frame that hasn't come. A speaker who is behind first catches up as far
// as `target_backlog`, if they can.
pub fn Microphone.next_frame(
  edit self,
  speaker: ClientId?,
  speech_level: Level,
  kind: TickKind,
  target_backlog: Size,
) -> Received {
  claim @has_ticked(old self, speaker, speech_level, kind) and result == @taken_since(old self)

  skipped = @waiting.size - min(max(@least_backlog(speech_level), target_backlog), @waiting.size)
  for _ in 0..skipped { @waiting.pop_front() }
  @catch_up.note_backlog(@waiting.size)

  if @waiting.pop_front() is some(next) {
    @catch_up.note_taken(next, speech_level)
    return next
  }

  must_mute = if @is_missing(speaker) {
    @phrase.must_mute
  } else {
    @phrase.add(is_word: false, precedes_dump: false)
  }

  if kind.counts_toward_stall { @stall = @stall.after_missed_tick() }
  Received { frame: sound.silence, must_mute }
}

// The backlog that catching up could leave now.
pub fn Microphone.least_backlog(self, speech_level: Level) -> Size {
  @catch_up.least_backlog(@waiting, speech_level)
}

pub fn Microphone.backlog(self) -> Size { @waiting.size }

pub fn Microphone.clear(edit self) {
  @waiting.clear()
  @phrase = OwnPhrase()
}

// Marks what's waiting, and whatever is still to come of the speaker's phrase. It's the delay line
// that mutes them.
pub fn Microphone.mute(edit self) {
  claim @has_muted_all_of(old self) and @waits_as(old self)

  for edit received in @waiting { received.must_mute = true }
  @phrase.mute_rest()
}

pub spec fn Microphone.frames(self) -> [Received] { @waiting.items() }

// The frame is last in the queue. If there was no room and it's a word, the last one is marked
// instead. Either way, the speaker's 3 s start again, and the frame counts in their phrase.
pub spec fn Microphone.has_received(
  self,
  before: Microphone,
  sender: ClientId,
  frame: Frame,
  speech_level: Level,
  precedes_dump: Bool,
) -> Bool {
  frames = before.frames()
  last = frames.size - 1
  is_word = sound.is_speech(frame, speech_level)
  must_mute = precedes_dump or before.phrase.must_mute
  @last_sender == sender
    and @stall.missed_ticks == 0
    and @catch_up.quiet == before.catch_up.quiet
    and @phrase.goes_on_from(before.phrase, is_word, must_mute)
    and @frames()
      == if frames.size < 25 {
        frames + [Received { frame, must_mute }]
      } else if is_word {
        frames[..last] + [Received { ..frames[last], precedes_lost_words: true }]
      } else {
        frames
      }
}

// All that a tick does to a microphone.
pub spec fn Microphone.has_ticked(
  self,
  before: Microphone,
  speaker: ClientId?,
  speech_level: Level,
  kind: TickKind,
) -> Bool {
  @follows(before, speech_level)
    and @has_counted_tick(before, kind)
    and @has_kept_phrase(before, speaker)
}

// A tick changes the speaker's phrase only if silence stands in for one who isn't being waited for.
spec fn Microphone.has_kept_phrase(self, before: Microphone, speaker: ClientId?) -> Bool {
  if before.frames() == [] and not before.is_waiting_for(speaker) {
    @phrase.goes_on_from(before.phrase, false, before.phrase.must_mute)
  } else {
    @phrase == before.phrase
  }
}

// The speaker has sent a frame on air and has none ready, and that has lasted under 3 s.
pub spec fn Microphone.is_waiting_for(self, speaker: ClientId?) -> Bool {
  speaker is some(id) and @last_sender == id and @frames() == [] and @stall.missed_ticks < 150
}

pub spec fn Microphone.waits_as(self, before: Microphone) -> Bool {
  @last_sender == before.last_sender and @stall.missed_ticks == before.stall.missed_ticks
}

// Only a tick that finds no frame counts toward the 3 s, and not if the relay was held up.
spec fn Microphone.has_counted_tick(self, before: Microphone, kind: TickKind) -> Bool {
  is_missed = before.frames() == [] and kind is not :held_up
  @last_sender == before.last_sender
    and @stall.missed_ticks == min(before.stall.missed_ticks + if is_missed { 1 } else { 0 }, 150)
}

// Whether a frame has left, if there was one. Any that were skipped ahead of it were quiet, and
// came after 300 ms of quiet from this microphone.
spec fn Microphone.follows(self, before: Microphone, speech_level: Level) -> Bool {
  frames = before.frames()
  if frames.size == 0 {
    return @frames() == [] and @catch_up.quiet == before.catch_up.quiet
  }

  skipped = frames.size - @frames().size - 1
  skipped >= 0
    and @frames() == frames[skipped + 1..]
    and (skipped == 0 or before.catch_up.quiet.ticks == 15)
    and (every i in 0..skipped { frames[i].has_no_word(speech_level) })
    and @catch_up.quiet.has_added(
      before.catch_up.quiet,
      not frames[skipped].has_no_word(speech_level),
    )
}

pub spec fn Received.has_no_word(self, speech_level: Level) -> Bool {
  not sound.is_speech(@frame, speech_level) and not @precedes_lost_words
}

// The last frame to have left.
pub spec fn Microphone.taken_since(self, before: Microphone) -> Received {
  before.frames().get(before.frames().size - @frames().size - 1)
    else Received { frame: sound.silence, must_mute: before.phrase.must_mute }
}

// All that's waiting must be muted, and so must the rest of the speaker's phrase, if it's under
// way.
pub spec fn Microphone.has_muted_all_of(self, before: Microphone) -> Bool {
  @frames().size == before.frames().size
    and (every i, received in before.frames() {
      @frames()[i] == Received { ..received, must_mute: true }
    })
    and @phrase.has_muted_rest_of(before.phrase)
}

// Nothing is waiting, and nothing that's to come must be muted.
pub spec fn Microphone.is_clear(self) -> Bool { @frames() == [] and not @phrase.must_mute }
