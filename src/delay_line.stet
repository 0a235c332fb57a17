// Holds the conversation on its way to the air. All times here are counted in ticks.
//
// Exactly one frame leaves at each tick, and the delay is changed only where frames come in. So the
// line's length is exactly how long the producer has to dump what's being said now.
must only panic explicitly

part delay_line/pacing, delay_line/removals, delay_line/specs, delay_line/proofs

import ./countdown { Countdown }
import ./intake { Intake }
import ./phrase_log { AiredPhrase, Phrase, PhraseLog, PhraseNumber, Reach, Who }
import ./phrases { Heard, Part }
import ./sound { Frame }
import ./transcript { Transcript }

pub type Delay = Int where 1 <= it <= 60 * sound.ticks_per_second

// A frame, the tick at which it was said, and its phrase if it's speech. `ends_at` is the last tick
// whose sound is in it, which is later if it has been merged with a quiet frame. It `is_filler` if
// it's silence that the line started with, or took in while it was muted.
data Slot {
  frame: Frame,
  said_at: Size,
  phrase: Size? = none,
  is_filler: Bool = false,
  ends_at: ProofOnly<Size>,
}

fn filler(now: Size) -> Slot {
  Slot { frame: sound.silence, said_at: now, is_filler: true, ends_at: proof_only(now) }
}

// What a dump or a cut took out of the delay, and how much of the remark had already aired.
pub data Removal { removed: Int, aired: Int }

// A phrase that has a word in the delay. `airs_in` is 0 once its first word has aired.
pub data HeldPhrase { number: PhraseNumber, who: Who, length: Int, airs_in: Size }

pub type DelayLine {
  pub readonly full_delay: Delay,
  held: Deque<Slot>,
  log: PhraseLog = PhraseLog(),
  intake: Intake = :open,
  countdown: Countdown? = none,
  removed_ticks: ProofOnly<List<Size>> = proof_only([]),  // when each removed frame was said
  aired_speech: ProofOnly<List<Slot>> = proof_only([]),
  last_out: ProofOnly<Slot>,  // what left at the last tick
}
  // A frame that a dump or a cut has removed is never in the line again.
  claim every tick in @removed_ticks {
    tick <= @log.now and every slot in @held { slot.said_at != tick }
  }

  // Just the words are marked as speech, and each with the phrase that it was said in.
  claim every slot in @held { is_marked_truly(slot, @log.transcript) }
  claim every aired in @aired_speech { is_marked_truly(aired, @log.transcript) }

  // Just the relay's own silence is marked as filler.
  claim every slot in @held { slot.is_filler == @log.transcript.is_filler(slot.said_at) }
  claim every slot in @held {
    if slot.is_filler { slot.frame == sound.silence }
  }
  claim if @intake is :closed {
    every slot in @held { slot.is_filler }
  }
  claim if @is_taking_in_phrase() and @held.last() is some(last) { not last.is_filler }

  // Any later sound that has been merged into a frame is from the same phrase.
  claim every slot in @held { slot.is_filler or ends_in_same_phrase(slot, @log.transcript) }

  // The log knows how much of each phrase has aired.
  claim every phrase in @log.recent { phrase.aired == aired_of(phrase.start, @aired_speech) }

  // Frames and phrases go through in order, so a plain dump needs only `last_aired` of the past.
  claim are_in_order(@held.items())
  claim every slot in @held {
    @is_past(slot) and every aired in @aired_speech { is_in_order(aired, slot) }
  }
  claim every aired in @aired_speech { @is_past(aired) and is_covered_by(aired, @log.last_aired) }
  claim @log.last_aired == if @aired_speech.last() is some(aired) { progress(aired) } else { none }
  claim if @is_taking_in_phrase() and @held.last() is some(last) {
    last.said_at >= @log.finder.start
  }

  // The delay is never more than its setting, or than the time to the news leaves room for.
  claim @held.size <= @full_delay
  claim if @countdown is some(left) { left.ticks_left > 0 and @held.size <= left.max_delay() }

  claim every method { @full_delay == old @full_delay }

  // Nothing else touches the sound that's held, or moves the news.
  claim every method except [tick, dump, dump_last, cut, remove_said] { @held == old @held }
  claim every method except [tick, schedule_news, cancel_news] { @countdown == old @countdown }

  // Nor does anything else rewrite the past.
  claim every method except [tick, resume] { @log.transcript == old @log.transcript }
  claim every method except [tick] { @aired_speech == old @aired_speech }
  claim every method except [dump, dump_last, cut, remove_said] {
    @removed_ticks == old @removed_ticks
  }

// The line starts full of silence, so even the show's first words are held for the full delay.
pub fn DelayLine.new(full_delay: Delay) -> DelayLine {
  blank = filler(0)
  DelayLine {
    full_delay,
    held: Deque.of(List.filled(full_delay, blank)),
    last_out: proof_only(blank),
  }
}

// How long a frame that's said now will be held.
pub fn DelayLine.delay(self) -> Size { @held.size }

// A margin that's about to be given up for the news doesn't count.
pub fn DelayLine.has_margin(self) -> Bool {
  claim result == @is_safe_for_new_caller()

  @held.size == @full_delay and wanted_delay(@full_delay, @countdown) == @full_delay
}

pub fn DelayLine.is_muted(self) -> Bool { @intake is not :open }

// Whether the news has started, with no resume since.
pub fn DelayLine.is_closed(self) -> Bool { @intake is :closed }

pub fn DelayLine.ticks_to_news(self) -> Size? { @countdown?.ticks_left }

// Returns the oldest first.
pub fn DelayLine.held_phrases(self) -> List<HeldPhrase> {
  var first_words = Map<Size, Size>()  // each phrase's place in the line, by its start
  for at, slot in @held {
    if slot.phrase is some(start) and not first_words.has(start) { first_words[start] = at }
  }

  @log.recent.filter_map(phrase => {
    ahead = try first_words.get(phrase.start)
    HeldPhrase {
      number: try phrase.number,
      who: phrase.who(),
      length: phrase.length(),
      airs_in: if phrase.aired > 0 { 0 } else { ahead },
    }
  })
}

// Takes in what's being said now, and returns what goes on air now.
pub fn DelayLine.tick(edit self, frame: Frame, heard: Heard) -> Frame {
  spec is_silenced = heard.must_mute or old @stays_muted()
  spec incoming = if is_silenced { sound.silence } else { frame }
  spec spoken = if old @intake is :closed { Heard {} } else { heard }
  spec is_pause = not spoken.is_speech and not old @log.transcript.is_in_phrase()
  spec is_spare = is_pause or (is_silenced and old @intake is not :closed)
  spec target = target_delay(old @full_delay, old @ticks_to_news())

  // The record that a dump's claims go by is a true one.
  claim @log.transcript == (old @log.transcript).after_tick(spoken, is_muted: is_silenced)
  claim is_timed(
    before: old @held.items(),
    after: [@last_out] + @held.items(),
    transcript: @log.transcript,
  )
  claim @aired_speech
    == old @aired_speech + if @log.transcript.is_word(@last_out.said_at) { [@last_out] } else { [] }

  // What airs was never removed.
  claim result == @last_out.frame and not @removed_ticks.has(@last_out.said_at)

  // Frames air in order. Only one in a pause or muted by a dump is repeated or skipped, and two are
  // merged only when the news is at most ten times the delay away.
  claim is_paced(
    before: old @frames(),
    after: [result] + @frames(),
    incoming,
    is_spare,
    is_news_near: old @ticks_to_news() is some(ticks) and ticks <= 10 * old @delay(),
  )

  // Every tick of a pause, and every one that a dump mutes, brings the delay one tick closer to its
  // target.
  claim if is_spare { @delay() == old @delay() + (target - old @delay()).sign() }

  // Speech that's let in is never lengthened, and nor are the gaps and stalls between its words.
  claim if @delay() > old @delay() { @is_muted() or not @log.transcript.is_in_phrase() }

  // The news comes at its tick, and finds nothing left to air.
  claim match old @ticks_to_news() {
    none => @ticks_to_news() is none
    some(1) => @ticks_to_news() is none and @held.is_empty() and @intake is :closed
    some(ticks) => @ticks_to_news() == ticks - 1
  }

  claim @is_muted() == (is_silenced or old @ticks_to_news() == 1)
  claim @is_closed() == (old @is_closed() or old @ticks_to_news() == 1)
  spec is_quiet = not (heard.is_speech or heard.is_missing or heard.precedes_lost_words)
  claim if is_quiet and not (heard.kind is :held_up and old @log.finder.is_in_phrase()) {
    @log.finder.ticks_to_pause() == max(old @log.finder.ticks_to_pause() - 1, 0)
  }

  @intake = @intake.for_tick(heard.must_mute, is_in_phrase: @log.finder.is_in_phrase())
  prove (@intake is not :open) == is_silenced
  part = @log.note_tick(@intake.filter(heard), is_muted: @intake is not :open)
  prove (part is :pause) == is_pause
    and is_heard_truly(part, is_silenced, @held.items(), @log.transcript)

  @countdown = @countdown.map(before => before.after_tick())
  pacing = choose_pacing(part, @intake, @held.size, @full_delay, @countdown)
  take_in(edit @held, slot_for(frame, part, @log.now, @intake), pacing)
  spec paced = @held.items()
  prove is_taken_in_truly(old @held.items(), paced, @log.transcript)
    and every slot in paced { @is_past(slot) }

  aired = air_next(edit @held, edit @log)
  prove [aired] + @held.items() == paced
  @last_out = proof_only(aired)
  @aired_speech = proof_only(@aired_speech + if aired.phrase is none { [] } else { [aired] })
  if @countdown?.ticks_left == 0 { (@countdown, @intake) = (none, :closed) }
  aired.frame
}

fn slot_for(frame: Frame, part: Part, now: Size, intake: Intake) -> Slot {
  if intake is not :open { return filler(now) }
  phrase = if part is :speech(start) { start } else { none }
  Slot { frame, said_at: now, phrase, ends_at: proof_only(now) }
}

// Returns the next frame to air, and tells the log if it's a word.
fn air_next(edit held: Deque<Slot>, edit log: PhraseLog) -> Slot {
  proved require held.first() is some(next) and (next.phrase else 0) <= next.said_at <= log.now

  aired = held.remove(0)
  if aired.phrase is some(start) { log.note_aired(start, aired.said_at) }
  aired
}

// Stops muting, after the news or without waiting for a pause. What's said from now on is a new
// phrase.
pub fn DelayLine.resume(edit self) {
  claim @log.transcript
    == if old @is_muted() { (old @log.transcript).after_resume() } else { old @log.transcript }
  claim not @is_muted()

  if not @is_muted() { return }
  @intake = :open
  @log.note_resume()
}

// Winds the delay down to nothing over that many ticks, and then closes the line. Returns false,
// and changes nothing, if that's too soon.
pub fn DelayLine.schedule_news(edit self, ticks: Size) -> Bool {
  claim result == (ticks > 0 and ticks >= 2 * @delay())
  claim @ticks_to_news() == if result { ticks } else { old @ticks_to_news() }

  @countdown = countdown.start(ticks, @held.size) else return false
  true
}

pub fn DelayLine.cancel_news(edit self) {
  claim @ticks_to_news() is none

  @countdown = none
}
