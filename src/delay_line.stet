// Holds the conversation on its way to the air. All times here are counted in ticks.
//
// Exactly one frame leaves at each tick, and the delay is changed only where frames come in. So the
// line's length is exactly how long the producer has to dump what's being said now.
must only panic explicitly

import ./countdown { Countdown }
import ./phrase_log { Phrase, PhraseLog, PhraseNumber, Reach, Who }
import ./phrases { Heard, Part, PhraseFinder }
import ./sound { Frame }
import ./transcript { Transcript }

pub type Delay = Int where 1 <= it <= 60 * sound.ticks_per_second

// A frame, the tick at which it was said, and its phrase if it's speech. `ends_at` is the last tick
// whose sound is in it, which is later if it has been merged with a quiet frame. It `is_filler` if
// it's silence that the line started with, or took in while it was muted.
data Slot {
  frame: Frame,
  said_at: Size,
  phrase: Size? = none,
  is_filler: Bool = false,
  ends_at: ProofOnly<Size>,
}

fn filler(now: Size) -> Slot {
  Slot { frame: sound.silence, said_at: now, is_filler: true, ends_at: proof_only(now) }
}

// The latest phrase to have reached the air, and how much of it has, up to its last word so far.
data AiredPhrase { phrase: Size, length: Int }

// While it's `muting` after a dump or a cut, the line takes in silence, until the first pause that
// needn't be muted.
// While it's `closed` for the news, it takes in silence until it's resumed.
type Intake = open | muting | closed

// What's done with a frame as it comes in.
type Pacing = keep | repeat | skip | merge

// What a dump or a cut took out of the delay, and how much of the remark had already aired.
pub data Removal { removed: Int, aired: Int }

// A phrase that has a word in the delay. `airs_in` is 0 once its first word has aired.
pub data HeldPhrase { number: PhraseNumber, who: Who, length: Int, airs_in: Size }

pub type DelayLine {
  pub readonly full_delay: Delay,
  held: Deque<Slot>,
  now: Size = 0,
  finder: PhraseFinder = PhraseFinder(),
  log: PhraseLog = PhraseLog(),
  intake: Intake = :open,
  last_aired: AiredPhrase? = none,
  countdown: Countdown? = none,
  transcript: ProofOnly<Transcript> = proof_only(Transcript()),
  removed_ticks: ProofOnly<List<Size>> = proof_only([]),  // when each removed frame was said
  aired_speech: ProofOnly<List<Slot>> = proof_only([]),
  last_out: ProofOnly<Slot>,  // what left at the last tick
}
  // A frame that a dump or a cut has removed is never in the line again.
  claim every tick in @removed_ticks {
    tick <= @now and every slot in @held { slot.said_at != tick }
  }

  // Just the words are marked as speech, and each with the phrase that it was said in.
  claim @transcript.now() == @now and @finder.agrees_with(@transcript)
  claim every slot in @held { is_marked_truly(slot, @transcript) }
  claim every aired in @aired_speech { is_marked_truly(aired, @transcript) }

  // Just the relay's own silence is marked as filler.
  claim every slot in @held { slot.is_filler == @transcript.is_filler(slot.said_at) }
  claim every slot in @held {
    if slot.is_filler { slot.frame == sound.silence }
  }
  claim if @intake is :closed {
    every slot in @held { slot.is_filler }
  }
  claim if @is_taking_in_phrase() and @held.last() is some(last) { not last.is_filler }

  // Any later sound that has been merged into a frame is from the same phrase.
  claim every slot in @held { slot.is_filler or ends_in_same_phrase(slot, @transcript) }

  // The log goes by the same record, and knows how much of each phrase has aired.
  claim @log.transcript.entries == @transcript.entries
  claim if @finder.is_in_phrase() { @transcript.is_part_of(@finder.start, @now) }
  claim every phrase in @log.recent { phrase.aired == aired_of(phrase.start, @aired_speech) }

  // Frames and phrases go through in order, so a plain dump needs only `last_aired` of the past.
  claim are_in_order(@held.items())
  claim every slot in @held {
    @is_past(slot) and every aired in @aired_speech { is_in_order(aired, slot) }
  }
  claim every aired in @aired_speech { @is_past(aired) and is_covered_by(aired, @last_aired) }
  claim @last_aired == if @aired_speech.last() is some(aired) { progress(aired) } else { none }
  claim @finder.start <= @now
  claim if @is_taking_in_phrase() and @held.last() is some(last) { last.said_at >= @finder.start }

  // The delay is never more than its setting, or than the time to the news leaves room for.
  claim @held.size <= @full_delay
  claim if @countdown is some(left) { left.ticks_left > 0 and @held.size <= left.max_delay() }

  claim every method { @full_delay == old @full_delay }

  // Nothing else touches the sound that's held, or moves the news.
  claim every method except [tick, dump, dump_last, cut, remove_said] { @held == old @held }
  claim every method except [tick, schedule_news, cancel_news] { @countdown == old @countdown }

  // Nor does anything else rewrite the past.
  claim every method except [tick, resume] { @transcript == old @transcript }
  claim every method except [tick] { @aired_speech == old @aired_speech }
  claim every method except [dump, dump_last, cut, remove_said] {
    @removed_ticks == old @removed_ticks
  }

// The line starts full of silence, so even the show's first words are held for the full delay.
pub fn DelayLine.new(full_delay: Delay) -> DelayLine {
  blank = filler(0)
  DelayLine {
    full_delay,
    held: Deque.of(List.filled(full_delay, blank)),
    last_out: proof_only(blank),
  }
}

// How long a frame that's said now will be held.
pub fn DelayLine.delay(self) -> Size { @held.size }

// A margin that's about to be given up for the news doesn't count.
pub fn DelayLine.has_margin(self) -> Bool {
  claim result == @is_safe_for_new_caller()

  @held.size == @full_delay and wanted_delay(@full_delay, @countdown) == @full_delay
}

pub fn DelayLine.is_muted(self) -> Bool { @intake is not :open }

// Whether the news has started, with no resume since.
pub fn DelayLine.is_closed(self) -> Bool { @intake is :closed }

pub fn DelayLine.ticks_to_news(self) -> Size? { @countdown?.ticks_left }

// Returns the oldest first.
pub fn DelayLine.held_phrases(self) -> List<HeldPhrase> {
  var first_words = Map<Size, Size>()  // each phrase's place in the line, by its start
  for at, slot in @held {
    if slot.phrase is some(start) and not first_words.has(start) { first_words[start] = at }
  }

  @log.recent.filter_map(phrase => {
    ahead = try first_words.get(phrase.start)
    HeldPhrase {
      number: try phrase.number,
      who: phrase.who(),
      length: phrase.length(),
      airs_in: if phrase.aired > 0 { 0 } else { ahead },
    }
  })
}

// Takes in what's being said now, and returns what goes on air now.
pub fn DelayLine.tick(edit self, frame: Frame, heard: Heard) -> Frame {
  spec is_silenced = heard.must_mute or old @stays_muted()
  spec incoming = if is_silenced { sound.silence } else { frame }
  spec spoken = if old @intake is :closed { Heard {} } else { heard }
  spec is_pause = not spoken.is_speech and not old @transcript.is_in_phrase()
  spec is_spare = is_pause or (is_silenced and old @intake is not :closed)
  spec target = target_delay(old @full_delay, old @ticks_to_news())

  // The record that a dump's claims go by is a true one.
  claim @transcript == (old @transcript).after_tick(spoken, is_muted: is_silenced)
  claim is_timed(
    before: old @held.items(),
    after: [@last_out] + @held.items(),
    transcript: @transcript,
  )
  claim @aired_speech
    == old @aired_speech + if @transcript.is_word(@last_out.said_at) { [@last_out] } else { [] }

  // What airs was never removed.
  claim result == @last_out.frame and not @removed_ticks.has(@last_out.said_at)

  // Frames air in order. Only one in a pause or muted by a dump is repeated or skipped, and two are
  // merged only when the news is at most ten times the delay away.
  claim is_paced(
    before: old @frames(),
    after: [result] + @frames(),
    incoming,
    is_spare,
    is_news_near: old @ticks_to_news() is some(ticks) and ticks <= 10 * old @delay(),
  )

  // Every tick of a pause, and every one that a dump mutes, brings the delay one tick closer to its
  // target.
  claim if is_spare { @delay() == old @delay() + (target - old @delay()).sign() }

  // Speech that's let in is never lengthened, and nor are the gaps and stalls between its words.
  claim if @delay() > old @delay() { @is_muted() or not @transcript.is_in_phrase() }

  // The news comes at its tick, and finds nothing left to air.
  claim match old @ticks_to_news() {
    none => @ticks_to_news() is none
    some(1) => @ticks_to_news() is none and @held.is_empty() and @intake is :closed
    some(ticks) => @ticks_to_news() == ticks - 1
  }

  claim @is_muted() == (is_silenced or old @ticks_to_news() == 1)
  claim @is_closed() == (old @is_closed() or old @ticks_to_news() == 1)
  spec is_held_up_word = heard.kind is :held_up and old @finder.is_in_phrase()
  claim if not (heard.is_speech
      or is_held_up_word
      or heard.is_missing
      or heard.precedes_lost_words) {
    @finder.ticks_to_pause() == max(old @finder.ticks_to_pause() - 1, 0)
  }

  if @intake is :muting and not @finder.is_in_phrase() { @intake = :open }
  if @intake is :open and heard.must_mute { @intake = :muting }
  prove (@intake is not :open) == is_silenced
  @now += 1
  @transcript = proof_only(@transcript.after_tick(spoken, is_muted: is_silenced))
  part = @finder.hear(@now, if @intake is :closed { Heard {} } else { heard })
  @log.note_tick(@now, part, heard, is_muted: @intake is not :open, transcript: @transcript)
  slot = slot_for(frame, part, @now, is_muted: @intake is not :open)
  left = @countdown.map(before => before.after_tick())

  // What a dump mutes airs as a pause, though the phrase goes on.
  aired_as: Part = if @intake is :muting { :pause } else { part }
  take_in(edit @held, slot, choose_pacing(aired_as, @held.size, @full_delay, left))

  aired = @held.remove(0)
  @last_out = proof_only(aired)
  if aired.phrase is some(phrase) {
    length = aired.said_at - phrase + 1
    @last_aired = AiredPhrase { phrase, length }
    @log.note_aired(phrase, length)
    @aired_speech = proof_only(@aired_speech + [aired])
  }

  if left?.ticks_left == 0 {
    @countdown = none
    @intake = :closed
  } else {
    @countdown = left
  }

  aired.frame
}

fn slot_for(frame: Frame, part: Part, now: Size, is_muted: Bool) -> Slot {
  if is_muted { return filler(now) }
  phrase = if part is :speech(start) { start } else { none }
  Slot { frame, said_at: now, phrase, ends_at: proof_only(now) }
}

// The delay that pauses are lengthened or cut to reach.
fn wanted_delay(full_delay: Delay, news: Countdown?) -> Size {
  min(news?.wanted_delay() else full_delay, full_delay)
}

fn choose_pacing(part: Part, delay: Size, full_delay: Delay, news: Countdown?) -> Pacing {
  wanted = wanted_delay(full_delay, news)
  match part {
    :pause if delay < wanted => :repeat
    :pause if delay > wanted => :skip
    :speech(_) | :gap if news is some(left) and delay > left.max_delay() => :merge
    :speech(_) | :gap | :pause => :keep
  }
}

fn take_in(edit held: Deque<Slot>, slot: Slot, pacing: Pacing) {
  proved require if pacing is :merge { held.size > 0 }
  proved require are_in_order(held.items()), every earlier in held { is_in_order(earlier, slot) }
  proved require every word in held.items() + [slot] { (word.phrase else 0) <= word.said_at }
  claim are_in_order(held.items())

  match pacing {
    :keep => held.push_back(slot)

    // Repeating each frame doubles the pause at most, and keeps the sound of the room.
    :repeat => {
      held.push_back(slot)
      held.push_back(slot)
    }
    :skip => {}
    :merge => {
      previous = held.remove(held.size - 1)

      // The merged frame counts as the later of its words, if it has any.
      identity = if slot.phrase is none { previous } else { slot }
      frame = sound.crossfade(previous.frame, slot.frame)
      held.push_back(Slot { ..identity, frame, ends_at: slot.ends_at })
    }
  }
}

// Removes everything from the start of the latest phrase on. It also mutes whatever is still to
// come of a phrase.
pub fn DelayLine.dump(edit self) -> Removal {
  spec before = old @held.items()
  spec start = old @latest_phrase()

  // `start` is when the phrase of the latest word began, among those that are held or have aired.
  claim is_latest_phrase(start, before + @aired_speech, @transcript)

  // No sound from then on is left, and all that came before is.
  claim @has_dumped(old self)
  claim @removed_ticks == old @removed_ticks + before[@held.size..].map(slot => slot.said_at)
  claim result.removed == before.size - @held.size
  claim @is_muted() and @is_closed() == old @is_closed()

  // A dump never cuts between two words that were said within 300 ms of each other.
  claim every kept in @held {
    every gone in before[@held.size..] {
      if @transcript.is_word(kept.said_at) and @transcript.is_word(gone.said_at) {
        not @transcript.is_close(kept.said_at, gone.said_at)
      }
    }
  }

  // The producer is told exactly how far into that phrase the last word to air was.
  claim result.aired == old @aired_of_latest_phrase()
  claim every aired in @aired_speech { aired.said_at < start + result.aired }

  delay_before = @held.size
  phrase = @latest_phrase()
  while @held.last() is some(slot) and slot.said_at >= phrase {
    invariant @held.size <= before.size and @held.items() == before[..@held.size]
    invariant every i in @held.size..before.size { before[i].said_at >= phrase }

    @held.pop_back()
  }

  prove @transcript.phrase_at(start) == start
  prove every gone in before[@held.size..] { @transcript.phrase_at(gone.said_at) >= start }
  @removed_ticks = proof_only(@removed_ticks + before[@held.size..].map(slot => slot.said_at))
  if @intake is not :closed { @intake = :muting }

  aired = if @last_aired is some(last) and last.phrase == phrase { last.length } else { 0 }
  Removal { removed: delay_before - @held.size, aired }
}

// Removes all that was said in that many ticks up to now, and the start of a phrase that was under
// way when they began. It mutes as `dump` does.
pub fn DelayLine.dump_last(edit self, ticks: Reach) -> Removal {
  claim @has_dumped_last(old self, ticks)
  claim result.removed == old @delay() - @delay() and result.aired == old @aired_of_last(ticks)
  claim @is_muted() and @is_closed() == old @is_closed()

  first_tick = @now - ticks + 1
  var start = first_tick, aired = 0
  for done, phrase in @log.recent {
    invariant aired == aired_since(first_tick, @log.recent[..done], @aired_speech)
    invariant aired <= if done == 0 { 0 } else { @log.recent[done - 1].end }
    invariant start <= first_tick
    invariant every seen in @log.recent[..done] {
      if seen.end >= first_tick { start <= seen.start }
    }

    invariant start == first_tick or @transcript.is_part_of(start, first_tick)

    if phrase.end >= first_tick {
      start = min(start, phrase.start)
      aired += phrase.aired
    }
  }

  if @intake is not :closed { @intake = :muting }
  Removal { removed: @remove_said(start, @now), aired }
}

// Removes what's held of one phrase, and mutes whatever is still to come of it. Returns none if no
// recent phrase has that number.
pub fn DelayLine.cut(edit self, number: PhraseNumber) -> Removal? {
  claim (result is not none) == old @knows_phrase(number)
  claim if result is some(removal) {
    @has_cut(old self, number)
      and removal.removed == old @delay() - @delay()
      and removal.aired == old @aired_of_numbered(number)
  } else {
    identical(self, old self)
  }

  // A cut takes no word from any other phrase, and leaves them in order.
  claim words_outside(number, @held.items(), @transcript)
    == words_outside(number, old @held.items(), @transcript)

  phrase = try @log.find(number)
  prove @transcript.has_number(phrase.start, number)
    and @transcript.start_of(number) == phrase.start
  prove @transcript.is_part_of(phrase.start, phrase.end) and @now - phrase.end <= 6000
  prove @knows_phrase(number)
  prove every slot in @held {
    @transcript.is_part_of(phrase.start, slot.said_at)
      == (phrase.start <= slot.said_at <= phrase.end)
  }

  is_under_way = @finder.is_in_phrase() and @finder.start == phrase.start
  if is_under_way and @intake is :open { @intake = :muting }
  proof cut_keeps_other_words(phrase.start, number, @held.items(), @transcript)
  Removal { removed: @remove_said(phrase.start, phrase.end), aired: phrase.aired }
}

// Removes what was said from tick `first` to tick `last`, and returns how many frames that was.
// Filler stays, since it's the delay that has been rebuilt.
fn DelayLine.remove_said(edit self, first: Int, last: Int) -> Int {
  proved require if @is_taking_in_phrase() { last < @finder.start }
  spec before = old @held.items()
  claim @held.items()
    == before.filter(slot => slot.is_filler or not (first <= slot.said_at <= last))
  claim result == before.size - @held.size
  claim identical(self, DelayLine { ..old self, held: @held, removed_ticks: @removed_ticks })
  claim @has_recorded_removal(old self)

  delay_before = @held.size
  @held.retain(slot => slot.is_filler or not (first <= slot.said_at <= last))
  @removed_ticks = proof_only(
    @removed_ticks
      + before
        .filter(slot => not slot.is_filler and first <= slot.said_at <= last)
        .map(slot => slot.said_at)
  )
  delay_before - @held.size
}

// With no speech held, the producer is too late, and the phrase is the one that aired last. If
// there has been none, it's 0, so a dump still removes whatever was too soft to count as speech.
fn DelayLine.latest_phrase(self) -> Size {
  claim is_latest_phrase(result, @held.items() + @aired_speech, @transcript)

  for i in reverse 0..@held.size {
    if @held[i].phrase is some(phrase) { return phrase }
  }

  @last_aired?.phrase else 0
}

// Stops muting, after the news or without waiting for a pause. What's said from now on is a new
// phrase.
pub fn DelayLine.resume(edit self) {
  claim @transcript
    == if old @is_muted() { (old @transcript).after_resume() } else { old @transcript }
  claim not @is_muted()

  if not @is_muted() { return }
  @intake = :open
  @finder = PhraseFinder()
  @transcript = proof_only(@transcript.after_resume())
}

// Winds the delay down to nothing over that many ticks, and then closes the line. Returns false,
// and changes nothing, if that's too soon.
pub fn DelayLine.schedule_news(edit self, ticks: Size) -> Bool {
  claim result == (ticks > 0 and ticks >= 2 * @delay())
  claim @ticks_to_news() == if result { ticks } else { old @ticks_to_news() }

  @countdown = countdown.start(ticks, @held.size) else return false
  true
}

pub fn DelayLine.cancel_news(edit self) {
  claim @ticks_to_news() is none

  @countdown = none
}

// The whole delay is there, and the wind-down hasn't begun. That takes 20 times the delay plus ten
// seconds.
pub spec fn DelayLine.is_safe_for_new_caller(self) -> Bool {
  @held.size == @full_delay
    and if @ticks_to_news() is some(ticks) { ticks >= 20 * @full_delay + 500 }
}

// The delay that's aimed for in the coming tick.
spec fn target_delay(full_delay: Int, ticks_to_news: Size?) -> Int {
  ticks = ticks_to_news else return full_delay
  min(max(ticks - 1 - 500, 0) / 20, full_delay)
}

// Unless the news is scheduled, 300 ms of quiet and then as much again as the delay is short always
// bring the margin back, whichever of its frames are muted. Nothing calls this: it's here to be
// proved.
pub fn quiet_restores_margin(edit line: DelayLine, quiet: [(Frame, Bool)]) -> Bool {
  claim result

  if line.ticks_to_news() is not none or quiet.size < 15 + line.full_delay - line.delay() {
    return true
  }

  for done, (frame, must_mute) in quiet {
    invariant line.ticks_to_news() is none and line.full_delay == old line.full_delay
    invariant line.finder.ticks_to_pause() <= max(15 - done, 0)
    invariant line.delay() >= min(old line.delay() + max(done - 15, 0), line.full_delay)

    _ = line.tick(frame, Heard { must_mute })
  }

  line.has_margin()
}

// The sound that's held, from the next frame to air.
pub spec fn DelayLine.frames(self) -> [Frame] { @held.items().map(slot => slot.frame) }

// Whether the next frame to come in is replaced by silence, even if no dump covers it.
pub spec fn DelayLine.stays_muted(self) -> Bool {
  match @intake {
    :open => false
    :muting => @transcript.is_in_phrase()
    :closed => true
  }
}

pub spec fn DelayLine.was_last_tick_muted(self) -> Bool { @transcript.entries[@now].is_muted }

// Whether `after` is `before` with `incoming` added in one of the ways that are allowed.
spec fn is_paced(
  before: [Frame],
  after: [Frame],
  incoming: Frame,
  is_spare: Bool,
  is_news_near: Bool,
) -> Bool {
  if after == before + [incoming] { return true }
  if is_spare and (after == before or after == before + [incoming, incoming]) { return true }
  last = before.last() else return false
  is_news_near and after == before[..before.size - 1] + [sound.crossfade(last, incoming)]
}

spec fn ends_in_same_phrase(slot: Slot, transcript: Transcript) -> Bool {
  slot.ends_at == slot.said_at
    or transcript.is_part_of(transcript.phrase_at(slot.said_at), slot.ends_at)
}

spec fn is_marked_truly(slot: Slot, transcript: Transcript) -> Bool {
  if transcript.is_word(slot.said_at) {
    slot.phrase == transcript.phrase_at(slot.said_at)
  } else {
    slot.phrase is none
  }
}

// Whether each frame is as it was, or else bears the time of the sound that has just gone into it.
spec fn is_timed(before: [Slot], after: [Slot], transcript: Transcript) -> Bool {
  now = transcript.now()
  every i, slot in after {
    if before.get(i) is some(earlier) {
      slot == earlier
        or (slot.ends_at == now
          and slot.said_at == if transcript.is_word(now) { now } else { earlier.said_at })
    } else {
      slot.said_at == now and slot.ends_at == now
    }
  }
}

// Just the frames from before the latest phrase are left, and they hold none of its sound.
pub spec fn DelayLine.has_dumped(self, before: DelayLine) -> Bool {
  start = before.latest_phrase()
  @held.items().is_prefix_of(before.held.items())
    and (every i, slot in before.held { (i < @held.size) == (slot.said_at < start) })
    and every slot in @held { slot.ends_at < start }
}

// Whether a phrase has that number, and ended no more than two minutes ago.
pub spec fn DelayLine.knows_phrase(self, number: Int) -> Bool {
  opaque

  any at, entry in @transcript.entries {
    entry.is_part_of_phrase and @now - at <= 6000 and @transcript.has_number(entry.phrase, number)
  }
}

// All that was said while that phrase lasted is gone, and nothing else. Muting has begun just if
// the phrase is under way, and is only for its rest.
pub spec fn DelayLine.has_cut(self, before: DelayLine, number: Int) -> Bool {
  opaque

  start = before.transcript.start_of(number)
  @held.items() == without_phrase(start, before.held.items(), @transcript)
    and (every slot in @held {
      slot.is_filler or not @transcript.is_part_of(start, slot.ends_at)
    })
    and @has_recorded_removal(before)
    and if @transcript.is_under_way(start) and before.intake is :open {
      @intake == :muting
    } else {
      @intake == before.intake
    }
}

pub spec fn DelayLine.aired_of_numbered(self, number: Int) -> Int {
  opaque

  aired_of(@transcript.start_of(number), @aired_speech)
}

spec fn without_phrase(start: Int, slots: [Slot], transcript: Transcript) -> [Slot] {
  slots.filter(
    slot => transcript.is_filler(slot.said_at) or not transcript.is_part_of(start, slot.said_at)
  )
}

spec fn words_outside(number: Int, slots: [Slot], transcript: Transcript) -> [Slot] {
  slots.filter(slot => {
    transcript.is_word(slot.said_at)
      and not transcript.has_number(transcript.phrase_at(slot.said_at), number)
  })
}

proof fn cut_keeps_other_words(start: Int, number: Int, slots: [Slot], transcript: Transcript) {
  require transcript.has_number(start, number)
  claim words_outside(number, without_phrase(start, slots, transcript), transcript)
    == words_outside(number, slots, transcript)

  if slots.size > 0 {
    cut_keeps_other_words(start, number, slots[..slots.size - 1], transcript)
  }
}

// All that was said in those ticks is gone, back to the start of a phrase that lasted into them,
// and nothing else.
pub spec fn DelayLine.has_dumped_last(self, before: DelayLine, ticks: Int) -> Bool {
  opaque

  first_tick = @now - ticks + 1
  phrase = @transcript.phrase_at(first_tick)
  start = if @transcript.is_part_of(phrase, first_tick) { phrase } else { first_tick }
  @held.items() == before.held.items()
      .filter(slot => @transcript.is_filler(slot.said_at) or slot.said_at < start)
    and (every slot in @held { slot.is_filler or slot.ends_at < start })
    and @has_recorded_removal(before)
}

// The log has each phrase that those ticks can reach, once.
pub spec fn DelayLine.aired_of_last(self, ticks: Int) -> Int {
  opaque

  aired_since(@now - ticks + 1, @log.recent, @aired_speech)
}

// Each frame that has gone is recorded as removed, and so can never air.
spec fn DelayLine.has_recorded_removal(self, before: DelayLine) -> Bool {
  before.removed_ticks.is_prefix_of(@removed_ticks)
    and every slot in before.held { @held.items().has(slot) or @removed_ticks.has(slot.said_at) }
}

// The time from a phrase's start to the end of its last word among those that have aired.
spec fn aired_of(start: Int, aired_speech: [Slot]) -> Int {
  claim result == 0 or any aired in aired_speech {
    aired.phrase == start and result == aired.said_at - start + 1
  }

  last = aired_speech.last() else return 0
  if last.phrase == start { return last.said_at - start + 1 }
  aired_of(start, aired_speech[..aired_speech.size - 1])
}

// The total of that for the phrases that lasted to that tick or later.
spec fn aired_since(tick: Int, phrases: [Phrase], aired_speech: [Slot]) -> Int {
  phrases.sum(phrase => if phrase.end >= tick { aired_of(phrase.start, aired_speech) } else { 0 })
}

spec fn is_latest_phrase(start: Int, slots: [Slot], transcript: Transcript) -> Bool {
  is_last = every slot in slots {
    if transcript.is_word(slot.said_at) { transcript.phrase_at(slot.said_at) <= start }
  }

  is_last
    and (start == 0 or any slot in slots {
      transcript.is_word(slot.said_at) and transcript.phrase_at(slot.said_at) == start
    })
}

// The time from the start of the latest phrase to the end of the last word that aired.
pub spec fn DelayLine.aired_of_latest_phrase(self) -> Int {
  last = @aired_speech.last() else return 0
  max(last.said_at + 1 - @latest_phrase(), 0)
}

spec fn DelayLine.is_taking_in_phrase(self) -> Bool { @intake is :open and @finder.is_in_phrase() }

// Whether the frame is wholly before that tick, if it counts as before it.
spec fn is_on_one_side(slot: Slot, tick: Int) -> Bool {
  slot.said_at >= tick or slot.ends_at < tick
}

spec fn are_in_order(slots: [Slot]) -> Bool {
  every i, slot in slots {
    every j in i..slots.size { is_in_order(slot, slots[j]) }
  }
}

spec fn is_in_order(first: Slot, second: Slot) -> Bool {
  first.said_at <= second.said_at
    and (if second.phrase is some(start) { is_on_one_side(first, start) })
    and if first.phrase is some(earlier) and second.phrase is some(later) { earlier <= later }
}

// Whether the frame has been said, in a phrase that had begun by then and isn't after the open one.
spec fn DelayLine.is_past(self, slot: Slot) -> Bool {
  slot.said_at <= slot.ends_at <= @now
    and (if @is_taking_in_phrase() { is_on_one_side(slot, @finder.start) })
    and if slot.phrase is some(phrase) {
      phrase <= slot.said_at and if @finder.is_in_phrase() { phrase <= @finder.start }
    }
}

spec fn is_covered_by(aired: Slot, last: AiredPhrase?) -> Bool {
  last is some(known)
    and aired.phrase is some(phrase)
    and phrase <= known.phrase
    and aired.said_at < known.phrase + known.length
}

spec fn progress(aired: Slot) -> AiredPhrase? {
  phrase = try aired.phrase
  AiredPhrase { phrase, length: aired.said_at - phrase + 1 }
}
