// All that a hold-up does, and why. A hold-up is a time when the relay itself couldn't run. It then
// wakes to find sound and commands waiting, and ticks overdue, and it deals with them like this:
//
// 1. It lets the sessions read before it makes up the ticks, so that a dump which was sent in time
//    acts before those put its remark on air. See `Metronome`.
// 2. It counts what speakers owe by the clock, and not by the ticks that have run, so that it
//    doesn't matter which session reads first. See `Time`.
// 3. It makes up the missed ticks at once, and after a long hold-up it doesn't trust their quiet.
//    See `TickKind`.
must only panic explicitly

import ./quiet_count
import ./sound

// A shorter hold-up loses no sound, and can't pass for a pause.
const long_hold_up = sound.tick * quiet_count.max_gap

// A tick is `held_up` if it fell due in a long hold-up. A microphone keeps only half a second of
// what was said meanwhile, so the tick may be lost speech, and it counts as a word of any phrase
// that's under way. Nor is it a speaker's stall, though their network may go on to stall because of
// it.
pub table TickKind | continues_phrase: Bool | counts_toward_stall: Bool {
  ordinary         | false                  | true
  held_up          | true                   | false
}

pub type Step = let_sessions_read | tick(TickKind)

// How long to sleep to let the sessions read. There are two sleeps, since one can pass without the
// sessions running if the relay is held up again.
pub const reading_sleeps = [sound.tick / 2, sound.tick / 2]

// Says what the clock's task does each time that it wakes. Each tick is due at a fixed time from
// the start, so a late one is made up and none is lost.
pub type Metronome {
  pub readonly next_due: MonotonicTime,
  last_woke: MonotonicTime,
  held_up_until: MonotonicTime,  // when the latest long hold-up was over
}

pub fn Metronome.new(start: MonotonicTime) -> Metronome {
  Metronome { next_due: start + sound.tick, last_woke: start, held_up_until: start }
}

// Call this once the next tick is due.
pub fn Metronome.wake(edit self, now: MonotonicTime) -> Step {
  was_just_held_up = @was_just_held_up(now)
  @last_woke = now
  if now - @next_due >= long_hold_up { @held_up_until = now }
  if was_just_held_up { return :let_sessions_read }

  kind: TickKind = if @next_due <= @held_up_until { :held_up } else { :ordinary }
  @next_due += sound.tick
  :tick(kind)
}

// While ticks are being made up they're all late. So only another long wait counts then, or a busy
// relay would never catch up.
fn Metronome.was_just_held_up(self, now: MonotonicTime) -> Bool {
  is_making_up = @next_due <= @last_woke
  if is_making_up { now - @last_woke >= long_hold_up } else { now - @next_due >= sound.tick }
}

// After a hold-up, more ticks have fallen due than have run.
pub type Time { pub readonly ticks_due: Size, ticks_run: Size }

pub fn Time.new() -> Time { Time { ticks_due: 0, ticks_run: 0 } }

pub fn Time.note_due(edit self, ticks_due: Size) { @ticks_due = max(@ticks_due, ticks_due) }

pub fn Time.note_tick(edit self) {
  @ticks_run += 1
  @note_due(@ticks_run)
}

// The tick up to which a speaker has paid with a frame that's read now. As a rule, that settles all
// that they owed. But a frame that's read after a hold-up may have arrived at its start, with the
// rest still unread, so it pays for just one tick.
pub fn Time.paid_by_frame(self, paid_until: Size) -> Size {
  is_behind = @ticks_due - @ticks_run > 1
  if is_behind { min(paid_until + 1, @ticks_due) } else { @ticks_due }
}
