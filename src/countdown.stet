// The time left until the news, and how much delay it leaves room for. All times are in ticks.
must only panic explicitly

import ./sound

// The delay is brought down along two slopes. Pauses are cut to follow the lower one, which gives
// up one tick in 20. Speech is sped up only if the delay would otherwise cross the upper one.
const pause_pace = 20
const gentlest_pace = 10
const fastest_pace = 2

// The lower slope ends this long before the news, so that one last pause spares the goodbye.
const goodbye = 10 * sound.ticks_per_second

// Speech loses at most one tick in this many.
type Pace = Int where fastest_pace <= it <= gentlest_pace

pub type Countdown { pub readonly ticks_left: Size, pace: Pace }

// Returns none if the delay couldn't be wound down in that time, even at double speed.
pub fn start(ticks_left: Size, delay: Size) -> Countdown? {
  if ticks_left == 0 { return none }
  pace = if delay == 0 { gentlest_pace } else { min(ticks_left / delay, gentlest_pace) }
  Countdown { ticks_left, pace: try Pace.of(pace) }
}

pub fn Countdown.after_tick(self) -> Countdown {
  require @ticks_left > 0

  Countdown { ticks_left: @ticks_left - 1, pace: @pace }
}

pub fn Countdown.wanted_delay(self) -> Size { max(@ticks_left - goodbye, 0) / pause_pace }

pub fn Countdown.max_delay(self) -> Size { @ticks_left / @pace }

expect start(699, 350) is none and start(0, 0) is none
expect start(700, 350)?.max_delay() == 350
expect start(7500, 350)?.max_delay() == 750 and start(7500, 350)?.wanted_delay() == 350
