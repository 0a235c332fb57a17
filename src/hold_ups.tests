// Wakes the metronome at those times, in milliseconds from its start, and returns what it says.
fn steps_at(times: [Int]) -> List<Step> {
  start = Clock.monotonic()
  var metronome = Metronome(start)
  times.map(ms => metronome.wake(start + Duration.from_ms(ms)))
}

const ordinary: Step = :tick(:ordinary)
const held_up: Step = :tick(:held_up)
const reading: Step = :let_sessions_read

test "the sessions read first once a tick is 20 ms late" {
  expect steps_at([20, 59, 60]) == [ordinary, ordinary, ordinary]
  expect steps_at([20, 60, 80, 80, 80, 100]) == [ordinary, reading] + List.filled(4, ordinary)
}

test "the ticks of a hold-up are marked if the first is 300 ms late by the time that it runs" {
  expect steps_at([299] + List.filled(15, 319)) == [reading] + List.filled(15, ordinary)
  expect steps_at([300] + List.filled(16, 320) + [340])
    == [reading] + List.filled(16, held_up) + [ordinary]
}

test "while ticks are being made up, the sessions read again only after another long wait" {
  expect steps_at([1000, 1020, 1319, 1619, 1639]) == [reading, held_up, held_up, reading, held_up]
}
