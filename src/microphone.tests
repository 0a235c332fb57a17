import ./samples { frame, quiet, speech }

const speaker = 1

fn Microphone.send(edit self, sample: Int) -> ignorable Bool {
  @add(speaker, frame(sample), speech_level: 200, precedes_dump: false)
}

fn Microphone.tick(edit self) -> ignorable Received {
  @next_frame(speaker, speech_level: 200, kind: :ordinary, target_backlog: 0)
}

fn Microphone.next_samples(edit self, count: Int) -> List<Int> {
  List.filled_by(count, _ => Int(@tick().frame[0]))
}

test "a burst comes out one frame at a time, and then there's silence" {
  var microphone = Microphone()
  for sample in speech(1000, 3) { microphone.send(sample) }
  expect microphone.next_samples(5) == speech(1000, 3) + quiet(2)
}

test "a speaker can't get more than half a second ahead" {
  var microphone = Microphone()
  expect speech(1000, 100).count(sample => microphone.send(sample)) == 25
  expect microphone.next_samples(26) == speech(1000, 25) + quiet(1)
}

// Sends one frame per tick, and returns what came out meanwhile.
fn Microphone.stream(edit self, said: [Int]) -> ignorable List<Int> {
  said.map(sample => {
    @send(sample)
    Int(@tick().frame[0])
  })
}

test "a backlog from a stall is worked off in quiet frames, and never in speech" {
  var microphone = Microphone()
  for sample in speech(1000, 20) { microphone.send(sample) }
  expect microphone.stream(speech(1020, 500)) == speech(1000, 500)
  expect microphone.stream(quiet(100)) == speech(1500, 20) + quiet(80)
  expect microphone.backlog() == 1
}

test "regular bursts lose nothing, not even quiet frames" {
  var microphone = Microphone()
  for _ in 0..20 {
    for sample in 1..=25 { microphone.send(sample) }
    expect microphone.next_samples(25) == speech(1, 25)
  }
}

test "a speaker is missing for three seconds after their last frame, each time that they send" {
  var microphone = Microphone()
  expect not microphone.is_missing(speaker) and not microphone.is_missing(none)
  for _ in 0..2 {
    microphone.send(0)
    expect not microphone.is_missing(speaker)
    _ = microphone.next_samples(150)
    expect microphone.is_missing(speaker)
    expect not microphone.is_missing(none) and not microphone.is_missing(speaker + 1)
    _ = microphone.next_samples(1)
    expect not microphone.is_missing(speaker)
  }
}

test "the frame before a lost word is marked, and isn't skipped to catch up" {
  lost = each(199, 200)
  var microphone = Microphone(), marked = 0
  for _ in 0..each(0..50) {
    while microphone.backlog() < 25 { microphone.send(0) }
    microphone.tick()
  }

  while microphone.send(0) {}
  expect not microphone.send(lost)
  for _ in 0..30 {
    if microphone.tick().precedes_lost_words { marked += 1 }
    microphone.send(0)
  }

  expect marked == if lost == 200 { 1 } else { 0 }
}
