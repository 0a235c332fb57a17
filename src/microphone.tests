import ./samples { frame, quiet, speech }

fn Microphone.next_samples(edit self, count: Int) -> List<Int> {
  List.filled_by(count, _ => Int(@next_frame(200)[0]))
}

test "a burst comes out one frame at a time, and then there's silence" {
  var microphone = Microphone()
  for sample in speech(1000, 3) { microphone.add(frame(sample)) }
  expect microphone.next_samples(5) == speech(1000, 3) + quiet(2)
}

test "a speaker can't get more than half a second ahead" {
  var microphone = Microphone()
  expect speech(1000, 100).count(sample => microphone.add(frame(sample))) == 25
  expect microphone.next_samples(26) == speech(1000, 25) + quiet(1)
}

// Sends one frame per tick, and returns what came out meanwhile.
fn Microphone.stream(edit self, said: [Int]) -> ignorable List<Int> {
  said.map(sample => {
    @add(frame(sample))
    Int(@next_frame(200)[0])
  })
}

test "a backlog from a stall is worked off in quiet frames, and never in speech" {
  var microphone = Microphone()
  for sample in speech(1000, 20) { microphone.add(frame(sample)) }
  expect microphone.stream(speech(1020, 500)) == speech(1000, 500)
  expect microphone.stream(quiet(1000)) == speech(1500, 20) + quiet(980)
  expect microphone.backlog() == 1
}

test "regular bursts lose nothing, not even quiet frames" {
  var microphone = Microphone()
  for _ in 0..20 {
    for sample in 1..=25 { microphone.add(frame(sample)) }
    expect microphone.next_samples(25) == speech(1, 25)
  }
}
