import ./samples { frame, quiet, speech }

fn Microphone.next_samples(edit self, count: Int) -> List<Int> {
  List.filled_by(count, _ => Int(@next_frame()[0]))
}

test "a burst comes out one frame at a time, and then there's silence" {
  var microphone = Microphone()
  for sample in speech(1000, 3) { microphone.add(frame(sample)) }
  expect microphone.next_samples(5) == speech(1000, 3) + quiet(2)
}

test "a speaker can't get more than half a second ahead" {
  var microphone = Microphone()
  expect speech(1000, 100).count(sample => microphone.add(frame(sample))) == 25
  expect microphone.next_samples(26) == speech(1000, 25) + quiet(1)
}
