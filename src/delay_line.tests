import ./samples { frame, quiet, speech }

// Says one frame per tick, and returns what aired meanwhile.
fn DelayLine.play(edit self, said: [Int]) -> ignorable List<Int> {
  said.map(sample => Int(@tick(frame(sample))[0]))
}

test "everything airs exactly the delay later" {
  delay = each(1, 350, 3000)
  var line = DelayLine(delay)
  said = speech(1000, 40) + quiet(30) + speech(2000, 5)
  expect line.play(said + quiet(delay)) == quiet(delay) + said
}
