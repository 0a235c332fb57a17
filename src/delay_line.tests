import ./samples { frame, quiet, speech }

// Says one frame per tick, and returns what aired meanwhile. Speech is numbered from 1000 up.
fn DelayLine.play(edit self, said: [Int]) -> ignorable List<Int> {
  said.map(sample => Int(@tick(frame(sample), sample >= 1000)[0]))
}

test "everything airs exactly the delay later" {
  delay = each(1, 350, 3000)
  var line = DelayLine(delay)
  said = speech(1000, 40) + quiet(30) + speech(2000, 5)
  expect line.play(said + quiet(delay)) == quiet(delay) + said
}

// Lets the line run out, and returns the speech that was left in it.
fn DelayLine.remaining_speech(edit self) -> List<Int> {
  @play(quiet(@delay())).filter(sample => sample >= 1000)
}

test "a dump removes the latest phrase with its gaps, and spares the one before" {
  var line = DelayLine(350)
  line.play(speech(1000, 20) + quiet(15) + speech(2000, 10) + quiet(14) + speech(3000, 10))
  silence_since = each(0, 14, 15, 100)
  line.play(quiet(silence_since))
  expect line.dump(0) == Dump { removed: 34 + silence_since, aired: 0 }
  expect line.remaining_speech() == speech(1000, 20)
}

test "each further dump goes back one more phrase" {
  var line = DelayLine(350)
  line.play(speech(1000, 5) + quiet(15) + speech(2000, 5) + quiet(15) + speech(3000, 5))
  expect line.dump(0).removed == 5
  expect line.dump(0).removed == 20
  expect line.remaining_speech() == speech(1000, 5)
}

test "a dump says how much of the phrase had aired" {
  (length, aired) = each((50, 0), (51, 1), (80, 30))
  var line = DelayLine(50)
  expect line.play(speech(1000, length)) == quiet(50) + speech(1000, aired)
  expect line.dump(0) == Dump { removed: 50, aired }
  expect line.remaining_speech() == []
}

test "a dump that comes too late reports the whole phrase" {
  var line = DelayLine(50)
  line.play(speech(1000, 10) + quiet(5) + speech(2000, 10) + quiet(each(50, 500)))
  expect line.dump(0) == Dump { removed: 50, aired: 25 }
}

test "a dump removes a whisper, even if there has been no speech" {
  var line = DelayLine(50)
  line.play([1, 2, 3])
  expect line.dump(0) == Dump { removed: 50, aired: 0 }
  expect line.play(quiet(60)) == quiet(60)
}

test "the rest of a dumped phrase is muted, and the next phrase isn't" {
  var line = DelayLine(350)
  line.play(speech(1000, 10))
  _ = line.dump(0)
  line.play(speech(1010, 10) + quiet(14) + speech(1020, 10) + quiet(15) + speech(2000, 5))
  expect line.remaining_speech() == speech(2000, 5)
}

test "a phrase that was in transit at a dump is muted to its end" {
  var line = DelayLine(350)
  _ = line.dump(3)
  aired = line.play(quiet(2) + speech(1000, 10) + quiet(15) + speech(2000, 5))
  expect aired.filter(sample => sample >= 1000) + line.remaining_speech() == speech(2000, 5)
}

test "what's said after a resume is a new phrase" {
  var line = DelayLine(50)
  line.play(speech(1000, 60))
  _ = line.dump(0)
  expect line.play(speech(1060, 5)) == quiet(5)
  line.resume()
  expect line.play(speech(2000, 3)) == speech(2000, 3)
  expect line.dump(0) == Dump { removed: 0, aired: 3 }
}

test "later pauses are doubled until the delay is back, and speech and gaps are left alone" {
  var line = DelayLine(100)
  line.play(speech(1000, 30))
  expect line.dump(0).removed == 30
  line.play(quiet(15))

  first = speech(2000, 5) + quiet(15) + speech(2005, 5)
  var aired = line.play(first + quiet(15) + List.filled(20, 7) + [3000])
  expect line.delay() == 90 and not line.has_margin()
  aired += line.play(quiet(15) + List.filled(20, 8) + [4000])
  expect line.has_margin()

  aired += line.play(quiet(100))
  expect aired
    == quiet(70)
      + first
      + quiet(15)
      + List.filled(40, 7)
      + [3000]
      + quiet(15)
      + List.filled(30, 8)
      + [4000]
}
