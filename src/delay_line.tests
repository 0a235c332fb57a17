import ./samples { frame, quiet, speech }

// Says one frame per tick, and returns what aired meanwhile. Speech is numbered from 1000 up.
fn DelayLine.play(edit self, said: [Int]) -> ignorable List<Int> {
  said.map(sample => Int(@tick(frame(sample), Heard { is_speech: sample >= 1000 })[0]))
}

test "everything airs exactly the delay later" {
  delay = each(1, 350, 3000)
  var line = DelayLine(delay)
  said = speech(1000, 40) + quiet(30) + speech(2000, 5)
  expect line.play(said + quiet(delay)) == quiet(delay) + said
}

// Lets the line run out, and returns the speech that was left in it.
fn DelayLine.remaining_speech(edit self) -> List<Int> {
  @play(quiet(@delay())).filter(sample => sample >= 1000)
}

test "a dump removes the latest phrase with its gaps, and spares the one before" {
  var line = DelayLine(350)
  line.play(speech(1000, 20) + quiet(15) + speech(2000, 10) + quiet(14) + speech(3000, 10))
  silence_since = each(0, 14, 15, 100)
  line.play(quiet(silence_since))
  expect line.dump() == Removal { removed: 34 + silence_since, aired: 0 }
  expect line.remaining_speech() == speech(1000, 20)
}

test "each further dump goes back one more phrase" {
  var line = DelayLine(350)
  line.play(speech(1000, 5) + quiet(15) + speech(2000, 5) + quiet(15) + speech(3000, 5))
  expect line.dump().removed == 5
  expect line.dump().removed == 20
  expect line.remaining_speech() == speech(1000, 5)
}

test "a dump says how much of the phrase had aired" {
  (length, aired) = each((50, 0), (51, 1), (80, 30))
  var line = DelayLine(50)
  expect line.play(speech(1000, length)) == quiet(50) + speech(1000, aired)
  expect line.dump() == Removal { removed: 50, aired }
  expect line.remaining_speech() == []
}

test "a dump that comes too late reports the whole phrase, even one that the log has forgotten" {
  var line = DelayLine(50)
  line.play(speech(1000, 10) + quiet(5) + speech(2000, 10) + quiet(each(50, 500, 6100)))
  expect line.dump() == Removal { removed: 50, aired: 25 }
}

test "a dump removes a whisper, even if there has been no speech" {
  var line = DelayLine(50)
  line.play([1, 2, 3])
  expect line.dump() == Removal { removed: 50, aired: 0 }
  expect line.play(quiet(60)) == quiet(60)
}

test "the rest of a dumped phrase is muted, and the next phrase isn't" {
  var line = DelayLine(350)
  line.play(speech(1000, 10))
  _ = line.dump()
  line.play(speech(1010, 10) + quiet(14) + speech(1020, 10) + quiet(15) + speech(2000, 5))
  expect line.remaining_speech() == speech(2000, 5)
}

test "a phrase that was in transit at a dump is muted to its end" {
  var line = DelayLine(350)
  _ = line.dump()
  for sample in [0, 0, 1000] {
    _ = line.tick(frame(sample), Heard { is_speech: sample > 0, must_mute: true })
  }

  aired = line.play(speech(1001, 9) + quiet(15) + speech(2000, 5))
  expect aired.filter(sample => sample >= 1000) + line.remaining_speech() == speech(2000, 5)
}

test "what's said after a resume is a new phrase" {
  var line = DelayLine(50)
  line.play(speech(1000, 60))
  _ = line.dump()
  expect line.play(speech(1060, 5)) == quiet(5)
  line.resume()
  expect line.play(speech(2000, 8)) == quiet(5) + speech(2000, 3)
  expect line.dump() == Removal { removed: 5, aired: 3 }
}

test "later pauses are doubled until the delay is back, and speech and gaps are left alone" {
  var line = DelayLine(100)
  line.play(speech(1000, 45))
  expect line.dump().removed == 45
  line.play(quiet(15))
  expect line.delay() == 70  // That gap was muted.

  first = speech(2000, 5) + quiet(15) + speech(2005, 5)
  var aired = line.play(first + quiet(15) + List.filled(20, 7) + [3000])
  expect line.delay() == 90 and not line.has_margin()
  aired += line.play(quiet(15) + List.filled(20, 8) + [4000])
  expect line.has_margin()

  aired += line.play(quiet(100))
  expect aired
    == quiet(70)
      + first
      + quiet(15)
      + List.filled(40, 7)
      + [3000]
      + quiet(15)
      + List.filled(30, 8)
      + [4000]
}

test "what a dump mutes is cut in the wind-down, and the muting still lasts to the phrase's end" {
  var line = DelayLine(100)
  line.play(speech(1000, 10) + quiet(15) + speech(6000, 5))
  _ = line.dump()
  expect line.schedule_news(500)
  aired = line.play(speech(6005, 95))
  expect line.delay() == 0 and line.is_muted()
  expect aired + line.play(speech(6100, 5) + quiet(15) + [2000])
    == quiet(70) + speech(1000, 10) + quiet(15 + 5 + 15) + [2000]
}

test "where there are pauses, they pay for the news and no speech is touched" {
  var line = DelayLine(350), said = List<Int>()
  for i in 0..50 { said += speech(1000 + 150 * i, 150) + quiet(50) }
  said += speech(9000, 5)
  expect line.schedule_news(said.size)

  aired = line.play(said)
  expect aired.filter(sample => sample != 0) == said.filter(sample => sample != 0)
  expect aired.last() == 9004 and line.delay() == 0
}

test "where there are none, speech is sped up evenly and the last word still airs" {
  (ticks, pace) = each((10_000, 10), (3500, 10), (3499, 9), (700, 2))
  var line = DelayLine(350)
  line.play(speech(1000, 350))
  expect line.schedule_news(ticks)
  aired = line.play(speech(1350, ticks))
  expect aired.first() == 1000 and aired.last() == 1350 + ticks - 1

  // A merged frame begins as the first of its two, so the next one's number is 2 higher.
  steps = List.filled_by(aired.size - 1, i => i + 1)
  expect steps.all(i => 1 <= aired[i] - aired[i - 1] <= 2)
  merges = steps.filter(i => aired[i] - aired[i - 1] == 2)
  expect List.filled_by(merges.size - 1, i => i + 1).all(i => merges[i] - merges[i - 1] == pace - 1)
}

test "the full delay is kept until the news is near" {
  var line = DelayLine(350)
  expect line.schedule_news(10_000)
  line.play(quiet(2500))
  expect line.has_margin()
  line.play(quiet(1))
  expect not line.has_margin()

  line.cancel_news()
  line.play(quiet(1))
  expect line.has_margin()
}

test "news that's too soon is refused, and the earlier time stands" {
  var line = DelayLine(350)
  expect line.schedule_news(10_000) and not line.schedule_news(each(0, 350, 699))
  expect line.ticks_to_news() == 10_000
}

test "nothing airs during the news, even after a dump, and the delay is rebuilt meanwhile" {
  var line = DelayLine(50)
  expect line.schedule_news(100)
  line.play(speech(1000, 100))
  _ = line.dump()
  expect line.play(speech(2000, 100) + quiet(50) + speech(3000, 100)) == quiet(250)
  expect line.has_margin()

  line.resume()
  expect line.play(speech(4000, 55)) == quiet(50) + speech(4000, 5)
}
