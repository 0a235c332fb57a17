// A speaker whom a stall has left behind catches up, and the conversation stays in order.
import ../samples { quiet, speech, without_silence }
import ./call { Call, Length, Speaker, StallLength }

// Ann's network stalled for 600 ms while nobody spoke, and that ended three seconds ago.
fn after_short_stall() -> Call {
  var call = Call(350)
  call.say(:caller, quiet(10))
  call.stall(:caller, 30)
  call.say(:caller, quiet(30 + 150))
  call
}

test "a question still airs before its answer, three seconds after a stall" {
  var call = after_short_stall()
  call.say(:caller, speech(6000, 10) + quiet(10))
  call.say(:host, speech(1000, 10))
  expect call.finish() == speech(6000, 10) + speech(1000, 10)
}

test "a cut spares the reply, three seconds after a stall" {
  var call = after_short_stall()
  call.say(:caller, speech(6000, 50) + quiet(30))
  call.say(:host, speech(1000, 100))
  expect call.ask("held").map(line => copy line.cut_text(" length=").0)
    == ["phrase 1 who=caller", "phrase 2 who=host", "ok"]
  call.take_out("cut 1")
  expect call.finish() == speech(1000, 100)
}

// Both networks stall while nobody speaks, and the two stalls end together. The speaker's is the
// longer.
fn after_stalls(speaker: Speaker, first: StallLength, second: StallLength?) -> Call {
  (longer, shorter) = (max(first, second else 0), min(first, second else 0))
  var call = Call(3000)
  call.say(speaker, quiet(1))
  call.stall(speaker, longer)
  call.say(speaker, quiet(longer - shorter))
  call.stall(if speaker is :host { :caller } else { :host }, shorter)
  call.say(speaker, quiet(shorter + 1))
  call
}

test "after two seconds of quiet, a speaker who was behind airs within 100 ms of the other" (
  speaker: Speaker,
  stall: StallLength,
  other_stall: StallLength?,
  talk: u8,
) {
  var call = after_stalls(speaker, stall, other_stall)
  by_other = each(0, 200)  // The other may talk throughout, and so be unable to catch up.
  call.say(speaker, List.filled(talk, 300) + quiet(100), by_other)
  call.say(speaker, [1000], by_other: 10_000)
  _ = call.finish()
  own = call.aired.find_where(sample => sample % 10_000 >= 1000) else panic("it didn't air")
  others = call.aired.find_where(sample => sample >= 10_000) else panic("it didn't air")
  expect (own - others).abs() <= 5
}

test "catching up loses no word, and shortens only what's beyond 300 ms of a pause" (
  speaker: Speaker,
  stall: StallLength,
  other_stall: StallLength?,
  script: List<(Length, Length)>,
) {
  var call = after_stalls(speaker, stall, other_stall), said = List<Int>()
  for (words, pause) in script.first_items(40) {
    said += speech(1000 + said.size, words) + quiet(pause)
  }

  call.say(speaker, said)
  words = without_silence(said)
  expect call.finish() == words
  places = words.filter_map(word => call.aired.find(word))
  for i in 1..words.size {
    (spoken_gap, aired_gap) = (words[i] - words[i - 1] - 1, places[i] - places[i - 1] - 1)
    expect min(spoken_gap, 15) <= aired_gap <= spoken_gap
  }
}
