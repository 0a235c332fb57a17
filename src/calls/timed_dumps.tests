// `dump SECONDS` takes all that was said in that time, in whole phrases.
import ../samples { quiet, speech }
import ./call { Call, after_exchange, question, reply }

test "two producers who dump the same seconds take one stretch, once" {
  var call = after_exchange()
  expect call.ask("dump 3") == ["dumped removed=3200 aired=0", "margin lost", "ok"]
  expect call.told(call.assistant) == ["dumped removed=3200 aired=0", "margin lost"]
  expect call.ask("dump 3", sender: call.assistant) == ["dumped removed=0 aired=0", "ok"]
  expect call.finish() == question
}

test "a repeat that comes a few ticks later takes just the pause that has been said since" {
  ticks = each(1..=4)
  var call = after_exchange()
  call.take_out("dump 3")
  call.say(:host, quiet(ticks))  // These are doubled.
  expect call.ask("dump 3")[0] == "dumped removed={2 * ticks * 20} aired=0"
  expect call.finish() == question
}

test "a dump of some seconds goes back to the start of the phrase that was then under way" {
  (line, removed, aired) = each(("dump 2", 3200, question), ("dump 1", 1700, question + reply))
  var call = after_exchange()
  expect call.ask(line) == ["dumped removed={removed} aired=0", "margin lost", "ok"]
  expect call.finish() == aired
}

test "a phrase is under way to the very end of its closing 300 ms" {
  (silence, removed, aired) = each((64, 2280, List<Int>()), (65, 1000, reply))
  var call = Call()
  call.say(:caller, reply + quiet(silence))
  expect call.ask("dump 1")[0] == "dumped removed={removed} aired=0"
  expect call.finish() == aired
}

test "a dump of some seconds totals what had aired of every phrase that it reached" {
  var call = after_exchange(150)
  expect call.ask("dump 4") == ["dumped removed=3000 aired=1000", "margin lost", "ok"]
  expect call.finish() == question + reply[..10]
}

test "a dump of some seconds leaves the silence that the relay started with" {
  var call = Call(350)
  call.say(:caller, List.filled(10, 150))  // a whisper
  expect call.ask("dump 60") == ["dumped removed=200 aired=0", "margin lost", "ok"]
  expect call.finish() == []
}

test "neither a cut nor a lengthened pause changes how far back a dump reaches" {
  var call = after_exchange()
  call.ask("cut 3")
  call.say(:host, quiet(10))  // These ten are doubled.

  // Two seconds go back to five ticks before the answer, and no further.
  expect call.ask("dump 2")[0] == "dumped removed={(5 + 10 + 2 * 10) * 20} aired=0"
  expect call.finish() == question + reply
}

test "all three commands work during the news, and leave the delay that's being rebuilt" {
  var call = Call(50)
  call.ask("news 2")
  call.say(:host, speech(1000, 100) + quiet(100))
  expect call.ask("held") == ["ok"]
  expect call.ask("cut 1") == ["cut 1 removed=0 aired=2000", "ok"]
  expect call.ask("dump 3") == ["dumped removed=0 aired=2000", "ok"]
  call.say(:host, speech(2000, 5))
  expect call.ask("status")[0] == "status delay=1000 full=1000 muted=yes news=off"
}
