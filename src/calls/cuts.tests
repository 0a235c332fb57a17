// A cut takes one phrase, and no word of any other.
import ../samples { quiet, speech }
import ./call { Call, after_exchange, answer, question, reply }

test "a cut takes one phrase from the middle of the delay, and both producers are told" {
  var call = after_exchange()
  expect call.ask("cut 2") == ["cut 2 removed=1300 aired=0", "margin lost", "ok"]
  expect call.told(call.assistant) == ["cut 2 removed=1300 aired=0", "margin lost"]
  expect call.ask("status")[0] == "status delay=5700 full=7000 muted=no news=off"
  expect call.ask("held") == [
    "phrase 1 who=host length=800 airs-in=2500",
    "phrase 3 who=host length=1200 airs-in=4000",
    "ok",
  ]
  expect call.ask("cut 2") == ["cut 2 removed=0 aired=0", "ok"]
  expect call.finish() == question + answer
}

test "a cut says how much of the phrase had aired, even if all of it had" {
  var call = after_exchange(150)
  expect call.ask("cut 1") == ["cut 1 removed=0 aired=800", "ok"]
  expect call.ask("cut 2") == ["cut 2 removed=1100 aired=200", "margin lost", "ok"]
  expect call.finish() == question + reply[..10] + answer
}

test "whoever is speaking goes on unbroken through a cut of an earlier phrase" {
  var call = Call(350)
  call.say(:caller, reply + quiet(25))
  call.say(:host, speech(3000, 30))
  expect call.ask("cut 1") == ["cut 1 removed=1300 aired=0", "margin lost", "ok"]
  call.say(:host, speech(3030, 170) + quiet(15 + 64))
  expect call.told(call.producer) == []
  call.say(:host, quiet(1))
  expect call.told(call.producer) == ["margin restored"]

  expect call.finish() == speech(3000, 200)
  first = call.aired.find(3000) else panic("it didn't air")
  expect call.aired[first..first + 200] == speech(3000, 200)
}

test "a cut mutes the rest of a phrase that's under way, and a repeat keeps the rebuilt delay" {
  var call = Call(350)
  call.say(:caller, speech(1000, 100))
  expect call.ask("cut 1") == ["cut 1 removed=2000 aired=0", "margin lost", "ok"]
  expect call.ask("status")[0] == "status delay=5000 full=7000 muted=yes news=off"
  call.say(:caller, speech(1100, 99))
  expect call.told(call.producer) == []
  call.say(:caller, [1199])
  expect call.told(call.producer) == ["margin restored"]

  call.say(:caller, speech(1200, 50))
  (repeat, notice) = each(("cut 1", "cut 1"), ("dump 3", "dumped"))
  expect call.ask(repeat) == ["{notice} removed=0 aired=0", "ok"]
  expect call.ask("status")[0] == "status delay=7000 full=7000 muted=yes news=off"
  call.say(:caller, speech(1250, 50))
  expect call.finish() == []
}

test "a cut spares the next phrase, even if that's already waiting in a microphone" {
  var call = Call()
  call.say(:caller, reply + quiet(10))
  call.send_at_once(call.host.client, quiet(5) + speech(3000, 15))
  expect call.ask("cut 1")[0] == "cut 1 removed=1200 aired=0"
  call.say(:host, speech(3015, 30))
  expect call.finish() == speech(3000, 45)
}

test "a cut doesn't shorten a dump's muting of what's waiting in a microphone" {
  var call = Call()
  call.say(:caller, reply + quiet(10))
  call.send_at_once(call.host.client, quiet(5) + speech(3000, 15))
  call.take_out("dump")
  expect call.ask("cut 1") == ["cut 1 removed=0 aired=0", "ok"]
  expect call.finish() == []
}

test "a cut of a phrase that a resume has ended leaves what's said after the resume" {
  var call = Call()
  call.say(:caller, reply)
  expect call.ask("cut 1")[0] == "cut 1 removed=1000 aired=0"
  call.ask("resume")
  call.say(:caller, speech(3000, 5))
  expect call.ask("cut 1") == ["cut 1 removed=0 aired=0", "ok"]
  expect call.ask("held") == ["phrase 2 who=caller length=100 airs-in=1900", "ok"]
  call.say(:caller, speech(3005, 5))
  expect call.finish() == speech(3000, 10)
}

test "a refused command changes nothing, and a dump after a cut takes the latest phrase left" {
  var call = after_exchange()
  for line in ["cut 0", "cut 4", "cut 99999999999999999999"] {
    expect call.ask(line) == ["error no-such-phrase"]
  }

  for line in ["cut", "cut x", "cut -1", "cut +1", "cut 1 2", "held 1"] {
    expect call.ask(line) == ["error bad-command"]
  }

  for line in ["dump 0", "dump 61", "dump 1.5", "dump -1", "dump +1", "dump 1 2"] {
    expect call.ask(line) == ["error bad-command"]
  }

  expect call.told(call.assistant) == []
  expect call.ask("cut 3") == ["cut 3 removed=1500 aired=0", "margin lost", "ok"]
  expect call.ask("dump") == ["dumped removed=1700 aired=0", "ok"]
  expect call.finish() == question
}
